// One child's turn in the foam: how much of it has gone by, and how comfortable it has been.
import ../foam/knots { Space }
import ../foam/motion { ticks_a_second }

// A child is cozy with this much of a cell's area, or anything between.
pub const least_room = 4000.0
pub const most_room = 14000.0

pub const full_comfort = 3000

pub table Mood | label: Str  | comfort_a_tick: Int {
  cozy         | "Cozy"      | 5
  too_tight    | "Too tight" | -3
  too_big      | "Too big"   | -3
  outside      | "Outside"   | -4
}

// `room` is the child's share of their cell.
pub fn mood_in(space: Space, room: F64) -> Mood {
  claim (result == :outside) == (space == :outside)

  if space == :outside { return :outside }
  if room < least_room { return :too_tight }
  if room > most_room { return :too_big }
  :cozy
}

pub type Stars = Int where 0 <= it <= 3

// Times are counted in ticks. Each mood has a field of its name, for the time that's spent in it.
pub type Turn {
  pub readonly length: Int,
  pub readonly enclosed: Int = 0,
  pub readonly outside: Int = 0,
  pub readonly cozy: Int = 0,
  pub readonly too_tight: Int = 0,
  pub readonly too_big: Int = 0,
  pub readonly comfort: Int = full_comfort,
}
  claim 0 <= @cozy <= @enclosed <= @length and @outside >= 0 and @length > 0
  claim @too_tight >= 0 and @too_big >= 0 and @cozy + @too_tight + @too_big == @enclosed
  claim 0 <= @comfort <= full_comfort

pub fn Turn.new(length: Int) -> Turn {
  require length > 0
  claim result.length == length and result.enclosed == 0 and result.comfort == full_comfort

  Turn { length }
}

pub fn Turn.is_complete(self) -> Bool { @enclosed == @length }

pub fn Turn.seconds_left(self) -> Int { (@length - @enclosed).ceil_div(ticks_a_second) }

// A child whose comfort runs out goes home early.
pub fn Turn.is_over(self) -> Bool { @is_complete() or @comfort == 0 }

pub fn Turn.pass_tick(edit self, mood: Mood) {
  require not @is_over()

  // Only time spent enclosed counts toward a turn, and all of that does.
  claim @enclosed == old @enclosed + if mood == :outside { 0 } else { 1 }
  claim @length == old @length

  // These are what the stars go by.
  claim @outside == old @outside + if mood == :outside { 1 } else { 0 }
  claim @cozy == old @cozy + if mood == :cozy { 1 } else { 0 }

  // These tell which trouble took longest.
  claim @too_tight == old @too_tight + if mood == :too_tight { 1 } else { 0 }
  claim @too_big == old @too_big + if mood == :too_big { 1 } else { 0 }

  // A cozy child never loses comfort, and nobody can be left outside for ever.
  claim if mood == :cozy { @comfort >= old @comfort } else { @comfort < old @comfort }

  if mood == :outside { @outside += 1 } else { @enclosed += 1 }
  if mood == :cozy { @cozy += 1 }
  if mood == :too_tight { @too_tight += 1 }
  if mood == :too_big { @too_big += 1 }
  @comfort = (@comfort + mood.comfort_a_tick).clamp(0, full_comfort)
}

// A whole turn earns a star, and more if it was cozy for seven or nine tenths of the time.
pub fn Turn.stars(self) -> Stars {
  claim (result > 0) == (@enclosed == @length)
  claim (result >= 2) == (@enclosed == @length and 100 * @cozy >= 70 * (@enclosed + @outside))
  claim (result == 3) == (@enclosed == @length and 100 * @cozy >= 90 * (@enclosed + @outside))

  if not @is_complete() { return 0 }
  spent = @enclosed + @outside
  if @cozy * 10 >= spent * 9 { 3 } else if @cozy * 10 >= spent * 7 { 2 } else { 1 }
}

// The share of their time in the pool that was cozy, rounded down.
pub fn Turn.cozy_percent(self) -> Int {
  require @enclosed + @outside > 0
  claim result * (@enclosed + @outside) <= 100 * @cozy < (result + 1) * (@enclosed + @outside)

  // It never seems to call for more stars or fewer than a whole turn was given.
  claim if @is_complete() {
    (result >= 70) == (@stars() >= 2) and (result >= 90) == (@stars() == 3)
  }

  100 * @cozy / (@enclosed + @outside)
}

// The trouble that took longest. A tie goes to being outside, and then to being too tight.
pub fn Turn.longest_trouble(self) -> Mood? {
  claim match result {
    none => @cozy == @enclosed + @outside
    some(:outside) => @outside > 0 and @outside >= @too_tight and @outside >= @too_big
    some(:too_tight) => @too_tight > @outside and @too_tight >= @too_big
    some(:too_big) => @too_big > @outside and @too_big > @too_tight
    some(:cozy) => false
  }

  longest = max(@outside, max(@too_tight, @too_big))
  if longest == 0 { return none }
  if @outside == longest { :outside } else if @too_tight == longest { :too_tight } else { :too_big }
}
