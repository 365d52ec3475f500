// One child's turn in the foam: how much of it has gone by, and how comfortable it has been.
import ../foam/knots { Space }
import ../foam/motion { ticks_a_second }

// A child is cozy with this much of a cell's area, or anything between.
pub const least_room = 4000.0
pub const most_room = 14000.0

pub const full_comfort = 3000

pub table Mood | label: Str  | comfort_a_tick: Int {
  cozy         | "Cozy"      | 5
  squeezed     | "Too tight" | -3
  lost         | "Too big"   | -3
  soaked       | "Outside"   | -4
}

// `room` is the child's share of their cell.
pub fn mood_in(space: Space, room: F64) -> Mood {
  claim (result == :soaked) == (space == :outside)

  if space == :outside { return :soaked }
  if room < least_room { return :squeezed }
  if room > most_room { return :lost }
  :cozy
}

pub type Stars = Int where 0 <= it <= 3

// Times are counted in ticks.
pub type Turn {
  pub readonly length: Int,
  pub readonly enclosed: Int = 0,
  pub readonly outside: Int = 0,
  pub readonly cozy: Int = 0,
  pub readonly squeezed: Int = 0,
  pub readonly lost: Int = 0,
  pub readonly comfort: Int = full_comfort,
}
  claim 0 <= @cozy <= @enclosed <= @length and @outside >= 0 and @length > 0
  claim @squeezed >= 0 and @lost >= 0 and @cozy + @squeezed + @lost == @enclosed
  claim 0 <= @comfort <= full_comfort

pub fn Turn.new(length: Int) -> Turn {
  require length > 0
  claim result.length == length and result.enclosed == 0 and result.comfort == full_comfort

  Turn { length }
}

pub fn Turn.is_complete(self) -> Bool { @enclosed == @length }

pub fn Turn.seconds_left(self) -> Int { (@length - @enclosed).ceil_div(ticks_a_second) }

// A child whose comfort runs out goes home early.
pub fn Turn.is_over(self) -> Bool { @is_complete() or @comfort == 0 }

pub fn Turn.pass_tick(edit self, mood: Mood) {
  require not @is_over()

  // Only time spent enclosed counts toward a turn, and all of that does.
  claim @enclosed == old @enclosed + if mood == :soaked { 0 } else { 1 }
  claim @length == old @length

  // These are what the stars go by.
  claim @outside == old @outside + if mood == :soaked { 1 } else { 0 }
  claim @cozy == old @cozy + if mood == :cozy { 1 } else { 0 }

  // These tell which trouble took longest.
  claim @squeezed == old @squeezed + if mood == :squeezed { 1 } else { 0 }
  claim @lost == old @lost + if mood == :lost { 1 } else { 0 }

  // A cozy child never loses comfort, and nobody can be left outside for ever.
  claim if mood == :cozy { @comfort >= old @comfort } else { @comfort < old @comfort }

  if mood == :soaked { @outside += 1 } else { @enclosed += 1 }
  if mood == :cozy { @cozy += 1 }
  if mood == :squeezed { @squeezed += 1 }
  if mood == :lost { @lost += 1 }
  @comfort = (@comfort + mood.comfort_a_tick).clamp(0, full_comfort)
}

// A whole turn earns a star, and more if it was cozy for seven or nine tenths of the time.
pub fn Turn.stars(self) -> Stars {
  claim (result > 0) == (@enclosed == @length)
  claim (result >= 2) == (@enclosed == @length and 100 * @cozy >= 70 * (@enclosed + @outside))
  claim (result == 3) == (@enclosed == @length and 100 * @cozy >= 90 * (@enclosed + @outside))

  if not @is_complete() { return 0 }
  spent = @enclosed + @outside
  if @cozy * 10 >= spent * 9 { 3 } else if @cozy * 10 >= spent * 7 { 2 } else { 1 }
}

// The share of their time in the pool that was cozy, rounded down.
pub fn Turn.cozy_percent(self) -> Int {
  require @enclosed + @outside > 0
  claim result * (@enclosed + @outside) <= 100 * @cozy < (result + 1) * (@enclosed + @outside)

  // It never seems to call for more stars or fewer than a whole turn was given.
  claim if @is_complete() {
    (result >= 70) == (@stars() >= 2) and (result >= 90) == (@stars() == 3)
  }

  100 * @cozy / (@enclosed + @outside)
}

// The trouble that took longest. A tie goes to being outside, and then to being too tight.
pub fn Turn.longest_trouble(self) -> Mood? {
  claim match result {
    none => @cozy == @enclosed + @outside
    some(:soaked) => @outside > 0 and @outside >= @squeezed and @outside >= @lost
    some(:squeezed) => @squeezed > @outside and @squeezed >= @lost
    some(:lost) => @lost > @outside and @lost > @squeezed
    some(:cozy) => false
  }

  longest = max(@outside, max(@squeezed, @lost))
  if longest == 0 { return none }
  if @outside == longest { :soaked } else if @squeezed == longest { :squeezed } else { :lost }
}
