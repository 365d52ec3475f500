// The page's state, and the clock that runs the ride.
import router
import ./draw/effects { Spray, spray_seconds }
import ./foam/film { Film }
import ./foam/motion { tick_seconds }
import ./records
import ./ride/plan { Plan }
import ./ride/portrait { Portrait }
import ./ride/ride { Event, Refusal, Ride }
import ./ride/wear { Dab }
import ./sound
import ./vector { Vector }

// The last child takes this many seconds to float out of the pool.
const closing_seconds = 2.0

// With fewer drops of soap than this, the sponge is as good as dry.
const least_drops = 20

// Behind the welcome, a ride runs by itself.
pub type Phase = welcome | riding | finished

pub var phase = Phase.welcome
pub var ride = new_ride(:evening)

// There's a portrait once a ride has finished.
pub var portrait: Portrait? = none

pub var sprays = List<Spray>()
pub var is_paused = false
pub live is_running = @phase != :finished and not @is_paused

var dab: Dab? = none

// The seconds for which the page has been moving.
pub var time = 0.0

// Time that has passed, but is less than one of the ride's ticks.
var spare_time = 0.0

// From the moment that a player's ride is over, the records are at least their scores.
tested claim if @phase != :welcome and @ride.is_over() {
  records.most_stars_on(@ride.plan) is some(stars)
    and stars >= @ride.stars()
    and records.most_ribbons_on(@ride.plan) is some(ribbons)
    and ribbons >= @ride.ribbons()
}

// An address such as ?raft=7 gives the same foam and children every time.
fn new_ride(plan: Plan) -> Ride {
  chosen = (router.query("raft") else "").to_int()
  Ride(plan, chosen else Random.below(1_000_000_000))
}

pub fn start(plan: Plan) { begin(:riding, new_ride(plan)) }
pub fn replay() { begin(:riding, Ride(@ride.plan, @ride.raft)) }
pub fn show_welcome() { begin(:welcome, new_ride(:evening)) }

fn begin(phase: Phase, take ride: Ride) {
  @phase = phase
  @ride = ride
  @portrait = none
  @dab = none
  @is_paused = false
}

pub fn pause() { @is_paused = true }
pub fn resume() { @is_paused = false }

pub fn start_blowing(aim: Vector) {
  @ride.start_blowing(aim)
  sound.blow()
}

pub fn stop_blowing() { @ride.stop_blowing() }

pub fn pop(aim: Vector) {
  claim Ride.pop.calls.size == 1
  claim before Ride.pop(_, at) { identical(at, aim) }

  spray(@ride.pop(aim))
  sound.pop()
}

pub fn rewet(aim: Vector) {
  if @dab is none { sound.rewet() }
  @dab = Dab { at: aim }
  if @ride.soap.drops < least_drops { fail Refusal.no_soap }
}

fn spray(film: Film) { @sprays.push(Spray { film, born: @time }) }

pub fn advance(seconds: F64) {
  if @is_paused { return }
  @time += seconds
  @spare_time += seconds

  // Rounding keeps to one tick a frame on a 60 Hz screen, whose frames come a little unevenly.
  ticks = (@spare_time / tick_seconds).round().to_int_clamped(low: 0)
  @spare_time -= F64(ticks) * tick_seconds
  for _ in 0..ticks { tick() }
  oldest = @time - spray_seconds
  @sprays.retain(spray => spray.born > oldest)
}

fn tick() {
  if edit @portrait is some(portrait) { portrait.tick() }
  if not @is_running { return }
  was_over = @ride.is_over()
  for event in @ride.tick(sponge: @dab?.at) { show(event) }

  // The record doesn't wait for the portrait, since the player may leave before that.
  if @phase == :riding and @ride.is_over() and not was_over {
    records.note(@ride.plan, @ride.stars(), @ride.ribbons())
  }

  @dab = @dab?.after_tick()
  if not has_emptied(@ride) { return }
  if @phase == :welcome { show_welcome() } else { finish() }
}

fn finish() {
  @phase = :finished
  @portrait = Portrait(@ride)
  sound.fanfare()
}

fn show(event: Event) {
  if event is :burst(film) { spray(film) }

  // The ride behind the welcome is silent.
  if @phase != :riding { return }
  match event {
    :burst(_) => sound.pop()
    :jumped(_) => sound.jump()
    :left(child) => sound.farewell(child.turn.stars())
  }
}

fn has_emptied(ride: Ride) -> Bool {
  ride.is_over() and ride.children.all(child => ride.seconds_since(child) >= closing_seconds)
}
