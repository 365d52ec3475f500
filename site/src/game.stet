// The page's state, and the clock that runs the ride.
import router
import ./foam/motion { tick_seconds }
import ./ride/plan { Plan }
import ./ride/ride { Ride }

// A hidden tab gets no frames, so a long gap between two counts as this many seconds.
const longest_frame = 0.25

// The last child takes this many seconds to float out of the pool.
const closing_seconds = 2.0

// Behind the welcome, a ride runs by itself.
pub type Phase = welcome | riding | finished

pub var phase = Phase.welcome
pub var ride = new_ride(:evening)

// The seconds for which the page has been moving.
pub var time = 0.0

// Time that has passed, but is less than one of the ride's ticks.
var spare_time = 0.0

// An address such as ?raft=7 gives the same foam and children every time.
fn new_ride(plan: Plan) -> Ride {
  chosen = (router.query("raft") else "").to_int()
  Ride(plan, chosen else Random.below(1_000_000_000))
}

pub fn start(plan: Plan) {
  @ride = new_ride(plan)
  @phase = :riding
}

pub fn show_welcome() {
  @ride = new_ride(:evening)
  @phase = :welcome
}

pub fn advance(frame_seconds: F64) {
  seconds = min(frame_seconds, longest_frame)
  @time += seconds
  @spare_time += seconds

  // Rounding keeps to one tick a frame on a 60 Hz screen, whose frames come a little unevenly.
  ticks = (@spare_time / tick_seconds).round().to_int_clamped(low: 0)
  @spare_time -= F64(ticks) * tick_seconds
  for _ in 0..ticks { tick() }
}

fn tick() {
  if @phase == :finished { return }
  @ride.tick()
  if not has_emptied(@ride) { return }
  if @phase == :welcome { show_welcome() } else { @phase = :finished }
}

fn has_emptied(ride: Ride) -> Bool {
  ride.is_over() and ride.children.all(child => ride.seconds_since(child) >= closing_seconds)
}
