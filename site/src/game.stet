// The page's state, and the clock that runs the ride.
import ./foam/motion { tick_seconds }
import ./ride/plan { Plan }
import ./ride/ride { Ride }

// A hidden tab gets no frames, so a long gap between two counts as this many seconds.
const longest_frame = 0.25

pub var ride = new_ride(:evening)

// The seconds for which the page has been moving.
pub var time = 0.0

// Time that has passed, but is less than one of the ride's ticks.
var spare_time = 0.0

fn new_ride(plan: Plan) -> Ride { Ride(plan, Random.below(1_000_000_000)) }

pub fn advance(frame_seconds: F64) {
  seconds = min(frame_seconds, longest_frame)
  @time += seconds
  @spare_time += seconds

  // Rounding keeps to one tick a frame on a 60 Hz screen, whose frames come a little unevenly.
  ticks = (@spare_time / tick_seconds).round().to_int_clamped(low: 0)
  @spare_time -= F64(ticks) * tick_seconds
  for _ in 0..ticks { @ride.tick() }
}
