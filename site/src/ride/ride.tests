// Helpers that change a ride by hand, which only this module's tests have the right to do. The
// tests themselves are in tick.tests, tools.tests and whole_rides.tests.

pub fn ride_that_took(plan: Plan, ticks: Int) -> Ride { Ride { ..Ride(plan, 1), ticks } }

// Puts a child straight into the pool.
pub fn stand(edit ride: Ride, place: Int, at: Vector) {
  ride.children[place] = Child { ..ride.children[place], stage: :riding, at }
  locate(edit ride.children, ride.foam)
}

pub fn with_foam(ride: Ride, foam: Foam) -> Ride {
  var changed = Ride { ..ride, foam }
  locate(edit changed.children, foam)
  changed
}

// Lets time pass, but keeps the foam, the queue and those in the pool where they are.
pub fn hold(edit ride: Ride, ticks: Int) {
  for _ in 0..ticks {
    before = copy ride
    ride.tick()
    for place, was in before.children {
      ride.children[place] = if was.is_waiting() {
        was
      } else {
        Child { ..ride.children[place], at: was.at }
      }
    }

    ride = with_foam(ride, before.foam)
  }
}
