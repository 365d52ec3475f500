// Children whom the foam pushes toward the pool's rim.
import ../foam/motion { ticks_a_second }
import ./child { Child }
import ./plan { Plan }
import ./ride { Ride }

// Each has a child's name and the second at which they're tapped, on raft 113's Lantern finale.
pub const taps_that_corner_teo: List<(Text, Int)> = [
  ("Lulu", 10), ("Lulu", 17), ("Effie", 21), ("Wren", 26), ("Xia", 27), ("Lulu", 28), ("Quin", 29),
  ("Rui", 30), ("Ada", 31), ("Effie", 32), ("Teo", 33),
]

pub fn child_named(ride: Ride, name: Str) -> Child {
  ride.children.first_where(child => child.name == name) else panic("they're on this raft")
}

// Runs the ride on to a tick, and sees that nobody is beyond the rim on the way.
fn run_until(edit ride: Ride, tick: Int) {
  while ride.ticks < tick {
    ride.tick()
    for child in ride.at_stage(:riding) { expect child.at.length() <= 330.0 }
  }
}

test "a child who's pushed to the rim by other children's bubbles ends up in a cell" {
  set_time_limit(120s)
  var ride = Ride(:evening, 113)
  for (name, second) in taps_that_corner_teo {
    run_until(edit ride, second * ticks_a_second)
    ride.start_blowing(child_named(ride, name).at)
    ride.stop_blowing()
  }

  expect child_named(ride, "Teo").space != :outside
  run_until(edit ride, 40 * ticks_a_second)
}

test "a child who's pushed toward the queue by bubbles that are held on ends up in a cell" {
  set_time_limit(120s)
  var ride = Ride(:evening, 3)
  for second in [12, 15, 21, 24, 30, 33] {
    run_until(edit ride, second * ticks_a_second)
    child = ride.least_comfortable() else panic("someone is in the pool")
    ride.start_blowing(child.at)
    if second < 33 { run_until(edit ride, ride.ticks + 165) }
    ride.stop_blowing()
  }

  expect child_named(ride, "Hana").space != :outside
  run_until(edit ride, 40 * ticks_a_second)
}

test "the rim makes no difference to these rides, which are left alone" {
  set_time_limit(120s)
  (plan, raft, stars, ribbons) =
    each((Plan.morning, 42, 9, 4), (Plan.afternoon, 1, 7, 1), (Plan.evening, 1, 12, 5))
  var ride = Ride(plan, raft)
  while not ride.is_over() { ride.tick() }
  expect ride.stars() == stars and ride.ribbons() == ribbons
}
