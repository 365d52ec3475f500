// Children whom the foam pushes toward the pool's rim.
import math { tau }
import random { Rng }
import ../foam/motion { ticks_a_second }
import ../vector { Vector }
import ./child { Child }
import ./helpers { child_named }
import ./ride { Ride, stand }

// Each has a child's name and the second at which they're tapped, on raft 113's Lantern finale.
pub const taps_that_corner_teo: List<(Text, Int)> = [
  ("Lulu", 10), ("Lulu", 17), ("Effie", 21), ("Wren", 26), ("Xia", 27), ("Lulu", 28), ("Quin", 29),
  ("Rui", 30), ("Ada", 31), ("Effie", 32), ("Teo", 33),
]

// Runs the ride on to a tick, and sees that nobody is beyond the rim on the way.
fn watch_rim_until(edit ride: Ride, tick: Int) {
  while ride.ticks < tick {
    ride.tick()
    for child in ride.at_stage(:riding) { expect child.at.length() <= 330.0 }
  }
}

test "a child who's pushed to the rim by other children's bubbles ends up in a cell" {
  set_time_limit(120s)
  var ride = Ride(:evening, 113)
  for (name, second) in taps_that_corner_teo {
    watch_rim_until(edit ride, second * ticks_a_second)
    ride.start_blowing(child_named(ride, name).at)
    ride.stop_blowing()
  }

  expect child_named(ride, "Teo").space != :outside
  watch_rim_until(edit ride, 40 * ticks_a_second)
}

test "a child who's pushed toward the queue by bubbles that are held on ends up in a cell" {
  set_time_limit(120s)
  var ride = Ride(:evening, 3)
  for second in [12, 15, 21, 24, 30, 33] {
    watch_rim_until(edit ride, second * ticks_a_second)
    child = ride.least_comfortable() else panic("someone is in the pool")
    ride.start_blowing(child.at)
    if second < 33 { watch_rim_until(edit ride, ride.ticks + 165) }
    ride.stop_blowing()
  }

  expect child_named(ride, "Hana").space != :outside
  watch_rim_until(edit ride, 40 * ticks_a_second)
}

// A child is outside, and a tap on them would be refused even with soap and air to spare.
fn is_beyond_help(ride: Ride, place: Int) -> Bool {
  var tapped = copy ride
  tapped.start_blowing(ride.children[place].at) catch reason {
    if reason is :no_soap | :pool_full { return false }
  }

  tapped.children[place].space == :outside
}

// Holds a bubble on between a child and the raft, just too far off to go round them.
fn crowd(edit rng: Rng, edit ride: Ride, child: Child) {
  inward = Vector.polar(child.at.angle() + rng.float() - 0.5, -31.0 - 30.0 * rng.float())
  ride.start_blowing(child.at + inward) catch _ {}
}

test "wherever the foam swells toward a child in the water, they stay in the pool and can be helped" {
  set_time_limit(180s)
  raft = each(0..4)
  start = Ride(:evening, raft)
  var rng = random.new(raft), times_at_rim = 0
  for _ in 0..10 {
    var ride = copy start, furthest = 0.0, helpless_ticks = 0
    stand(edit ride, 0, Vector.polar(rng.float() * tau, 300.0))
    while ride.ticks < 8 * ticks_a_second and ride.children[0].space == :outside {
      before = copy ride.children[0]
      if ride.ticks % 100 == 0 { crowd(edit rng, edit ride, before) }
      watch_rim_until(edit ride, ride.ticks + 1)
      at = ride.children[0].at
      furthest = max(furthest, at.length())

      // They never jump, and they're never beyond a tap's help for more than a moment.
      expect at.distance_to(before.at) < 4.001
      helpless_ticks = if is_beyond_help(ride, 0) { helpless_ticks + 1 } else { 0 }
      expect helpless_ticks < ticks_a_second / 4
    }

    if furthest > 315.0 { times_at_rim += 1 }
  }

  expect times_at_rim >= 5
}
