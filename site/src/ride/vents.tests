import random
import ../foam/soundness { expect_sound }
import ./child { child_in }
import ./helpers { run }
import ./ride { Ride }

// Where the vents blow their bubble, if they do.
fn vented(take foam: Foam, children: [Child], seed: Int) -> Vector? {
  var rng = random.new(seed)
  puff = try blow_from_vent(edit rng, edit foam, children)
  expect_sound(foam)
  foam.cells[puff.cell].center
}

test "the vents rest once the raft has 190,000 of air" {
  // These have about 188,600 and 191,700.
  expect vented(Foam.double_bubble(245.0), [], 1) is not none
  expect vented(Foam.double_bubble(247.0), [], 1) is none
}

test "a vent never blows in a child's cell, or within 70 of a child in the water" {
  foam = Foam.double_bubble(200.0)
  inside = child_in(foam, 1)
  wading = Child { ..inside, at: vents[0] + Vector { y: -60.0 }, space: :outside }
  for seed in 0..60 {
    center = vented(foam, [inside, wading], seed) else panic("most of the vents are free")
    expect foam.space_at(center) != :cell(1) and center.distance_to(wading.at) > 70.0
  }
}

test "the vents keep the raft from dwindling" {
  var ride = Ride(:morning, 2)
  run(edit ride, 30)
  expect area_of(ride.foam.air.total()) > 170000.0
}
