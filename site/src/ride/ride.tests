import ../foam/soundness { is_inside }

fn run(edit ride: Ride, seconds: Int) {
  for _ in 0..seconds * ticks_a_second { ride.tick() }
}

fn riders(ride: Ride) -> List<Child> { ride.children.filter(child => child.stage == :riding) }

// Each riding child is inside the outline of their own cell, and of no other.
fn expect_children_placed(ride: Ride) {
  for child in riders(ride) {
    around = ride.foam.cells.keys().filter(cell => is_inside(child.at, ride.foam.outline(cell)))
    expect around.map(cell => Space.cell(cell))
      == if child.space == :outside { [] } else { [child.space] }
  }
}

test "two children jump in at once, and the rest at the ride's own pace" {
  var ride = Ride(:afternoon, 1)
  run(edit ride, 15)
  expect riders(ride).map(child => child.since) == [60, 120, 480, 840]
  expect ride.children.count(child => child.stage == :queuing) == 8
}

test "the first three children land in cells of their own, and the fourth in the water" {
  var ride = Ride(:evening, each(0..3))
  run(edit ride, 10)
  expect_children_placed(ride)
  spaces = riders(ride).map(child => child.space)
  expect Set.of(spaces).size == 4 and spaces[3] == :outside
}

test "a child's turn stands still outside, and runs in a cell" {
  var ride = Ride(:evening, 1)
  run(edit ride, 13)
  expect riders(ride).map(child => child.turn.enclosed) == [720, 660, 420, 0]
}

test "a ride that's left alone still comes to an end" {
  set_time_limit(120s)
  var ride = Ride(:morning, 1)
  while not ride.is_over() {
    run(edit ride, 1)
    expect_children_placed(ride)
    expect ride.ticks < 100 * ticks_a_second
  }

  expect ride.children[3].turn.stars() == 0 and ride.stars() > 0
}
