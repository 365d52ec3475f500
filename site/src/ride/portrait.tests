import ../foam/motion { pool_radius }
import ./helpers { run_ticks }
import ./ride { ride_that_took }

fn expect_a_cell_each(ride: Ride) {
  var portrait = Portrait(ride)
  for _ in 0..400 { portrait.tick() }
  expect Set.of(portrait.sitters.map(sitter => sitter.cell)).size == ride.plan.children
  expect portrait.foam.cells.size == ride.plan.children
  for sitter in portrait.sitters {
    cell = portrait.foam.cells[sitter.cell]
    expect cell.area.is_near(230000.0 / F64(ride.plan.children), 400.0)
    expect portrait.foam.space_at(cell.center) == :cell(sitter.cell)
    expect portrait.foam.outline(sitter.cell).all(point => point.length() < pool_radius)
  }
}

test "each child has a cell of their own, of the same size, inside the frame" {
  set_time_limit(120s)
  var ride = Ride(each(Plan.all), 1)

  // The portrait's raft depends on how long the ride took.
  run_ticks(edit ride, each(0..6))
  expect_a_cell_each(ride)
}

// The first raft for this portrait settles with 19 cells for 20 children.
test "a Lantern finale that took 107 seconds ends with a portrait" {
  set_time_limit(120s)
  expect_a_cell_each(ride_that_took(:evening, 6420))
}

test "everyone keeps their cell while it swells, however long the ride took" (
  plan: Plan,
  ticks: u16,
) {
  set_time_limit(120s)
  var portrait = Portrait(ride_that_took(plan, ticks))
  for _ in 0..120 { portrait.tick() }
  for sitter in portrait.sitters {
    expect portrait.foam.space_at(portrait.foam.cells[sitter.cell].center) == :cell(sitter.cell)
  }
}
