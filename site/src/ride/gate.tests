import random
import ../foam/foam { with_area }
import ../foam/knots { Space }
import ./child { child_in, new_queue }
import ./helpers { expect_children_placed, run }
import ./ride { Ride }

// The children of a Lantern finale, before any has jumped.
fn queue() -> List<Child> {
  var rng = random.new(1)
  new_queue(edit rng, :evening)
}

// The same with this child at the front, whose friend is next to jump.
fn queue_behind(first: Child) -> List<Child> { [first] + queue()[1..] }

fn landing_space(foam: Foam, children: [Child], place: Int, seed: Int) -> Space {
  var rng = random.new(seed)
  foam.space_at(landing_point(edit rng, foam, children, place))
}

test "every fourth child lands in the water, and the rest in a cell that's free" {
  foam = Foam.double_bubble(70.0)
  seed = each(0..4)
  children = queue_behind(child_in(foam, 1))
  for place in 0..20 {
    expect landing_space(foam, children, place, seed)
      == if [3, 7, 11, 15, 19].has(place) { Space.outside } else { Space.cell(2) }
  }
}

test "a child lands in the water if every cell is taken, too tight or too big" {
  taken = Foam.double_bubble(70.0)
  expect landing_space(taken, queue() + [child_in(taken, 1), child_in(taken, 2)], 0, 1) == :outside

  // These halves have about 3,900 and 14,200 of room.
  for radius in [50.0, 95.0] {
    expect landing_space(Foam.double_bubble(radius), queue(), 0, 1) == :outside
  }
}

fn cells_beside(foam: Foam, cell: Int) -> List<Int> {
  foam.walls_of(cell).filter_map(end => if foam.net.right_of(end) is :cell(id) { id } else { none })
}

test "the second friend lands beside the first, wherever there's a cozy cell free" {
  foam = Ride(:morning, each(0..4)).foam
  for home, _ in foam.cells {
    cozy = cells_beside(foam, home).filter(id => 4000.0 <= foam.cells[id].area <= 14000.0)
    if cozy.is_empty() { continue }
    expect landing_space(foam, queue_behind(child_in(foam, home)), 1, 1) is :cell(id)
      and cozy.has(id)
  }
}

test "a cell that's only just cozy will do for a friend, unless there's a better one" {
  var foam = Ride(:morning, 1).foam
  [first, second, ..] = cells_beside(foam, 13) else panic("this cell has six neighbors")
  for id in cells_beside(foam, 13) { foam = with_area(foam, id, 3999.0) }
  foam = with_area(foam, first, each(4000.0, 14000.0))
  children = queue_behind(child_in(foam, 13))
  expect landing_space(foam, children, 1, 1) == :cell(first)
  expect landing_space(with_area(foam, second, 8000.0), children, 1, 1) == :cell(second)
}

test "a friend lands like anyone else if no cell beside will do, or the first is outside or gone" {
  foam = Ride(:morning, 1).foam
  var too_big = copy foam
  for id in cells_beside(foam, 13) { too_big = with_area(too_big, id, 14001.0) }
  first = child_in(foam, 13)
  seed = each(0..4)
  cases: List<(Foam, List<Child>)> = [
    (too_big, queue_behind(first)),
    (foam, queue_behind(first) + cells_beside(foam, 13).map(id => child_in(foam, id))),
    (foam, queue_behind(Child { ..first, space: :outside })),
    (foam, queue_behind(Child { ..first, space: :outside, stage: :done })),
  ]

  for (raft, children) in cases {
    expect landing_space(raft, children, 1, seed) == landing_space(raft, children, 2, seed)
  }
}

test "the first three children land in cells of their own, and the fourth in the water" {
  var ride = Ride(:evening, each(0..3))
  run(edit ride, 10)
  expect_children_placed(ride)
  spaces = ride.at_stage(:riding).map(child => child.space)
  expect Set.of(spaces).size == 4 and spaces[3] == :outside
}
