import random
import ../foam/foam { with_area }
import ../foam/knots { Space }
import ./child { child_in }
import ./ride { Ride }

fn landing_space(foam: Foam, children: [Child], index: Int, seed: Int) -> Space {
  var rng = random.new(seed)
  foam.space_at(landing_place(edit rng, foam, children, index))
}

test "every fourth child lands in the water, and the rest in a cell that's free" {
  foam = Foam.double_bubble(70.0)
  seed = each(0..4)
  children = [child_in(foam, 1)] + Ride(:evening, 1).children[1..]
  for index in 0..20 {
    expect landing_space(foam, children, index, seed)
      == if [3, 7, 11, 15, 19].has(index) { Space.outside } else { Space.cell(2) }
  }
}

test "a child lands in the water if every cell is taken, too tight or too big" {
  taken = Foam.double_bubble(70.0)
  expect landing_space(taken, [child_in(taken, 1), child_in(taken, 2)], 0, 1) == :outside

  // These halves have about 3,900 and 14,200 of room.
  for radius in [50.0, 95.0] {
    expect landing_space(Foam.double_bubble(radius), [], 0, 1) == :outside
  }
}

fn cells_beside(foam: Foam, cell: Int) -> List<Int> {
  foam.walls_of(cell).filter_map(end => if foam.net.right_of(end) is :cell(id) { id } else { none })
}

test "the second friend lands beside the first, wherever there's a cozy cell free" {
  foam = Ride(:morning, each(0..4)).foam
  for home, _ in foam.cells {
    cozy = cells_beside(foam, home).filter(id => 4000.0 <= foam.cells[id].area <= 14000.0)
    if cozy.is_empty() { continue }
    expect landing_space(foam, [child_in(foam, home)], 1, 1) is :cell(id) and cozy.has(id)
  }
}

test "a cell that's only just cozy will do for a friend, unless there's a better one" {
  var foam = Ride(:morning, 1).foam
  [first, second, ..] = cells_beside(foam, 13) else panic("this cell has six neighbors")
  for id in cells_beside(foam, 13) { foam = with_area(foam, id, 3999.0) }
  foam = with_area(foam, first, each(4000.0, 14000.0))
  expect landing_space(foam, [child_in(foam, 13)], 1, 1) == :cell(first)
  expect landing_space(with_area(foam, second, 8000.0), [child_in(foam, 13)], 1, 1) == :cell(second)
}

test "a friend lands like anyone else if no cell beside will do, or the first is outside or gone" {
  foam = Ride(:morning, 1).foam
  var too_big = copy foam
  for id in cells_beside(foam, 13) { too_big = with_area(too_big, id, 14001.0) }
  first = child_in(foam, 13)
  seed = each(0..4)
  cases: List<(Foam, List<Child>)> = [
    (too_big, [first]),
    (foam, [first] + cells_beside(foam, 13).map(id => child_in(foam, id))),
    (foam, [Child { ..first, space: :outside }]),
    (foam, [Child { ..first, space: :outside, stage: :done }]),
  ]

  for (raft, children) in cases {
    expect landing_space(raft, children, 1, seed) == landing_space(raft, children, 2, seed)
  }
}
