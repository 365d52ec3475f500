import random
import ../foam/knots { Space }
import ./child { child_in }

fn landing_space(foam: Foam, children: [Child], index: Int, seed: Int) -> Space {
  var rng = random.new(seed)
  foam.space_at(landing_place(edit rng, foam, children, index))
}

test "every fourth child lands in the water, and the rest in a cell that's free" {
  foam = Foam.double_bubble(70.0)
  seed = each(0..4)
  for index in 0..20 {
    expect landing_space(foam, [child_in(foam, 1)], index, seed)
      == if [3, 7, 11, 15, 19].has(index) { Space.outside } else { Space.cell(2) }
  }
}

test "a child lands in the water if every cell is taken, too tight or too big" {
  taken = Foam.double_bubble(70.0)
  expect landing_space(taken, [child_in(taken, 1), child_in(taken, 2)], 0, 1) == :outside

  // These halves have about 3,900 and 14,200 of room.
  for radius in [50.0, 95.0] {
    expect landing_space(Foam.double_bubble(radius), [], 0, 1) == :outside
  }
}
