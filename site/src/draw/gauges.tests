import random
import ../foam/raft { new_raft }
import ../foam/soundness { settle }

fn with_sides(sides: Int) -> Cell {
  Cell { end: 1, sides, area: 1.0, center: Vector {}, pressure: 0.0 }
}

expect [2, 5, 6, 7].map(sides => side_count(with_sides(sides))) == ["2▾", "5▾", "6", "7▴"]

expect [1, 6, 7].map(sides => side_count_in_words(with_sides(sides)))
  == ["1 side▾", "6 sides", "7 sides▴"]

test "each arrow points from a higher pressure into a lower one" {
  var rng = random.new(1)
  var foam = new_raft(edit rng, 12, 8000.0), arrows = 0
  settle(edit foam, 3)
  for wall, film in foam.shape.films {
    arrow = seepage_arrow(foam, wall) else continue
    behind = foam.space_at(film.point_at(0.5) - arrow * 4.0)
    ahead = foam.space_at(film.point_at(0.5) + arrow * 4.0)
    expect pressure_in(foam.cells, behind) > pressure_in(foam.cells, ahead)
    arrows += 1
  }

  expect arrows >= 12
}

test "an arrowhead points the way of its arrow, and drifts through the wall that way" {
  (middle, arrow) = (Vector { x: 100.0, y: 50.0 }, Vector { x: 1.0 })
  (early, late) = (arrowhead(middle, arrow, 0.1), arrowhead(middle, arrow, 0.9))
  expect early[1].x < middle.x < late[1].x
  expect late[0].x < late[1].x and late[2].x < late[1].x and late[1].y == middle.y
}
