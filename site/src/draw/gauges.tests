import random
import test_tabs { BrowserTab, wait }
import ../foam/raft { new_raft }
import ../foam/soundness { settle }
import ../page_helpers { color_of, labels_after, open_fair, ride_after, start_ride }
import ../ride/helpers { run_ticks }
import ../ride/ride { Ride }
import ./labels { covered_by }

fn with_sides(sides: Int) -> Cell {
  Cell { end: 1, sides, area: 1.0, center: Vector {}, pressure: 0.0 }
}

expect [2, 5, 6, 7].map(sides => side_count(with_sides(sides))) == ["2▾", "5▾", "6", "7▴"]

expect [1, 6, 7].map(sides => side_count_in_words(with_sides(sides)))
  == ["1 side▾", "6 sides", "7 sides▴"]

test "each arrow points from a higher pressure into a lower one" {
  var rng = random.new(1)
  var foam = new_raft(edit rng, 12, 8000.0), arrows = 0
  settle(edit foam, 3)
  for wall, film in foam.shape.films {
    arrow = seepage_arrow(foam, wall) else continue
    behind = foam.space_at(film.point_at(0.5) - arrow * 4.0)
    ahead = foam.space_at(film.point_at(0.5) + arrow * 4.0)
    expect pressure_in(foam.cells, behind) > pressure_in(foam.cells, ahead)
    arrows += 1
  }

  expect arrows >= 12
}

test "an arrowhead points the way of its arrow, and drifts through the wall that way" {
  (middle, arrow) = (Vector { x: 100.0, y: 50.0 }, Vector { x: 1.0 })
  (early, late) = (arrowhead(middle, arrow, 0.1), arrowhead(middle, arrow, 0.9))
  expect early[1].x < middle.x < late[1].x
  expect late[0].x < late[1].x and late[2].x < late[1].x and late[1].y == middle.y
}

test "an empty cell shows its count of sides, in pink if it's shrinking and green if it's growing"
    with test_tabs {
  set_time_limit(120s)
  tab = start_ride(:morning)
  wait(750ms)
  var ride = Ride(:morning, 1)
  run_ticks(edit ride, 45)
  for sides in [5, 7] {
    cell = ride.foam.cells.values().first_where(cell => cell.sides == sides)
      else panic("the raft has cells of both kinds")
    ink = List
        .filled_by(20, x => color_of(tab, cell.center + Vector { x: F64(x - 10) }))
        .max_by(color => color.a)
      else panic("there are twenty")
    expect ink.a > 150 and (ink.r > ink.g) == (sides == 5)
  }
}

// Whether there's ink in the middle of a cell, apart from that of the labels.
fn shows_count(tab: BrowserTab, center: Vector, labels: [Patch]) -> Bool {
  points = List
    .filled_by(35, step => center + Vector { x: F64(step % 7 - 4), y: F64(step / 7 - 2) } * 3.0)
    .filter(point => labels.all(label => label.nearest_to(point).distance_to(point) > 2.0))
  expect points.size >= 10
  points.any(point => color_of(tab, point).a > 150)
}

test "on a phone, an empty cell's count is left out just while a name, a sign or a tag covers it"
    with test_tabs {
  set_time_limit(120s)
  tab = open_fair()
  tab.resize(420, 800)
  tab.click("Lantern finale")
  var ride = Ride(:evening, 1)
  wait(24s)
  labels = labels_after(edit ride, 24, lettering: 1.5)
  covered = covered_by(labels)

  // A plate, a sign and a tag each cover the edge of one of these counts.
  centers = [21, 113, 20].map(id => ride.foam.cells[id].center)
  expect centers.map(center => shows_count(tab, center, covered)) == [false, false, false]

  // This one is near the name of a child who's outside, whose plate has no count of sides.
  expect shows_count(tab, ride.foam.cells[127].center, covered)

  // The sign has moved off, and the count is where a cozy child's tag would be.
  wait(3s)
  expect shows_count(tab, ride_after(:evening, 27).foam.cells[113].center, [])
}
