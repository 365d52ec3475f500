import test_tabs { BrowserTab, wait }
import ../foam/foam { Foam, long_walls }
import ../foam/knots { End }
import ../page_helpers { click_at, color_of, is_painted, point_to, start_ride }
import ../ride/helpers { run_ticks }

with test_tabs

// A film by itself is never pure white, and is too narrow to be seen this far from its middle.
fn lit_walls(tab: BrowserTab, foam: Foam, walls: [End]) -> List<End> {
  walls.filter(wall => {
    film = foam.shape.films[wall]
    point = film.link_middle(1) + film.link(1).turned_left().with_length(1.5)
    is_painted(color_of(tab, point), "#ffffff")
  })
}

// Nothing else in an empty pool hides the water altogether.
fn has_film_at(tab: BrowserTab, point: Vector) -> Bool { color_of(tab, point).a > 240 }

// The first child lands after a second, so until then nobody stands in front of a wall.
test "the pin lights up the wall that it's beside and no other, and a press pops that one" {
  set_time_limit(180s)
  tab = start_ride(:morning)
  tab.click("Pop")
  var ride = Ride(:morning, 1)
  run_ticks(edit ride, 15)
  walls = long_walls(ride.foam)
  wall = walls[each(0, 7, 14)]
  film = copy ride.foam.shape.films[wall]
  aim = film.point_at(0.6) + film.link(2).turned_left().with_length(14.0)
  point_to(tab, aim)
  wait(250ms)
  expect lit_walls(tab, ride.foam, walls) == [wall] and has_film_at(tab, film.point_at(0.5))

  // The spray has cleared after three quarters of a second.
  click_at(tab, aim)
  point_to(tab, Vector { x: 325.0 })
  wait(750ms)
  expect ride.pop(aim) == film
  run_ticks(edit ride, 45)
  expect not has_film_at(tab, film.point_at(0.5))
  for other in long_walls(ride.foam) {
    expect has_film_at(tab, ride.foam.shape.films[other].link_middle(1))
  }

  expect lit_walls(tab, ride.foam, long_walls(ride.foam)) == []
}
