import test_tabs { wait }
import ../page_helpers { color_of, stars_at, start_ride }
import ./figure { has_shirt_of }

with test_tabs

test "those who are waiting stand in a queue, in the order that they'll jump" {
  set_time_limit(120s)
  tab = start_ride(:morning)
  wait(4s)
  for place, child in Ride(:morning, 1).children[2..] {
    expect has_shirt_of(tab, boardwalk(F64(place)) - Vector { y: 1.9 }, 0.95, child.look)
  }

  expect color_of(tab, boardwalk(4.0)).a == 0
}

test "those who have finished line up in that order, each with their own stars" {
  set_time_limit(180s)
  tab = start_ride(:morning)
  wait(56s)

  // The fourth child left early, before the third had finished.
  stars = List.filled_by(6, place => {
    stars_at(tab, boardwalk(-1.3 - F64(place)) + Vector { y: 16.0 * 0.95 }, 5.5 * 0.95)
  })

  expect stars == [1, 1, 0, 2, 3, 0]
}
