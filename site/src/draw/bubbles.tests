import test_tabs { wait }
import ../page_helpers { clear_point_on, color_of, labels_after, start_ride }
import ../ride/ride { Ride }

with test_tabs

test "each wall is drawn where it is, in the color of its wetness" {
  set_time_limit(120s)
  tab = start_ride(:evening)
  wait(11s)
  var ride = Ride(:evening, 1)
  labels = labels_after(edit ride, 11)
  var seen = Set<Text>()
  for _, film in ride.foam.shape.films {
    middle = film.point_at(0.5)
    is_covered = ride.children.any(child => child.at.distance_to(middle) < 42.0)
    if film.length() < 40.0 or is_covered { continue }

    // An arrowhead may be passing through the very middle.
    point = clear_point_on(film, labels) else continue
    color = color_of(tab, point)
    kind = if color.b > 170 { "pale" } else if color.g > 150 { "gold" } else { "red" }
    expect kind
      == if film.wetness < 0.25 { "red" } else if film.wetness < 0.5 { "gold" } else { "pale" }
    seen.add(kind)
  }

  expect seen.size == 3
}
