import test_tabs { css, wait }
import ../page_helpers { start_ride }
import ../ride/helpers { run_ticks }
import ./figure { has_shirt_of }

with test_tabs

test "a child's turn doesn't start while they're still in the air" {
  set_time_limit(120s)
  tab = start_ride(:morning)
  tab.set_reduced_motion(true)
  var ride = Ride(:morning, 1)
  for _ in 0..12 {
    wait(250ms)
    run_ticks(edit ride, 15)
    for child in ride.children.filter(child => child.turn.enclosed > 0) {
      expect has_shirt_of(tab, child.at - Vector { y: 2.0 * 1.12 }, 1.12, child.look)
    }
  }

  expect tab.count(css(".name")) == 2
}
