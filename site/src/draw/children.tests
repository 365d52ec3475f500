import test_tabs { BrowserTab, TestColor, css, wait }
import ../page_helpers { color_of, is_cream, ride_after, start_ride }
import ../ride/helpers { run_ticks }
import ./figure { has_shirt_of }

with test_tabs

fn is_red(color: TestColor) -> Bool { color.r > 220 and color.g < 130 and color.b < 150 }

// The color of a child's ring, this share of the way round from the top.
fn ring_color(tab: BrowserTab, center: Vector, share: F64) -> TestColor {
  color_of(tab, center + Vector.polar(share * tau - pi / 2.0, 24.0))
}

test "a child's ring shows how much of their turn has gone by, and is red if they're unhappy" {
  set_time_limit(120s)
  tab = start_ride(:evening)
  wait(12s)
  children = ride_after(:evening, 12).children

  // The first child has had 11 of their 35 seconds, and the fourth has had none.
  expect is_cream(ring_color(tab, children[0].at, 0.28))
  expect not is_cream(ring_color(tab, children[0].at, 0.36))
  expect not is_red(ring_color(tab, children[0].at, 0.8))
  expect is_red(ring_color(tab, children[3].at, 0.1))
}

test "a child whose turn has started is drawn in the pool, and not still in the air" {
  set_time_limit(120s)
  tab = start_ride(:morning)
  tab.set_reduced_motion(true)
  var ride = Ride(:morning, 1)
  for _ in 0..12 {
    wait(250ms)
    run_ticks(edit ride, 15)
    for child in ride.children.filter(child => child.turn.enclosed > 0) {
      expect has_shirt_of(tab, child.at - Vector { y: 2.0 * 1.12 }, 1.12, child.look)
    }
  }

  expect tab.count(css(".name")) == 2
}
