import test_tabs { BrowserTab, css, wait }
import ../playing { color_of, is_cream, ride_after, stars_at, start_ride }
import ./figure { has_shirt_of }

with test_tabs

// A tag is cream along its top, and has dark red words along its middle.
fn has_tag(tab: BrowserTab, child: Child) -> Bool {
  center = child.at - Vector { y: 35.0 }
  [-20.0, 0.0, 20.0].all(x => is_cream(color_of(tab, center + Vector { x, y: -7.5 })))
    and List
      .filled_by(20, x => center + Vector { x: F64(x) - 15.0, y: 1.0 })
      .any(place => color_of(tab, place).g < 100)
}

test "each child who's uncomfortable has a tag, and the booth says the same" {
  set_time_limit(180s)
  tab = start_ride(:evening)
  wait(81s)
  riders = ride_after(:evening, 81).at_stage(:riding)
  expect tab.texts(css(".name")) == riders.map(child => child.name)
  expect tab.texts(css(".mood")) == ["Too big", "Cozy", "Cozy", "Too big", "Too tight", "Outside"]
  expect tab.texts(css(".unhappy .mood")) == ["Too big", "Too big", "Too tight", "Outside"]
  expect riders.map(child => has_tag(tab, child)) == [true, false, false, true, true, true]
}

test "those who are waiting stand in a queue, in the order that they'll jump" {
  set_time_limit(120s)
  tab = start_ride(:morning)
  wait(4s)
  for place, child in ride_after(:morning, 0).children[2..] {
    expect has_shirt_of(tab, boardwalk(F64(place)) - Vector { y: 1.9 }, 0.95, child.look)
  }

  expect color_of(tab, boardwalk(4.0)).a == 0
}

test "those who have finished line up in that order, each with their own stars" {
  set_time_limit(180s)
  tab = start_ride(:morning)
  wait(56s)

  // The fourth child left early, before the third had finished.
  stars = List.filled_by(6, place => {
    stars_at(tab, boardwalk(-1.3 - F64(place)) + Vector { y: 16.0 * 0.95 }, 5.5 * 0.95)
  })

  expect stars == [1, 1, 0, 2, 3, 0]
}

test "a child's turn doesn't start while they're still in the air" {
  set_time_limit(120s)
  tab = start_ride(:morning)
  tab.set_reduced_motion(true)
  var ride = ride_after(:morning, 0)
  for _ in 0..12 {
    wait(250ms)
    for _ in 0..15 { ride.tick() }
    for child in ride.children.filter(child => child.turn.enclosed > 0) {
      expect has_shirt_of(tab, child.at - Vector { y: 2.0 * 1.12 }, 1.12, child.look)
    }
  }

  expect tab.count(css(".name")) == 2
}
