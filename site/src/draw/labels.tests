// How the labels look. Where they go is tested in layout.tests.
import test_tabs { BrowserTab, css, wait }
import ../page_helpers { color_of, is_cream, labels_after, start_ride, unite_friends }

with test_tabs

// A tag is cream along its top, and has dark red words along its middle.
fn has_tag(tab: BrowserTab, center: Vector) -> Bool {
  [-20.0, 0.0, 20.0].all(x => is_cream(color_of(tab, center + Vector { x, y: -7.5 })))
    and List
      .filled_by(20, x => center + Vector { x: F64(x) - 15.0, y: 1.0 })
      .any(point => color_of(tab, point).g < 100)
}

test "each child who's uncomfortable has a tag, and the booth says the same" {
  set_time_limit(180s)
  tab = start_ride(:evening)
  wait(81s)
  var ride = Ride(:evening, 1)
  labels = labels_after(edit ride, 81)
  riders = ride.at_stage(:riding)
  expect tab.texts(css(".name")) == riders.map(child => child.name)
  expect tab.texts(css(".mood")) == ["Too big", "Cozy", "Cozy", "Too big", "Too tight", "Outside"]
  expect tab.texts(css(".unhappy .mood")) == ["Too big", "Too big", "Too tight", "Outside"]

  // A cozy child's tag would be straight above them.
  centers = List.filled_by(6, index => {
    labels[index].tag?.center else riders[index].at + Vector { y: -35.5 }
  })

  expect centers.map(center => has_tag(tab, center)) == [true, false, false, true, true, true]
}

// How many points along a line across a plate have pale ink.
fn ink_across(tab: BrowserTab, plate: Patch, y: F64) -> Int {
  List.filled_by(30, x => plate.center + Vector { x: F64(x) - 5.0, y }).count(point => {
    color = color_of(tab, point)
    color.r > 190 and color.g > 190 and color.b > 190
  })
}

test "two who share a cell each have a plate, with their name over the count of sides" {
  set_time_limit(120s)
  tab = start_ride(:morning)
  var ride = unite_friends(tab)
  wait(5s)
  labels = labels_after(edit ride, 5)
  expect labels.size == 2 and ride.children[0].at.distance_to(ride.children[1].at) < 60.0
  for its in labels {
    expect 4 <= ink_across(tab, its.plate, -4.0) < 28 and 4 <= ink_across(tab, its.plate, 7.0) < 28
  }
}
