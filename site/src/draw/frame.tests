import test_tabs { BrowserTab, css, open_tab, wait }
import ../playing {
  color_of, is_painted, open_fair, point_to, ride_after, stars_at, start_ride, unite_friends,
}
import ../ride/helpers { run, run_ticks, run_to_end }
import ../ride/ride { Ride }
import ./figure { has_shirt_of, has_skin_of, mouth_at, wears_ribbon }

with test_tabs

const shrink = room_for_raft / pool_radius

test "the portrait shows each child in a cell, with their own clothes, skin, face and stars" {
  set_time_limit(180s)
  tab = open_fair()
  tab.set_reduced_motion(true)
  tab.click("Morning paddle")
  wait(70s)

  // The last child leaves after 58.9 seconds, and the portrait is taken two seconds later.
  var ride = ride_after(:morning, 60)
  run_ticks(edit ride, 54)
  var portrait = Portrait(ride)
  for _ in 54..10 * 60 { portrait.tick() }
  var stars = List<Int>(), mouths = List<Text>()
  for sitter in portrait.sitters {
    cell = portrait.foam.cells[sitter.cell]
    center = cell.center * shrink + Vector { y: 6.0 }
    size = cell.area.sqrt() / 62.0 * shrink
    head = center - Vector { y: 8.0 * size }
    expect has_shirt_of(tab, head, size, sitter.child.look)
    expect has_skin_of(tab, head, size, sitter.child.look)
    mouths.push(mouth_at(tab, head, size))
    stars.push(stars_at(tab, center + Vector { y: 12.0 * size }, 3.6 * size))
  }

  expect stars == [1, 1, 2, 0, 3, 0]
  expect mouths == ["smile", "smile", "open", "frown", "open", "frown"]

  // A claim gives the caption's words, and this sees that they aren't covered or out of the frame.
  expect List
    .filled_by(60, x => Vector { x: F64(x) - 100.0, y: 342.0 })
    .any(point => is_painted(color_of(tab, point), gold))
}

// Who wears a ribbon in the portrait, 70 seconds after a ride began. It's run on to its end.
fn ribbons_worn(tab: BrowserTab, edit ride: Ride) -> List<Bool> {
  run_to_end(edit ride)
  run(edit ride, 2)
  var portrait = Portrait(ride)
  for _ in ride.ticks..70 * 60 { portrait.tick() }
  portrait.sitters.map(sitter => {
    cell = portrait.foam.cells[sitter.cell]
    size = cell.area.sqrt() / 62.0 * shrink
    wears_ribbon(tab, cell.center * shrink + Vector { y: 6.0 - 8.0 * size }, size)
  })
}

test "winners wear their ribbons in the portrait, even if they went home early" {
  set_time_limit(180s)
  tab = start_ride(:morning)
  tab.set_reduced_motion(true)
  var ride = unite_friends(tab)
  wait(68s)
  expect ribbons_worn(tab, edit ride) == [true, true, false, false, false, false]
  expect ride.children[0].turn.stars() == 0 and Portrait(ride).ribbons == 2
}

test "a child who was close enough wears a ribbon in the portrait, and counts in its total" {
  set_time_limit(180s)
  tab = open_tab("/?raft=11")
  tab.set_frame_rate(4)
  tab.set_reduced_motion(true)
  tab.click("Morning paddle")
  wait(70s)
  var ride = Ride(:morning, 11)
  expect ribbons_worn(tab, edit ride) == [false, false, true, false, false, false]
  portrait = Portrait(ride)
  expect portrait.stars == 11 and portrait.ribbons == 1
}

test "the whole portrait shows, with its caption, after a ride that was played by keyboard" {
  set_time_limit(180s)
  tab = open_fair()
  tab.press_in("Morning paddle", "enter")
  tab.press("right")
  wait(62s)
  expect tab.is_focused("The group portrait")

  // A corner that's cut off can't be pointed at.
  point_to(tab, Vector { x: 330.0, y: 342.0 })
  expect tab.count(css("#pool:hover")) == 1
}
