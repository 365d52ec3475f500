import test_tabs { BrowserTab, css, wait }
import ../page_helpers {
  color_of, is_painted, open_fair, point_to, stars_at, start_ride, unite_friends,
}
import ../ride/helpers { run, run_to_end }
import ../ride/ride { Ride }
import ./figure { has_shirt_of, has_skin_of, mouth_at, wears_ribbon }

with test_tabs

const shrink = room_for_raft / pool_radius

// Where a sitter's head and stars are on the canvas, and how large they're drawn.
data Pose { head: Vector, stars: Vector, size: F64 }

fn pose_of(portrait: Portrait, sitter: Sitter) -> Pose {
  cell = portrait.foam.cells[sitter.cell]
  center = cell.center * shrink + Vector { y: 6.0 }
  size = cell.area.sqrt() / 62.0 * shrink
  Pose { head: center - Vector { y: 8.0 * size }, stars: center + Vector { y: 12.0 * size }, size }
}

// Runs a ride to its end, and gives the portrait as it is 70 seconds after the ride began.
fn portrait_at_70_seconds(edit ride: Ride) -> Portrait {
  run_to_end(edit ride)

  // It's taken two seconds after the last child leaves.
  run(edit ride, 2)
  var portrait = Portrait(ride)
  for _ in ride.ticks..70 * 60 { portrait.tick() }
  portrait
}

fn ribbons_worn(tab: BrowserTab, portrait: Portrait) -> List<Bool> {
  portrait.sitters.map(sitter => {
    pose = pose_of(portrait, sitter)
    wears_ribbon(tab, pose.head, pose.size)
  })
}

test "the portrait shows each child in a cell, with their own clothes, skin, face and stars" {
  set_time_limit(180s)
  tab = open_fair()
  tab.set_reduced_motion(true)
  tab.click("Morning paddle")
  wait(70s)
  var ride = Ride(:morning, 1)
  portrait = portrait_at_70_seconds(edit ride)
  var stars = List<Int>(), mouths = List<Text>()
  for sitter in portrait.sitters {
    pose = pose_of(portrait, sitter)
    expect has_shirt_of(tab, pose.head, pose.size, sitter.child.look)
    expect has_skin_of(tab, pose.head, pose.size, sitter.child.look)
    mouths.push(mouth_at(tab, pose.head, pose.size))
    stars.push(stars_at(tab, pose.stars, 3.6 * pose.size))
  }

  expect stars == [1, 1, 2, 0, 3, 0]
  expect mouths == ["smile", "smile", "open", "frown", "open", "frown"]

  // A claim gives the caption's words, and this sees that they aren't covered or out of the frame.
  expect List
    .filled_by(60, x => Vector { x: F64(x) - 100.0, y: 342.0 })
    .any(point => is_painted(color_of(tab, point), gold))
}

test "winners wear their ribbons in the portrait, even if they went home early" {
  set_time_limit(180s)
  tab = start_ride(:morning)
  tab.set_reduced_motion(true)
  var ride = unite_friends(tab)
  wait(68s)
  portrait = portrait_at_70_seconds(edit ride)
  expect ribbons_worn(tab, portrait) == [true, true, false, false, false, false]
  expect ride.children[0].turn.stars() == 0 and portrait.ribbons == 2
}

test "a child who was close enough wears a ribbon in the portrait, and counts in its total" {
  set_time_limit(180s)
  tab = open_fair(raft: 11)
  tab.set_reduced_motion(true)
  tab.click("Morning paddle")
  wait(70s)
  var ride = Ride(:morning, 11)
  portrait = portrait_at_70_seconds(edit ride)
  expect ribbons_worn(tab, portrait) == [false, false, true, false, false, false]
  expect portrait.stars == 11 and portrait.ribbons == 1
}

test "the whole portrait shows, with its caption, after a ride that was played by keyboard" {
  set_time_limit(180s)
  tab = open_fair()
  tab.press_in("Morning paddle", "enter")
  tab.press("right")
  wait(62s)
  expect tab.is_focused("The group portrait")

  // A corner that's cut off can't be pointed at.
  point_to(tab, Vector { x: 330.0, y: 342.0 })
  expect tab.count(css("#pool:hover")) == 1
}
