import test_tabs { css, role, wait }
import ./draw/shapes
import ./page_helpers {
  clear_point_on, click_at, color_of, is_painted, labels_after, mood_shown, open_fair, pixel_of,
  point_to, ride_after, soap_percent, start_ride,
}
import ./ride/helpers { child_named, open_water, run }
import ./ride/ride { Ride }
import ./ride/rim { taps_that_corner_teo }

with test_tabs

test "a click on a child who's outside encloses them, and starts their turn" {
  set_time_limit(120s)
  tab = start_ride(:evening)
  wait(11s)
  expect tab.texts(css(".mood"))[3] == "Outside"
  click_at(tab, ride_after(:evening, 11).children[3].at)

  // A tap costs 800 of the bucket's 6,000 drops.
  expect soap_percent(tab) == 86
  wait(2.5s)
  expect tab.texts(css(".mood"))[3] == "Cozy" and tab.texts(css(".seconds"))[3] == "33 s"
}

test "a click on a child who was pushed to the rim leaves them in a cell" {
  set_time_limit(180s)
  tab = start_ride(:evening, raft: 113)
  var ride = Ride(:evening, 113), now = 0
  for (name, second) in taps_that_corner_teo {
    wait(1s * (second - now))
    run(edit ride, second - now)
    now = second
    at = child_named(ride, name).at
    click_at(tab, at)
    expect tab.texts(role(:status)).all(advice => advice.is_empty())
    ride.start_blowing(at)
    ride.stop_blowing()
  }

  expect mood_shown(tab, "Teo") != "Outside"
}

test "holding goes on using soap, and letting go stops it" {
  set_time_limit(120s)
  held = start_ride(:morning)
  point_to(held, open_water)
  held.pointer_down()
  wait(2s)
  expect soap_percent(held) < 82
  held.close()

  // Two seconds bring back 8% of the bucket.
  tapped = start_ride(:morning)
  click_at(tapped, open_water)
  wait(2s)
  expect soap_percent(tapped) == 94
}

test "a touch that's canceled, or a change of tool, stops the blowing" {
  set_time_limit(120s)
  tab = start_ride(:morning)
  pixel = pixel_of(tab, open_water)
  tab.finger_down(css("#pool"), pixel.x, pixel.y)
  if each(true, false) { tab.cancel_touch() } else { tab.press_in("Pop", "enter") }
  wait(2s)
  expect soap_percent(tab) == 94
}

test "a second finger takes over, and lifting the first doesn't let go of its bubble" {
  set_time_limit(120s)
  tab = start_ride(:morning)
  (first, second) = (pixel_of(tab, open_water), pixel_of(tab, open_water * -1.0))
  tab.finger_down(css("#pool"), first.x, first.y)
  tab.finger_down(css("#pool"), second.x, second.y, finger: 2)
  tab.finger_up()
  wait(2s)

  // Two taps would have left 81% by now.
  expect soap_percent(tab) < 70
}

// The middle of a wall between a child's cell and the outside, and which child that is.
fn outer_wall_of_a_child(ride: Ride) -> (Vector, Int) {
  for index, child in ride.children {
    :cell(cell) = child.space else continue
    end = ride.foam.walls_of(cell).first_where(end => ride.foam.net.right_of(end) == :outside)
      else continue
    return (ride.foam.shape.film(end).point_at(0.5), index)
  }

  panic("no child is at the edge of the raft")
}

test "popping a child's outer wall puts them outside, and takes no soap" {
  set_time_limit(120s)
  tab = start_ride(:evening)
  tab.click("Pop")
  wait(7s)
  (wall, index) = outer_wall_of_a_child(ride_after(:evening, 7))
  expect not tab.texts(css(".mood")).has("Outside")
  click_at(tab, wall)
  moods = tab.texts(css(".mood"))
  expect moods[index] == "Outside" and moods.count(mood => mood == "Outside") == 1
  expect soap_percent(tab) == 100
}

// A point on the driest long wall that's in plain view, six seconds into a Morning paddle.
fn driest_film() -> Vector {
  var ride = Ride(:morning, 1)
  labels = labels_after(edit ride, 6)
  film = ride.foam.shape.films.values()
      .filter(film => film.length() > 40.0 and clear_point_on(film, labels) is not none)
      .min_by(film => film.wetness)
    else panic("the raft has long walls")
  expect 0.25 < film.wetness < 0.5
  clear_point_on(film, labels) else panic("it was chosen for that")
}

test "a drying wall is gold, and a dab of the sponge makes it pale again" {
  set_time_limit(120s)
  tab = start_ride(:morning)
  tab.click("Rewet")
  wait(6s)
  gold = color_of(tab, driest_film())
  expect gold.r > 230 and gold.b < 150
  click_at(tab, driest_film())
  tab.hover("Rewet")
  wait(250ms)
  expect soap_percent(tab) < 100
  expect color_of(tab, driest_film()).b > 200
}

test "a sponge that's held down rewets the walls that it's dragged to" {
  set_time_limit(120s)
  tab = start_ride(:morning)
  tab.click("Rewet")
  point_to(tab, open_water)
  tab.pointer_down()
  wait(6s)
  film = driest_film()
  point_to(tab, film)
  wait(250ms)
  point_to(tab, open_water)
  wait(250ms)
  expect color_of(tab, film).b > 200 and color_of(tab, film).a == 255
}

test "a dab stops working soon after it's lifted, and the wall dries again" {
  set_time_limit(120s)
  tab = start_ride(:evening)
  tab.click("Rewet")
  wait(2s)
  var ride = ride_after(:evening, 2)
  :cell(cell) = ride.children[0].space else panic("the first child lands in a cell")
  point = ride.foam.shape.film(ride.foam.walls_of(cell)[3]).point_at(0.5)
  click_at(tab, point)
  tab.hover("Rewet")
  wait(10s)
  for tick in 0..600 {
    ride.tick(sponge: if tick < 20 { point } else { none })
  }

  film = ride.foam.shape.films[ride.foam.shape.nearest_wall(point)]
  expect film.distance_to(point) < 10.0 and 0.25 < film.wetness < 0.5
  expect is_painted(color_of(tab, film.link_middle(1)), shapes.gold)
}

test "a press beyond the pool or far from a wall takes no soap, and says why for a moment" {
  set_time_limit(120s)
  (seconds, point) = each((2, Vector { y: -363.0 }), (0, Vector { x: 380.0, y: -380.0 }))
  tab = start_ride(:morning)
  wait(1s * seconds)
  click_at(tab, point)
  expect tab.texts(role(:status)) == ["Bubbles only form in the pool."] and soap_percent(tab) == 100

  // The next refusal takes its place, and goes after a moment.
  tab.click("Pop")
  click_at(tab, open_water)
  expect tab.texts(role(:status)) == ["Aim at a wall to pop it."]
  wait(3s)
  expect not tab.has_text(css("body"), "Aim at a wall")
}

test "the eighth bubble in a row is refused for want of soap" {
  set_time_limit(120s)
  tab = start_ride(:morning)
  for step in 0..8 { click_at(tab, Vector.polar(F64(step) * 0.7, 300.0)) }
  expect tab.texts(role(:status)) == ["Not enough soap. The bucket refills by itself."]
  expect soap_percent(tab) == 6
}

test "on the welcome, the hand holds the pin, and the tools' keys do nothing" {
  set_time_limit(120s)
  tab = open_fair()
  click_at(tab, Vector { x: -395.0, y: -395.0 })
  expect tab.texts(role(:status)) == ["Aim at a wall to pop it."]
  wait(3s)
  expect not tab.has_text(css("body"), "Aim at a wall")
  tab.press("2")
  tab.click("Morning paddle")
  expect tab.attribute(css(".tools [aria-pressed=true]"), "aria-label") == "Blow"
}

test "the tool that was chosen is kept for the next ride, whose tally starts afresh" {
  set_time_limit(120s)
  tab = start_ride(:morning)
  tab.press("3")
  tab.press("p")
  tab.click("Leave this ride")
  tab.click("Afternoon rush")
  expect tab.attribute(css(".tools [aria-pressed=true]"), "aria-label") == "Rewet"
  expect tab.texts(css(".tally dd")) == ["12", "0", "0", "0"]
}
