import math { pi, tau }
import random
import test_tabs { BrowserTab, TestColor, css, wait }
import ./draw/layout { Patch }
import ./page_helpers {
  clear_point_on, color_of, is_cream, labels_after, open_fair, ride_after, start_ride,
}
import ./ride/helpers { run_ticks }

with test_tabs

fn is_red(color: TestColor) -> Bool { color.r > 220 and color.g < 130 and color.b < 150 }

// The color of a child's ring, this share of the way round from the top.
fn ring_color(tab: BrowserTab, center: Vector, share: F64) -> TestColor {
  color_of(tab, center + Vector.polar(share * tau - pi / 2.0, 24.0))
}

test "a child's ring shows how much of their turn has gone by, and is red if they're unhappy" {
  set_time_limit(120s)
  tab = start_ride(:evening)
  wait(12s)
  children = ride_after(:evening, 12).children

  // The first child has had 11 of their 35 seconds, and the fourth has had none.
  expect is_cream(ring_color(tab, children[0].at, 0.28))
  expect not is_cream(ring_color(tab, children[0].at, 0.36))
  expect not is_red(ring_color(tab, children[0].at, 0.8))
  expect is_red(ring_color(tab, children[3].at, 0.1))
}

test "each wall is drawn where it is, in the color of its wetness" {
  set_time_limit(120s)
  tab = start_ride(:evening)
  wait(11s)
  var ride = Ride(:evening, 1)
  labels = labels_after(edit ride, 11)
  var seen = Set<Text>()
  for _, film in ride.foam.shape.films {
    middle = film.point_at(0.5)
    is_covered = ride.children.any(child => child.at.distance_to(middle) < 42.0)
    if film.length() < 40.0 or is_covered { continue }

    // An arrowhead may be passing through the very middle.
    point = clear_point_on(film, labels) else continue
    color = color_of(tab, point)
    kind = if color.b > 170 { "pale" } else if color.g > 150 { "gold" } else { "red" }
    expect kind
      == if film.wetness < 0.25 { "red" } else if film.wetness < 0.5 { "gold" } else { "pale" }
    seen.add(kind)
  }

  expect seen.size == 3
}

test "an empty cell shows its count of sides, in pink if it's shrinking and green if it's growing" {
  set_time_limit(120s)
  tab = start_ride(:morning)
  wait(750ms)
  var ride = Ride(:morning, 1)
  run_ticks(edit ride, 45)
  for sides in [5, 7] {
    cell = ride.foam.cells.values().first_where(cell => cell.sides == sides)
      else panic("the raft has cells of both kinds")
    ink = List
        .filled_by(20, x => color_of(tab, cell.center + Vector { x: F64(x - 10) }))
        .max_by(color => color.a)
      else panic("there are twenty")
    expect ink.a > 150 and (ink.r > ink.g) == (sides == 5)
  }
}

// Whether there's ink in the middle of a cell, apart from that of the labels.
fn shows_count(tab: BrowserTab, center: Vector, labels: [Patch]) -> Bool {
  points = List
    .filled_by(35, step => center + Vector { x: F64(step % 7 - 4), y: F64(step / 7 - 2) } * 3.0)
    .filter(point => labels.all(label => label.nearest_to(point).distance_to(point) > 2.0))
  expect points.size >= 10
  points.any(point => color_of(tab, point).a > 150)
}

test "on a phone, an empty cell's count is left out just while a name, a sign or a tag covers it" {
  set_time_limit(120s)
  tab = open_fair()
  tab.resize(420, 800)
  tab.click("Lantern finale")
  var ride = Ride(:evening, 1)
  wait(24s)
  labels = labels_after(edit ride, 24, lettering: 1.5)
  covered = covered_by(labels)

  // A plate, a sign and a tag each cover the edge of one of these counts.
  centers = [21, 113, 20].map(id => ride.foam.cells[id].center)
  expect centers.map(center => shows_count(tab, center, covered)) == [false, false, false]

  // This one is near the name of a child who's outside, whose plate has no count of sides.
  expect shows_count(tab, ride.foam.cells[127].center, covered)

  // The sign has moved off, and the count is where a cozy child's tag would be.
  wait(3s)
  expect shows_count(tab, ride_after(:evening, 27).foam.cells[113].center, [])
}

// How far along a level line the first and last cream or white points are from each other.
fn pale_width(tab: BrowserTab, middle: Vector, reach: Int) -> F64 {
  ends = [-1.0, 1.0].map(side => {
    List
        .filled_by(reach, step => F64(reach - step))
        .first_where(x => is_cream(color_of(tab, middle + Vector { x: side * x })))
      else 0.0
  })

  ends[0] + ends[1]
}

test "in a squarish window, a name and a tag are as large as on a phone whose pool is as wide" {
  set_time_limit(300s)
  (first, then, pool, lettering) = each(
    ((700, 690), (700, 690), 364.0, 1.5),
    ((364, 800), (364, 800), 364.0, 1.5),
    ((1280, 800), (700, 690), 364.0, 1.5),
    ((1280, 800), (1280, 800), 800.0, 1.0),
    ((390, 800), (390, 800), 390.0, 1.5),
  )
  tab = open_fair()
  tab.resize(first.0, first.1)
  tab.click("Lantern finale")
  wait(10s)
  tab.resize(then.0, then.1)
  wait(10s)
  expect tab.bounding_box(css("#pool")).width == pool
  var ride = Ride(:evening, 1)
  wren = labels_after(edit ride, 20, lettering: lettering)[3]
  tag = wren.tag else panic("Wren is outside")
  expect wren.name == "Wren" and pale_width(tab, tag.center, 66).is_near(84.0 * lettering, 4.0)

  // A name's width depends a little on the browser's font.
  expect 25.0 <= pale_width(tab, wren.plate.center, 28) / lettering <= 34.0
}

// Resizes the window, and gives the pool's width in pixels and that of a child's tag in its units.
fn widths_in(tab: BrowserTab, width: Int, height: Int, child: Vector) -> (Int, F64) {
  tab.resize(width, height)
  wait(250ms)
  pool = tab.bounding_box(css("#pool")).width.round().to_int_clamped()
  (pool, pale_width(tab, child + Vector { y: -38.0 }, 66))
}

test "whatever the window's shape, a tag is as large as in a tall one whose pool is as wide" {
  set_time_limit(300s)
  tab = start_ride(:morning)

  // The fourth child is alone in the water, so their tag is straight above them at any size.
  wait(21s)
  tab.press("p")
  child = ride_after(:morning, 21).children[3].at
  var rng = random.new(1)
  drawn = List.filled_by(10, _ => (600 + rng.below(600), 320 + rng.below(700)))
  for (width, height) in drawn + [(844, 390), (768, 1024), (690, 700), (700, 700), (360, 640)] {
    (pool, tag) = widths_in(tab, width, height, child)
    (tall_pool, tall_tag) = widths_in(tab, pool, 2 * pool, child)
    expect pool == tall_pool and tag.is_near(tall_tag, 4.0)

    // A tag is never less than 84 wide, and it grows by half as the pool shrinks to a phone's.
    expect tag >= if pool <= 420 { 122.0 } else { 80.0 }
  }
}

test "a window that leaves no room for the pool doesn't stop the ride" {
  set_time_limit(120s)
  tab = start_ride(:morning)
  tab.resize(330, 300)
  wait(3.5s)
  expect tab.texts(css(".seconds")) == ["23 s", "24 s"]
}

test "resizing the window and muting change nothing in how a ride goes" {
  set_time_limit(180s)
  tab = start_ride(:morning)
  for (width, height) in [(700, 690), (364, 800), (1280, 800)] {
    wait(10s)
    tab.resize(width, height)
    tab.press("m")
  }

  wait(35s)
  turns = ride_after(:morning, 65).children.map(child => child.turn)
  expect tab.texts(css("h1")) == ["7 of 18 stars"]
  for place, reason in tab.texts(css(".reason")) {
    expect reason.starts_with("{turns[place].cozy_percent()}% cozy")
  }
}

test "a fast screen doesn't hurry the ride" {
  set_time_limit(180s)
  tab = open_fair()
  tab.set_frame_rate(144)
  tab.click("Morning paddle")

  // The first child lands after one second.
  wait(900ms)
  expect tab.count(css(".name")) == 0
  wait(200ms)
  expect tab.count(css(".name")) == 1
}

test "the ride waits while its tab is hidden" {
  set_time_limit(120s)
  tab = start_ride(:morning)
  wait(3.25s)
  tab.hide()
  wait(20s)
  tab.show()
  wait(250ms)
  expect tab.texts(css(".seconds")) == ["23 s", "24 s"]
}

test "clicking and typing at random never breaks the page" {
  set_time_limit(180s)
  tab = start_ride(:evening)
  wait(3s)
  tab.run_random_steps(40)
}
