// How large the lettering is in windows of different shapes.
import random
import test_tabs { BrowserTab, css, wait }
import ./page_helpers { color_of, is_cream, labels_after, open_fair, ride_after, start_ride }

with test_tabs

// How far along a level line the first and last cream or white points are from each other.
fn pale_width(tab: BrowserTab, middle: Vector, reach: Int) -> F64 {
  ends = [-1.0, 1.0].map(side => {
    List
        .filled_by(reach, step => F64(reach - step))
        .first_where(x => is_cream(color_of(tab, middle + Vector { x: side * x })))
      else 0.0
  })

  ends[0] + ends[1]
}

test "in a squarish window, a name and a tag are as large as on a phone whose pool is as wide" {
  set_time_limit(300s)
  (first, then, pool, lettering) = each(
    ((700, 690), (700, 690), 364.0, 1.5),
    ((364, 800), (364, 800), 364.0, 1.5),
    ((1280, 800), (700, 690), 364.0, 1.5),
    ((1280, 800), (1280, 800), 800.0, 1.0),
    ((390, 800), (390, 800), 390.0, 1.5),
  )
  tab = open_fair()
  tab.resize(first.0, first.1)
  tab.click("Lantern finale")
  wait(10s)
  tab.resize(then.0, then.1)
  wait(10s)
  expect tab.bounding_box(css("#pool")).width == pool
  var ride = Ride(:evening, 1)
  wren = labels_after(edit ride, 20, lettering: lettering)[3]
  tag = wren.tag else panic("Wren is outside")
  expect wren.name == "Wren" and pale_width(tab, tag.center, 66).is_near(84.0 * lettering, 4.0)

  // A name's width depends a little on the browser's font.
  expect 25.0 <= pale_width(tab, wren.plate.center, 28) / lettering <= 34.0
}

// Resizes the window, and gives the pool's width in pixels and that of a child's tag in its units.
fn widths_in(tab: BrowserTab, width: Int, height: Int, child: Vector) -> (Int, F64) {
  tab.resize(width, height)
  wait(250ms)
  pool = tab.bounding_box(css("#pool")).width.round().to_int_clamped()
  (pool, pale_width(tab, child + Vector { y: -38.0 }, 66))
}

test "whatever the window's shape, a tag is as large as in a tall one whose pool is as wide" {
  set_time_limit(300s)
  tab = start_ride(:morning)

  // The fourth child is alone in the water, so their tag is straight above them at any size.
  wait(21s)
  tab.press("p")
  child = ride_after(:morning, 21).children[3].at
  var rng = random.new(1)
  drawn = List.filled_by(10, _ => (600 + rng.below(600), 320 + rng.below(700)))
  for (width, height) in drawn + [(844, 390), (768, 1024), (690, 700), (700, 700), (360, 640)] {
    (pool, tag) = widths_in(tab, width, height, child)
    (tall_pool, tall_tag) = widths_in(tab, pool, 2 * pool, child)
    expect pool == tall_pool and tag.is_near(tall_tag, 4.0)

    // A tag is never less than 84 wide, and it grows by half as the pool shrinks to a phone's.
    expect tag >= if pool <= 420 { 122.0 } else { 80.0 }
  }
}
