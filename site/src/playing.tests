// What the page tests share. Each opens raft 1, so that it can work out the same ride by itself.
import test_tabs { BrowserTab, TestColor, css, open_tab }
import ./ride/plan { Plan }
import ./ride/ride { Ride }
import ./ride/riding { run }
import ./vector { Vector }

// Four frames a second is the least at which the ride keeps up with the clock.
pub fn open_fair() -> BrowserTab {
  tab = open_tab("/?raft=1")
  tab.set_frame_rate(4)
  tab
}

pub fn start_ride(plan: Plan) -> BrowserTab {
  tab = open_fair()
  tab.click(plan.title)
  tab
}

// The ride that the page should be showing, if it has been left alone.
pub fn ride_after(plan: Plan, seconds: Int) -> Ride {
  var ride = Ride(plan, 1)
  run(edit ride, seconds)
  ride
}

// A place in the pool, in pixels from the canvas's corner.
pub fn pixel_of(tab: BrowserTab, place: Vector) -> Vector {
  (place + Vector { x: 400.0, y: 400.0 }) * (tab.bounding_box(css("#pool")).width / 800.0)
}

pub fn point_to(tab: BrowserTab, place: Vector) {
  pixel = pixel_of(tab, place)
  tab.point_at(css("#pool"), pixel.x, pixel.y)
}

pub fn click_at(tab: BrowserTab, place: Vector) {
  point_to(tab, place)
  tab.pointer_down()
  tab.pointer_up()
}

pub fn color_of(tab: BrowserTab, place: Vector) -> TestColor {
  pixel = pixel_of(tab, place)
  tab.color_at(css("#pool"), pixel.x, pixel.y)
}

pub fn is_cream(color: TestColor) -> Bool { color.r > 235 and color.g > 220 and color.b > 190 }

// The portrait's shimmer adds up to 62 to each of red, green and blue.
pub fn is_gold(color: TestColor) -> Bool { color.r > 245 and color.g > 200 and 90 < color.b < 170 }

// How many stars of this radius are in a row round `center`. They lie half a step over when there
// are two.
pub fn stars_at(tab: BrowserTab, center: Vector, radius: F64) -> Int {
  [-1.0, -0.5, 0.0, 0.5, 1.0].count(step => {
    is_gold(color_of(tab, center + Vector { x: step * 1.9 * radius }))
  })
}

pub fn soap_percent(tab: BrowserTab) -> Int {
  (tab.attribute(css(".soap progress"), "value") else "").to_int()
    else panic("the soap has no level")
}
