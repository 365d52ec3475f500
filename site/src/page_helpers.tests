// What the page tests share. Most open raft 1, so that they can work out the same ride.
import test_tabs { BrowserTab, TestColor, css, open_tab, wait }
import ./draw/labels { Labels, lay_out_labels }
import ./draw/shapes { gold }
import ./foam/film { Film }
import ./ride/helpers { run, run_ticks, wall_between }
import ./ride/plan { Plan }
import ./ride/ride { Ride }
import ./vector { Vector }

// Four frames a second is the least at which the ride keeps up with the clock.
pub fn open_address(address: Str) -> BrowserTab {
  tab = open_tab(address)
  tab.set_frame_rate(4)
  tab
}

pub fn open_fair(raft: Int = 1) -> BrowserTab { open_address("/?raft={raft}") }

pub fn start_ride(plan: Plan, raft: Int = 1) -> BrowserTab {
  tab = open_fair(raft)
  tab.click(plan.title)
  tab
}

// The ride that the page should be showing, if it has been left alone.
pub fn ride_after(plan: Plan, seconds: Int) -> Ride {
  var ride = Ride(plan, 1)
  run(edit ride, seconds)
  ride
}

// Runs a ride on as the page would, and returns where its labels end up. A phone's lettering is
// 1.5.
pub fn labels_after(edit ride: Ride, seconds: Int, lettering: F64 = 1.0) -> List<Labels> {
  var labels = lay_out_labels(ride, lettering, [])
  for _ in 0..seconds * 4 {
    run_ticks(edit ride, 15)
    labels = lay_out_labels(ride, lettering, labels)
  }

  labels
}

// A point on a film, away from its junctions, that no child's sign or plate is in front of.
pub fn clear_point_on(film: Film, labels: [Labels]) -> Vector? {
  patches = labels.map(its => its.sign) + labels.map(its => its.plate)
  points = List.filled_by(film.links() - 2, link => film.link_middle(link + 1))
  points.first_where(
    point => patches.all(patch => patch.nearest_to(point).distance_to(point) > 9.0)
  )
}

// Pops the wall between the first two children as the second lands, two seconds into a Morning
// paddle. Returns the ride that the page should then be showing.
pub fn unite_friends(tab: BrowserTab) -> Ride {
  tab.click("Pop")
  wait(2s)
  var ride = ride_after(:morning, 2)
  wall = wall_between(ride, 0, 1) else panic("the friends aren't neighbors")
  click_at(tab, wall)
  tab.hover("Pop")
  _ = ride.pop(wall)
  ride
}

// A point in the pool, in pixels from the canvas's corner.
pub fn pixel_of(tab: BrowserTab, point: Vector) -> Vector {
  (point + Vector { x: 400.0, y: 400.0 }) * (tab.bounding_box(css("#pool")).width / 800.0)
}

pub fn point_to(tab: BrowserTab, point: Vector) {
  pixel = pixel_of(tab, point)
  tab.point_at(css("#pool"), pixel.x, pixel.y)
}

pub fn click_at(tab: BrowserTab, point: Vector) {
  point_to(tab, point)
  tab.pointer_down()
  tab.pointer_up()
}

pub fn color_of(tab: BrowserTab, point: Vector) -> TestColor {
  pixel = pixel_of(tab, point)
  tab.color_at(css("#pool"), pixel.x, pixel.y)
}

pub fn is_cream(color: TestColor) -> Bool { color.r > 235 and color.g > 220 and color.b > 190 }

// `paint` is in hex.
pub fn is_painted(color: TestColor, paint: Str) -> Bool {
  if color.a < 255 { return false }
  [(color.r, 1), (color.g, 3), (color.b, 5)].all(((seen, at)) => {
    plain = paint[at..at + 2].parse_digits(16) else panic("the paint isn't in hex")
    plain - 2 <= seen <= plain + 2
  })
}

// How many stars of this radius are in a row round `center`. They lie half a step over when there
// are two.
pub fn stars_at(tab: BrowserTab, center: Vector, radius: F64) -> Int {
  [-1.0, -0.5, 0.0, 0.5, 1.0].count(step => {
    is_painted(color_of(tab, center + Vector { x: step * 1.9 * radius }), gold)
  })
}

pub fn mood_shown(tab: BrowserTab, name: Str) -> Text {
  tab.texts(css(".mood"))[tab.texts(css(".name")).find(name) else panic("they're in the pool")]
}

pub fn soap_percent(tab: BrowserTab) -> Int {
  (tab.attribute(css(".soap progress"), "value") else "").to_int()
    else panic("the soap has no level")
}
