import test_tabs { BrowserTab, wait }
import ../page_helpers { color_of, is_painted, labels_after, start_ride, unite_friends }
import ../ride/helpers { run_ticks }
import ../ride/wish { wish_at }
import ./layout { Patch }
import ./shapes { ribbon_blue }
import ../ride/ride { Ride }

with test_tabs

const pink = "#ff8fc7"
const mint = "#7ee8c7"

// Whether a sign has this paint at a point, which is measured in its own radius.
fn shows(tab: BrowserTab, sign: Patch, paint: Str, point: Vector = Vector {}) -> Bool {
  is_painted(color_of(tab, sign.center + point * sign.half.x), paint)
}

// How many of the eight seconds round a sign's rim are filled.
fn seconds_on(tab: BrowserTab, sign: Patch) -> Int {
  points =
    List.filled_by(8, second => Vector.polar((F64(second) + 0.5) * tau / 8.0 - pi / 2.0, 0.84))
  points.count(point => color_of(tab, sign.center + point * sign.half.x).g > 170)
}

test "two friends have the same color, and no other pair has it" {
  colors = List.filled_by(20, place => "{wish_color(wish_at(place))}")
  for place in 0..20 by 4 {
    expect colors[place + 1] == colors[place] and colors.count(color => color == colors[place]) == 2
  }
}

test "each sign has the emblem of its wish, and stays dark and empty until that counts" {
  set_time_limit(120s)
  tab = start_ride(:morning)
  wait(21s)
  var ride = Ride(:morning, 1)
  [femi, lulu, juno, wren] =
    labels_after(edit ride, 21).map(labels => labels.sign) else panic("four are in the pool")

  // A hexagon is solid, and a moon has a bite out of its top right.
  (low_left, high_right) = (Vector { x: -0.2, y: 0.2 }, Vector { x: 0.18, y: -0.18 })
  expect shows(tab, femi, pink) and shows(tab, lulu, pink)
  expect shows(tab, juno, mint, point: low_left) and shows(tab, juno, mint, point: high_right)
  expect shows(tab, wren, mint, point: low_left) and shows(tab, wren, night, point: high_right)
  expect [femi, lulu, juno, wren].all(sign => seconds_on(tab, sign) == 0)
}

test "a sign is lit while it's counting, fills with the seconds, and turns into a ribbon" {
  set_time_limit(120s)
  tab = start_ride(:morning)
  var ride = unite_friends(tab)
  seconds = each(3, 6, 9)
  wait(1s * seconds)
  for labels in labels_after(edit ride, seconds)[..2] {
    is_lit = shows(tab, labels.sign, night)
    is_ribbon = shows(tab, labels.sign, ribbon_blue, point: Vector { x: 0.45, y: 0.8 })
    expect is_lit == (seconds < 8) and is_ribbon == (seconds > 8)
    if seconds < 8 { expect seconds_on(tab, labels.sign) == seconds }
  }

  expect is_painted(color_of(tab, ride.children[0].at.mix(ride.children[1].at, 0.5)), pink)
}

test "a sign turns gray and is struck through when the friend has left" {
  set_time_limit(120s)
  tab = start_ride(:morning)
  wait(26.5s)
  var ride = Ride(:morning, 1)
  run_ticks(edit ride, 30)
  lulu = labels_after(edit ride, 26)[0]
  expect lulu.name == "Lulu" and shows(tab, lulu.sign, "#ffffff")
  expect shows(tab, lulu.sign, missed_color, point: Vector { x: -0.25, y: -0.2 })
}
