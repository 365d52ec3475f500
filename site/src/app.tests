// The page as a whole. Each part's own tests are beside its code.
import test_tabs { becomes_true, css, wait }
import ./page_helpers { color_of, open_fair, ride_after, start_ride }
import ./vector { Vector }

with test_tabs

const corner = Vector { x: -360.0, y: -360.0 }

test "the welcome offers three rides, beside a raft in the pool" {
  set_time_limit(120s)
  tab = open_fair()
  expect tab.texts(css(".ticket small"))
    == ["6 children, 25 s each", "12 children, 30 s each", "20 children, 35 s each"]
  wait(500ms)
  side = tab.bounding_box(css("#pool")).width
  expect tab.color_at(css("#pool"), side / 2.0, side / 2.0).a > 0
  expect tab.color_at(css("#pool"), 5.0, 5.0).a == 0
}

test "a ride ends with a portrait and each child's stars, and the next one starts afresh" {
  set_time_limit(180s)
  tab = start_ride(:morning)
  wait(75s)
  ride = ride_after(:morning, 75)
  expect ride.children.map(child => Int(child.turn.stars())) == [1, 1, 2, 0, 3, 0]
  expect tab.texts(css("h1")) == ["7 of 18 stars"]
  expect tab.texts(css(".verdicts strong")) == ride.children.map(child => child.name)
  verdicts = ["left early", "★", "★★", "★★★"]
  expect tab.texts(css(".verdicts li > span"))
    == ride.children.map(child => Text(verdicts[child.turn.stars()]))
  expect tab.texts(css(".reason")) == [
    "55% cozy · Longest trouble: Too tight",
    "69% cozy · Longest trouble: Too big",
    "73% cozy · Longest trouble: Too big",
    "0% cozy · Longest trouble: Outside",
    "94% cozy · Longest trouble: Too tight",
    "36% cozy · Longest trouble: Outside",
  ]

  // The portrait covers the corners of the canvas, which the pool leaves bare.
  expect tab.is_visible("The group portrait") and color_of(tab, corner).a == 255
  tab.click("Save the portrait")
  expect becomes_true(10s, () => tab.downloads().size == 1)
  picture = tab.downloads()[0]
  expect picture.name == "children-in-the-foam.png" and picture.body.be32(16) == 1600
  tab.click("Next: Afternoon rush")
  expect tab.texts(css(".tally dd")) == ["12", "0", "0", "0"]
  wait(250ms)
  expect color_of(tab, corner).a == 0
  tab.reload()
  expect tab.texts(css(".best")) == ["★ 7/18"]
}

test "on a small phone, the pool, the tools and the soap are all in view" {
  set_time_limit(120s)
  tab = open_fair()
  tab.resize(360, 640)
  tab.click("Lantern finale")
  wait(250ms)
  expect not tab.overflows_horizontally(css("html"))
  for part in ["#pool", ".tools", ".soap"] {
    box = tab.bounding_box(css(part))
    expect box.y >= 0.0 and box.y + box.height <= 640.0 and box.x + box.width <= 360.0
  }
}

test "on a small phone, the tally, the wishes and the results of the longest ride fit the width" {
  set_time_limit(300s)
  tab = open_fair(raft: 999999999999999999)
  tab.resize(320, 568)
  tab.click("Lantern finale")
  wait(20s)
  expect tab.count(css(".wish")) > 0 and not tab.overflows_horizontally(css(".booth"))
  expect becomes_true(180s, () => tab.count(css(".verdicts .wish")) == 20)
  expect tab.texts(css(".eyebrow")) == ["Lantern finale · Raft 999999999999999999"]
  expect not tab.overflows_horizontally(css(".booth"))
}

test "clicking and typing at random never breaks the page" {
  set_time_limit(180s)
  tab = start_ride(:evening)
  wait(3s)
  tab.run_random_steps(40)
}
