import test_tabs { BrowserTab, TestColor, becomes_true, css, wait }
import ./page_helpers { color_of, open_address, open_fair, ride_after, start_ride, unite_friends }
import ./vector { Vector }

with test_tabs

const corner = Vector { x: -360.0, y: -360.0 }

test "the welcome offers three rides, beside a raft in the pool" {
  set_time_limit(120s)
  tab = open_fair()
  expect tab.texts(css(".ticket small"))
    == ["6 children, 25 s each", "12 children, 30 s each", "20 children, 35 s each"]
  wait(500ms)
  side = tab.bounding_box(css("#pool")).width
  expect tab.color_at(css("#pool"), side / 2.0, side / 2.0).a > 0
  expect tab.color_at(css("#pool"), 5.0, 5.0).a == 0
}

test "the booth counts the children, and only counts down for those who are enclosed" {
  set_time_limit(120s)
  tab = start_ride(:evening)
  expect tab.is_visible("Nobody is in the pool just now.")
  expect tab.texts(css(".tally dd")) == ["20", "0", "0", "0"]

  // The children land after 1, 2, 6 and 10 seconds, and the fourth lands in the water.
  wait(13.5s)
  expect tab.texts(css(".tally dd")) == ["16", "0", "0", "0"]
  expect tab.texts(css(".name")) == Ride(:evening, 1).children[..4].map(child => child.name)
  expect tab.texts(css(".seconds")) == ["23 s", "24 s", "28 s", "35 s"]
  expect tab.texts(css(".mood"))[3] == "Outside"

  // Three and a half seconds outside cost 28% of a child's comfort.
  comfort = tab.attribute(css(".roster li:nth-child(4) progress"), "value")
  expect comfort == "72"
}

// On raft 1, these turns end after 26, 27, 36, 32.5, 54 and 58.9 seconds.
const morning_stars = [1, 1, 2, 0, 3, 0]

test "the booth counts those who have finished and their stars, and takes them off its list" {
  set_time_limit(180s)
  names = Ride(:morning, 1).children.map(child => child.name)
  tab = start_ride(:morning)

  // A child who left early has finished too.
  wait(34s)
  expect tab.texts(css(".tally dt")) == ["Waiting", "Finished", "Stars", "Ribbons"]
  expect tab.texts(css(".tally dd")) == ["1", "3", "2", "0"]
  expect tab.texts(css(".name")) == [names[2], names[4]]
  wait(21s)
  expect tab.texts(css(".tally dd")) == ["0", "5", "7", "0"]
  expect tab.texts(css(".name")) == [names[5]]
}

test "a ride ends with a portrait and each child's stars, and the next one starts afresh" {
  set_time_limit(180s)
  tab = start_ride(:morning)
  wait(75s)
  ride = ride_after(:morning, 75)
  expect ride.children.map(child => Int(child.turn.stars())) == morning_stars
  expect tab.texts(css("h1")) == ["7 of 18 stars"]
  expect tab.texts(css(".verdicts strong")) == ride.children.map(child => child.name)
  verdicts = ["left early", "★", "★★", "★★★"]
  expect tab.texts(css(".verdicts li > span"))
    == ride.children.map(child => Text(verdicts[child.turn.stars()]))
  expect tab.texts(css(".reason")) == [
    "55% cozy · Longest trouble: Too tight",
    "69% cozy · Longest trouble: Too big",
    "73% cozy · Longest trouble: Too big",
    "0% cozy · Longest trouble: Outside",
    "94% cozy · Longest trouble: Too tight",
    "36% cozy · Longest trouble: Outside",
  ]

  // The portrait covers the corners of the canvas, which the pool leaves bare.
  expect tab.is_visible("The group portrait") and color_of(tab, corner).a == 255
  tab.click("Save the portrait")
  expect becomes_true(10s, () => tab.downloads().size == 1)
  picture = tab.downloads()[0]
  expect picture.name == "children-in-the-foam.png" and picture.body.be32(16) == 1600
  tab.click("Next: Afternoon rush")
  expect tab.texts(css(".tally dd")) == ["12", "0", "0", "0"]
  wait(250ms)
  expect color_of(tab, corner).a == 0
  tab.reload()
  expect tab.texts(css(".best")) == ["★ 7/18"]
}

test "a worse ride doesn't replace a better one's record" {
  set_time_limit(180s)
  tab = open_fair()
  tab.store(:local, "records", `{"stars": {"morning": 17, "evening": 41}}`)
  expect tab.texts(css(".best")) == ["★ 17/18", "★ 41/60"]
  tab.click("Morning paddle")
  wait(70s)
  expect tab.is_visible("Your best on this ride: 17 stars and 0 ribbons")
  tab.click("All rides")
  expect tab.texts(css(".best")) == ["★ 17/18", "★ 41/60"]
}

test "a better ride replaces the record for that ride alone" {
  set_time_limit(180s)
  tab = open_fair()
  tab.store(:local, "records", `{"stars": {"morning": 6, "evening": 2}, "ribbons": {"morning": 4}}`)
  tab.click("Morning paddle")
  wait(65s)
  expect tab.is_visible("Your best on this ride: 7 stars and 4 ribbons")
  tab.click("Ride again")
  expect tab.texts(css("h1")) == ["Morning paddle"]
  tab.reload()
  expect tab.texts(css(".best")) == ["★ 7/18", "★ 2/60"]
  expect tab.texts(css(".best-ribbons")) == ["4/6"]
}

test "a record from before wishes shows no ribbons until that ride is next finished" {
  set_time_limit(180s)
  tab = open_fair()
  tab.store(:local, "records", `{"stars": {"morning": 9, "evening": 41}}`)
  tab.reload()
  expect tab.texts(css(".best")) == ["★ 9/18", "★ 41/60"] and tab.count(css(".best-ribbons")) == 0
  tab.click("Morning paddle")
  _ = unite_friends(tab)
  wait(68s)
  expect tab.is_visible("Your best on this ride: 9 stars and 2 ribbons")
  tab.reload()
  expect tab.texts(css(".best")) == ["★ 9/18", "★ 41/60"]
  expect tab.texts(css(".best-ribbons")) == ["2/6"]
}

// The pool's colors along its middle, and the booth's list.
fn glimpse(tab: BrowserTab) -> (List<TestColor>, List<Text>) {
  colors = List.filled_by(12, step => color_of(tab, Vector { x: F64(step) * 40.0 - 220.0 }))
  (colors, tab.texts(css(".roster li")))
}

test "the results name the raft, and it can be ridden again though the address names none" {
  set_time_limit(240s)
  tab = open_address("/")
  tab.set_reduced_motion(true)
  tab.click("Morning paddle")
  wait(3s)
  first = glimpse(tab)
  expect becomes_true(120s, () => tab.is_visible("Same raft again"))
  raft = (tab.texts(css(".eyebrow"))[0].strip_prefix("Morning paddle · Raft ") else "").to_int()
    else panic("the results don't name the raft")
  expect tab.texts(css(".verdicts strong"))
    == Ride(:morning, raft).children.map(child => child.name)
  tab.click("Same raft again")
  wait(3s)
  expect glimpse(tab) == first and tab.address() == "/"

  // Ride again still takes a new raft.
  expect becomes_true(120s, () => tab.is_visible("Ride again"))
  tab.click("Ride again")
  wait(3s)
  expect glimpse(tab) != first
}

test "if the address's raft isn't a number, the game chooses one, which can be ridden again" {
  set_time_limit(240s)
  tab = open_address("/?raft=soap")
  tab.click("Morning paddle")
  expect becomes_true(120s, () => tab.is_visible("Same raft again"))
  first = tab.texts(css(".eyebrow, .verdicts li"))
  raft = (first[0].strip_prefix("Morning paddle · Raft ") else "").to_int()
    else panic("the results don't name the raft")
  expect tab.texts(css(".verdicts strong"))
    == Ride(:morning, raft).children.map(child => child.name)
  tab.click("Same raft again")
  expect tab.texts(css(".tally dd")) == ["6", "0", "0", "0"]
  expect becomes_true(120s, () => tab.is_visible("Same raft again"))
  expect tab.texts(css(".eyebrow, .verdicts li")) == first
}

test "a record is kept if the player leaves while the last child is floating away" {
  set_time_limit(180s)
  tab = start_ride(:morning)
  wait(59.5s)
  expect tab.texts(css(".tally dd")) == ["0", "6", "7", "0"]
  tab.click("Pause")
  tab.click("Leave this ride")
  expect tab.texts(css(".best")) == ["★ 7/18"]
  tab.reload()
  expect tab.texts(css(".best")) == ["★ 7/18"] and tab.texts(css(".best-ribbons")) == ["0/6"]
}

test "records that can't be read are ignored" {
  set_time_limit(120s)
  tab = open_fair()
  tab.store(:local, "records", "[oops")
  tab.reload()
  expect tab.count(css(".ticket")) == 3 and tab.count(css(".best")) == 0
}

test "on a small phone, the pool, the tools and the soap are all in view" {
  set_time_limit(120s)
  tab = open_fair()
  tab.resize(360, 640)
  tab.click("Lantern finale")
  wait(250ms)
  expect not tab.overflows_horizontally(css("html"))
  for part in ["#pool", ".tools", ".soap"] {
    box = tab.bounding_box(css(part))
    expect box.y >= 0.0 and box.y + box.height <= 640.0 and box.x + box.width <= 360.0
  }
}

test "on a small phone, the tally, the wishes and the results of the longest ride fit the width" {
  set_time_limit(300s)
  tab = open_fair(raft: 999999999999999999)
  tab.resize(320, 568)
  tab.click("Lantern finale")
  wait(20s)
  expect tab.count(css(".wish")) > 0 and not tab.overflows_horizontally(css(".booth"))
  expect becomes_true(180s, () => tab.count(css(".verdicts .wish")) == 20)
  expect tab.texts(css(".eyebrow")) == ["Lantern finale · Raft 999999999999999999"]
  expect not tab.overflows_horizontally(css(".booth"))
}

test "clicking and typing at random never breaks the page" {
  set_time_limit(180s)
  tab = start_ride(:evening)
  wait(3s)
  tab.run_random_steps(40)
}
