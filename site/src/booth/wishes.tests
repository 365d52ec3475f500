import test_tabs { BrowserTab, becomes_true, css, wait }
import ../page_helpers { click_at, open_fair, start_ride, unite_friends }
import ../ride/helpers { run }

with test_tabs

test "the booth gives each wish and its whole seconds, and the tally and the results count ribbons" {
  set_time_limit(180s)
  tab = start_ride(:morning)
  _ = unite_friends(tab)
  wait(7.75s)
  expect tab.texts(css(".counting .words")) == ["With Lulu", "With Femi"]
  expect tab.texts(css(".reached")) == ["7 of 8 s", "7 of 8 s"]
  expect tab.texts(css(".tally .ribbons")) == ["0"]
  wait(500ms)
  expect tab.texts(css(".reached")) == ["Ribbon · 8 of 8 s", "Ribbon · 8 of 8 s"]
  expect tab.texts(css(".tally .ribbons")) == ["2"]
  wait(60s)
  expect tab.texts(css(".words"))
    == ["With Lulu", "With Femi", "Six sides", "Tucked in", "With Vik", "With Otto"]

  // The friends go home early, and keep their ribbons.
  expect tab.texts(css(".verdicts li > span"))[..2] == ["left early", "left early"]
  expect tab.texts(css(".reached"))
    == List.filled(2, Text("Ribbon · 8 of 8 s")) + List.filled(4, Text("Missed · 0 of 8 s"))
  expect tab.texts(css(".marquee .ribbons")) == ["2 of 6 ribbons"]
}

test "when a child's friend leaves without a ribbon, the booth shows the wish as missed" {
  set_time_limit(120s)
  tab = start_ride(:morning)
  wait(25.5s)
  expect tab.texts(css(".words")) == ["With Lulu", "With Femi", "Six sides", "Tucked in"]
  expect tab.texts(css(".reached")) == List.filled(4, Text("0 of 8 s"))
  wait(1s)
  expect tab.texts(css(".missed .words")) == ["With Femi"]
  expect tab.texts(css(".reached")) == ["Missed · 0 of 8 s", "0 of 8 s", "0 of 8 s"]
}

test "a child who finishes with six seconds is close enough, in the tally, the results and the records" {
  set_time_limit(180s)
  tab = start_ride(:morning, raft: 11)
  wait(35s)
  expect tab.texts(css(".name"))[0] == "Cleo" and tab.texts(css(".words"))[0] == "Six sides"
  expect tab.texts(css(".reached"))[0] == "6 of 8 s" and tab.texts(css(".tally .ribbons")) == ["0"]
  wait(2s)
  expect not tab.texts(css(".name")).has("Cleo") and tab.texts(css(".tally .ribbons")) == ["1"]
  expect becomes_true(60s, () => {
    expect tab.texts(css(".ribbons")) is ["1"] | ["1 of 6 ribbons"]
    tab.is_visible("Same raft again")
  })

  expect tab.texts(css("h1")) == ["11 of 18 stars"]
  expect tab.texts(css(".marquee .ribbons")) == ["1 of 6 ribbons"]
  expect tab.texts(css(".verdicts strong"))[2] == "Cleo"
  expect tab.texts(css(".verdicts li > span"))[2] == "★★★"
  expect tab.texts(css(".reached"))[2] == "Close enough · 6 of 8 s"
  expect tab.is_visible("Your best on this ride: 11 stars and 1 ribbon")
  tab.reload()
  expect tab.texts(css(".best")) == ["★ 11/18"] and tab.texts(css(".best-ribbons")) == ["1/6"]
}

// What the results say of one child: their stars, the reason for those, their wish and how it went.
fn verdict_on(tab: BrowserTab, name: Str) -> List<Text> {
  place = tab.texts(css(".verdicts strong")).find(name) else panic("they're on this raft")
  [".verdicts li > span", ".reason", ".words", ".reached"].map(part => tab.texts(css(part))[place])
}

test "the results tell a child who was close enough from one who fell short or went home early" {
  set_time_limit(300s)
  (title, raft, name, line, stars, ribbons) = each(
    ("Afternoon rush", 3, "Nia", "Close enough · 7 of 8 s", "6 of 36 stars", "2 of 12 ribbons"),
    ("Afternoon rush", 6, "Dev", "Missed · 5 of 8 s", "10 of 36 stars", "4 of 12 ribbons"),
    ("Lantern finale", 3, "Bo", "Missed · 7 of 8 s", "3 of 60 stars", "4 of 20 ribbons"),
  )
  tab = open_fair(raft)
  tab.click(title)
  expect becomes_true(180s, () => tab.is_visible("Same raft again"))
  expect verdict_on(tab, name)[3] == line
  expect tab.texts(css("h1")) == [stars] and tab.texts(css(".marquee .ribbons")) == [ribbons]
}

test "a friend who left early shares the ribbon of one who was close enough" {
  set_time_limit(180s)
  tab = start_ride(:morning, raft: 42)
  expect becomes_true(120s, () => tab.is_visible("Same raft again"))
  expect tab.texts(css(".marquee h1, .marquee .ribbons")) == ["9 of 18 stars", "4 of 6 ribbons"]
  expect verdict_on(tab, "Rui") is ["left early", _, _, "Close enough · 6 of 8 s"]
}

test "when a friend finishes close enough, the one who's still in the pool wins with them" {
  set_time_limit(180s)
  tab = start_ride(:morning)
  var ride = unite_friends(tab)
  tab.click("Blow")
  wait(7s)
  run(edit ride, 7)

  // A bubble parts them. The second finishes after 27 seconds, while the first is in the water.
  click_at(tab, ride.children[1].at)
  wait(17.5s)
  expect tab.texts(css(".reached"))[..2] == ["7 of 8 s", "7 of 8 s"]
  expect tab.texts(css(".tally .ribbons")) == ["0"]
  wait(1s)
  expect tab.texts(css(".won .words")) == ["With Lulu"]
  expect tab.texts(css(".won .reached")) == ["Close enough · 7 of 8 s"]
  expect tab.texts(css(".tally .ribbons")) == ["2"]
  tab.resize(320, 568)
  expect not tab.overflows_horizontally(css(".booth"))
}

test "two friends who both finish with seven seconds are both close enough" {
  set_time_limit(180s)
  tab = start_ride(:morning, raft: 10)
  expect becomes_true(120s, () => tab.is_visible("Same raft again"))
  expect tab.texts(css(".marquee h1, .marquee .ribbons")) == ["8 of 18 stars", "2 of 6 ribbons"]
  for (name, wish) in [("Pia", "With Yara"), ("Yara", "With Pia")] {
    expect verdict_on(tab, name)
      == ["★★★", "100% cozy · No trouble", wish, "Close enough · 7 of 8 s"]
  }
}

test "a child who wins by their friend's whole turn keeps the ribbon when they leave early" {
  set_time_limit(300s)
  tab = start_ride(:evening, raft: 8)
  wait(51s)
  names = tab.texts(css(".name"))
  kofi = names.find("Kofi") else panic("Kofi has left the pool")
  expect not names.has("Pia") and tab.texts(css(".words"))[kofi] == "With Pia"
  expect tab.texts(css(".reached"))[kofi] == "Close enough · 7 of 8 s"
  expect becomes_true(120s, () => tab.is_visible("Same raft again"))
  expect verdict_on(tab, "Kofi") is ["left early", _, "With Pia", "Close enough · 7 of 8 s"]
  expect verdict_on(tab, "Pia")[0].starts_with("★")
  expect tab.texts(css(".marquee h1, .marquee .ribbons")) == ["10 of 60 stars", "7 of 20 ribbons"]

  // This is the last ride, so there's no next one.
  expect tab.texts(css(".choices button"))
    == ["Ride again", "Same raft again", "All rides", "Save the portrait"]
}

test "two friends who both leave early with seven seconds are both shown as missed" {
  set_time_limit(300s)
  tab = start_ride(:afternoon, raft: 19)
  expect becomes_true(180s, () => tab.is_visible("Same raft again"))
  expect verdict_on(tab, "Dev") is ["left early", _, "With Quin", "Missed · 7 of 8 s"]
  expect verdict_on(tab, "Quin") is ["left early", _, "With Dev", "Missed · 7 of 8 s"]
  expect tab.texts(css(".marquee h1, .marquee .ribbons")) == ["6 of 36 stars", "0 of 12 ribbons"]
  expect tab.is_visible("Next: Lantern finale")
}
