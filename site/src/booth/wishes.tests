import test_tabs { becomes_true, css, open_tab, wait }
import ../playing { open_fair, start_ride, unite_friends }

with test_tabs

test "the booth gives each wish and its whole seconds, and the tally and the results count ribbons" {
  set_time_limit(180s)
  tab = start_ride(:morning)
  _ = unite_friends(tab)
  wait(7.75s)
  expect tab.texts(css(".counting .words")) == ["With Lulu", "With Femi"]
  expect tab.texts(css(".reached")) == ["7 of 8 s", "7 of 8 s"]
  expect tab.texts(css(".tally .ribbons")) == ["0"]
  wait(500ms)
  expect tab.texts(css(".reached")) == ["Ribbon · 8 of 8 s", "Ribbon · 8 of 8 s"]
  expect tab.texts(css(".tally .ribbons")) == ["2"]
  wait(60s)
  expect tab.texts(css(".words"))
    == ["With Lulu", "With Femi", "Six sides", "Tucked in", "With Vik", "With Otto"]

  // The friends go home early, and keep their ribbons.
  expect tab.texts(css(".verdicts li > span"))[..2] == ["left early", "left early"]
  expect tab.texts(css(".reached"))
    == List.filled(2, Text("Ribbon · 8 of 8 s")) + List.filled(4, Text("Missed · 0 of 8 s"))
  expect tab.texts(css(".marquee .ribbons")) == ["2 of 6 ribbons"]
}

test "when a child's friend leaves without a ribbon, the booth shows the wish as missed" {
  set_time_limit(120s)
  tab = start_ride(:morning)
  wait(25.5s)
  expect tab.texts(css(".words")) == ["With Lulu", "With Femi", "Six sides", "Tucked in"]
  expect tab.texts(css(".reached")) == List.filled(4, Text("0 of 8 s"))
  wait(1s)
  expect tab.texts(css(".missed .words")) == ["With Femi"]
  expect tab.texts(css(".reached")) == ["Missed · 0 of 8 s", "0 of 8 s", "0 of 8 s"]
}

test "How to play explains each wish, and opens at its top on a small phone" {
  set_time_limit(120s)
  tab = open_fair()
  tab.resize(360, 640)
  tab.click("How to play")
  expect tab.texts(css(".wishes dt")) == ["With a friend", "Six sides", "Tucked in"]
  expect tab.count(css(".wishes dd")) == 3 and not tab.overflows_horizontally(css(".help"))
  for part in [".help h2", ".help .primary"] {
    box = tab.bounding_box(css(part))
    expect box.y >= 0.0 and box.y + box.height <= 640.0
  }
}

test "on a small phone, the tally, the wishes and the results of the longest ride fit the width" {
  set_time_limit(300s)
  tab = open_tab("/?raft=999999999999999999")
  tab.set_frame_rate(4)
  tab.resize(320, 568)
  tab.click("Lantern finale")
  wait(20s)
  expect tab.count(css(".wish")) > 0 and not tab.overflows_horizontally(css(".booth"))
  expect becomes_true(180s, () => tab.count(css(".verdicts .wish")) == 20)
  expect tab.texts(css(".eyebrow")) == ["Lantern finale · Raft 999999999999999999"]
  expect not tab.overflows_horizontally(css(".booth"))
}
