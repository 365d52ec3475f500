import test_tabs { css, wait }
import ../playing { start_ride, unite_friends }

with test_tabs

test "the booth gives each wish and its whole seconds, and the tally and the results count ribbons" {
  set_time_limit(180s)
  tab = start_ride(:morning)
  _ = unite_friends(tab)
  wait(7.75s)
  expect tab.texts(css(".counting .words")) == ["With Lulu", "With Femi"]
  expect tab.texts(css(".reached")) == ["7 of 8 s", "7 of 8 s"]
  expect tab.texts(css(".tally .ribbons")) == ["0"]
  wait(500ms)
  expect tab.texts(css(".reached")) == ["Ribbon · 8 of 8 s", "Ribbon · 8 of 8 s"]
  expect tab.texts(css(".tally .ribbons")) == ["2"]
  wait(60s)
  expect tab.texts(css(".words"))
    == ["With Lulu", "With Femi", "Six sides", "Tucked in", "With Vik", "With Otto"]

  // The friends go home early, and keep their ribbons.
  expect tab.texts(css(".verdicts li > span"))[..2] == ["left early", "left early"]
  expect tab.texts(css(".reached"))
    == List.filled(2, Text("Ribbon · 8 of 8 s")) + List.filled(4, Text("Missed · 0 of 8 s"))
  expect tab.texts(css(".marquee .ribbons")) == ["2 of 6 ribbons"]
}

test "when a child's friend leaves without a ribbon, the booth shows the wish as missed" {
  set_time_limit(120s)
  tab = start_ride(:morning)
  wait(25.5s)
  expect tab.texts(css(".words")) == ["With Lulu", "With Femi", "Six sides", "Tucked in"]
  expect tab.texts(css(".reached")) == List.filled(4, Text("0 of 8 s"))
  wait(1s)
  expect tab.texts(css(".missed .words")) == ["With Femi"]
  expect tab.texts(css(".reached")) == ["Missed · 0 of 8 s", "0 of 8 s", "0 of 8 s"]
}
