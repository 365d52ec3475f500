import test_tabs { css, wait }
import ./page_helpers { open_fair, start_ride, unite_friends }

test "an old record keeps its stars, and then stars and ribbons each keep their own best" {
  var saved = json.decode<Records>(`{"stars": {"morning": 7}}`)
  expect saved.stars.get("morning") == 7 and saved.ribbons.get("morning") is none
  saved.note("morning", 5, 4)
  expect json.encode(saved) == `{"stars":{"morning":7},"ribbons":{"morning":4}}`
  saved.note("morning", 9, 1)
  expect json.encode(saved) == `{"stars":{"morning":9},"ribbons":{"morning":4}}`
}

test "a worse ride doesn't replace a better one's record" with test_tabs {
  set_time_limit(180s)
  tab = open_fair()
  tab.store(:local, "records", `{"stars": {"morning": 17, "evening": 41}}`)
  expect tab.texts(css(".best")) == ["★ 17/18", "★ 41/60"]
  tab.click("Morning paddle")
  wait(70s)
  expect tab.is_visible("Your best on this ride: 17 stars and 0 ribbons")
  tab.click("All rides")
  expect tab.texts(css(".best")) == ["★ 17/18", "★ 41/60"]
}

test "a better ride replaces the record for that ride alone" with test_tabs {
  set_time_limit(180s)
  tab = open_fair()
  tab.store(:local, "records", `{"stars": {"morning": 6, "evening": 2}, "ribbons": {"morning": 4}}`)
  tab.click("Morning paddle")
  wait(65s)
  expect tab.is_visible("Your best on this ride: 7 stars and 4 ribbons")
  tab.click("Ride again")
  expect tab.texts(css("h1")) == ["Morning paddle"]
  tab.reload()
  expect tab.texts(css(".best")) == ["★ 7/18", "★ 2/60"]
  expect tab.texts(css(".best-ribbons")) == ["4/6"]
}

test "a record from before wishes shows no ribbons until that ride is next finished"
    with test_tabs {
  set_time_limit(180s)
  tab = open_fair()
  tab.store(:local, "records", `{"stars": {"morning": 9, "evening": 41}}`)
  tab.reload()
  expect tab.texts(css(".best")) == ["★ 9/18", "★ 41/60"] and tab.count(css(".best-ribbons")) == 0
  tab.click("Morning paddle")
  _ = unite_friends(tab)
  wait(68s)
  expect tab.is_visible("Your best on this ride: 9 stars and 2 ribbons")
  tab.reload()
  expect tab.texts(css(".best")) == ["★ 9/18", "★ 41/60"]
  expect tab.texts(css(".best-ribbons")) == ["2/6"]
}

test "a record is kept if the player leaves while the last child is floating away" with test_tabs {
  set_time_limit(180s)
  tab = start_ride(:morning)
  wait(59.5s)
  expect tab.texts(css(".tally dd")) == ["0", "6", "7", "0"]
  tab.click("Pause")
  tab.click("Leave this ride")
  expect tab.texts(css(".best")) == ["★ 7/18"]
  tab.reload()
  expect tab.texts(css(".best")) == ["★ 7/18"] and tab.texts(css(".best-ribbons")) == ["0/6"]
}

test "records that can't be read are ignored" with test_tabs {
  set_time_limit(120s)
  tab = open_fair()
  tab.store(:local, "records", "[oops")
  tab.reload()
  expect tab.count(css(".ticket")) == 3 and tab.count(css(".best")) == 0
}
