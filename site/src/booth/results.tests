import test_tabs { BrowserTab, TestColor, becomes_true, css, wait }
import ../page_helpers { color_of, open_address }
import ../ride/ride { Ride }
import ../vector { Vector }

with test_tabs

// The pool's colors along its middle, and the booth's list.
fn glimpse(tab: BrowserTab) -> (List<TestColor>, List<Text>) {
  colors = List.filled_by(12, step => color_of(tab, Vector { x: F64(step) * 40.0 - 220.0 }))
  (colors, tab.texts(css(".roster li")))
}

test "the results name the raft, and it can be ridden again though the address names none" {
  set_time_limit(240s)
  tab = open_address("/")
  tab.set_reduced_motion(true)
  tab.click("Morning paddle")
  wait(3s)
  first = glimpse(tab)
  expect becomes_true(120s, () => tab.is_visible("Same raft again"))
  raft = (tab.texts(css(".eyebrow"))[0].strip_prefix("Morning paddle · Raft ") else "").to_int()
    else panic("the results don't name the raft")
  expect tab.texts(css(".verdicts strong"))
    == Ride(:morning, raft).children.map(child => child.name)
  tab.click("Same raft again")
  wait(3s)
  expect glimpse(tab) == first and tab.address() == "/"

  // Ride again still takes a new raft.
  expect becomes_true(120s, () => tab.is_visible("Ride again"))
  tab.click("Ride again")
  wait(3s)
  expect glimpse(tab) != first
}

test "if the address's raft isn't a number, the game chooses one, which can be ridden again" {
  set_time_limit(240s)
  tab = open_address("/?raft=soap")
  tab.click("Morning paddle")
  expect becomes_true(120s, () => tab.is_visible("Same raft again"))
  first = tab.texts(css(".eyebrow, .verdicts li"))
  raft = (first[0].strip_prefix("Morning paddle · Raft ") else "").to_int()
    else panic("the results don't name the raft")
  expect tab.texts(css(".verdicts strong"))
    == Ride(:morning, raft).children.map(child => child.name)
  tab.click("Same raft again")
  expect tab.texts(css(".tally dd")) == ["6", "0", "0", "0"]
  expect becomes_true(120s, () => tab.is_visible("Same raft again"))
  expect tab.texts(css(".eyebrow, .verdicts li")) == first
}
