import test_tabs { css }
import ../page_helpers { open_fair }

with test_tabs

test "How to play explains each wish, and opens at its top on a small phone" {
  set_time_limit(120s)
  tab = open_fair()
  tab.resize(360, 640)
  tab.click("How to play")
  expect tab.texts(css(".wishes dt")) == ["With a friend", "Six sides", "Tucked in"]
  expect tab.has_text(
    css(".wishes"),
    "Close enough: a child who finishes their whole turn with at least 6",
  )
  expect tab.count(css(".wishes dd")) == 3 and not tab.overflows_horizontally(css(".help"))
  for part in [".help h2", ".help .primary"] {
    box = tab.bounding_box(css(part))
    expect box.y >= 0.0 and box.y + box.height <= 640.0
  }
}
