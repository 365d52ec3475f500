import test_tabs { css, open_tab, wait }

with test_tabs

test "the raft floats in the middle of the pool" {
  tab = open_tab("/")
  wait(100ms)
  side = tab.bounding_box(css("#pool")).width
  expect tab.color_at(css("#pool"), side / 2.0, side / 2.0).a > 0
  expect tab.color_at(css("#pool"), 5.0, 5.0).a == 0
}
