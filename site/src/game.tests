import test_tabs { css, wait }
import ./page_helpers { open_fair, point_to, ride_after, soap_percent, start_ride }
import ./ride/helpers { open_water }

with test_tabs

test "a fast screen doesn't hurry the ride" {
  set_time_limit(180s)
  tab = open_fair()
  tab.set_frame_rate(144)
  tab.click("Morning paddle")

  // The first child lands after one second.
  wait(900ms)
  expect tab.count(css(".name")) == 0
  wait(200ms)
  expect tab.count(css(".name")) == 1
}

test "the ride waits while its tab is hidden" {
  set_time_limit(120s)
  tab = start_ride(:morning)
  wait(3.25s)
  tab.hide()
  wait(20s)
  tab.show()
  wait(250ms)
  expect tab.texts(css(".seconds")) == ["23 s", "24 s"]
}

test "a window that leaves no room for the pool doesn't stop the ride" {
  set_time_limit(120s)
  tab = start_ride(:morning)
  tab.resize(330, 300)
  wait(3.5s)
  expect tab.texts(css(".seconds")) == ["23 s", "24 s"]
}

test "resizing the window and muting change nothing in how a ride goes" {
  set_time_limit(180s)
  tab = start_ride(:morning)
  for (width, height) in [(700, 690), (364, 800), (1280, 800)] {
    wait(10s)
    tab.resize(width, height)
    tab.press("m")
  }

  wait(35s)
  turns = ride_after(:morning, 65).children.map(child => child.turn)
  expect tab.texts(css("h1")) == ["7 of 18 stars"]
  for place, reason in tab.texts(css(".reason")) {
    expect reason.starts_with("{turns[place].cozy_percent()}% cozy")
  }
}

test "a ride that's left in the middle leaves nothing behind" {
  set_time_limit(120s)
  tab = start_ride(:morning)
  point_to(tab, open_water)
  tab.press("space")
  wait(2s)
  tab.click("Pause")
  tab.click("Leave this ride")
  tab.click("How to play")
  expect not tab.is_visible("Leave this ride")
  tab.press("escape")
  tab.click("Morning paddle")
  expect tab.texts(css(".tally dd")) == ["6", "0", "0", "0"] and soap_percent(tab) == 100
}

test "the ride behind the welcome starts again when it ends, and sets no record" {
  set_time_limit(240s)
  expect ride_after(:evening, 105).is_over()
  tab = open_fair()
  wait(108s)
  expect tab.count(css(".ticket")) == 3 and tab.stored(:local, "records") is none
}
