import test_tabs { css, wait }
import ../page_helpers { start_ride }
import ../ride/ride { Ride }

with test_tabs

test "the booth counts the children, and only counts down for those who are enclosed" {
  set_time_limit(120s)
  tab = start_ride(:evening)
  expect tab.is_visible("Nobody is in the pool just now.")
  expect tab.texts(css(".tally dd")) == ["20", "0", "0", "0"]

  // The children land after 1, 2, 6 and 10 seconds, and the fourth lands in the water.
  wait(13.5s)
  expect tab.texts(css(".tally dd")) == ["16", "0", "0", "0"]
  expect tab.texts(css(".name")) == Ride(:evening, 1).children[..4].map(child => child.name)
  expect tab.texts(css(".seconds")) == ["23 s", "24 s", "28 s", "35 s"]
  expect tab.texts(css(".mood"))[3] == "Outside"

  // Three and a half seconds outside cost 28% of a child's comfort.
  comfort = tab.attribute(css(".roster li:nth-child(4) progress"), "value")
  expect comfort == "72"
}

test "the booth counts those who have finished and their stars, and takes them off its list" {
  set_time_limit(180s)
  names = Ride(:morning, 1).children.map(child => child.name)
  tab = start_ride(:morning)

  // These turns end after 26, 27, 36, 32.5, 54 and 58.9 seconds. A child who left early has
  // finished too.
  wait(34s)
  expect tab.texts(css(".tally dt")) == ["Waiting", "Finished", "Stars", "Ribbons"]
  expect tab.texts(css(".tally dd")) == ["1", "3", "2", "0"]
  expect tab.texts(css(".name")) == [names[2], names[4]]
  wait(21s)
  expect tab.texts(css(".tally dd")) == ["0", "5", "7", "0"]
  expect tab.texts(css(".name")) == [names[5]]
}
