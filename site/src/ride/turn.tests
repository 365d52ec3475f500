fn turn_of(length: Int, spells: [(Mood, Int)]) -> Turn {
  var turn = Turn(length)
  for (mood, ticks) in spells {
    for _ in 0..ticks { turn.pass_tick(mood) }
  }

  turn
}

test "a child is cozy from 4,000 of room to 14,000, and never outside" {
  moods = [3999.0, 4000.0, 14000.0, 14001.0].map(room => mood_in(:cell(1), room))
  expect moods == [:too_tight, :cozy, :cozy, :too_big]
  expect mood_in(:outside, 8000.0) == :outside
}

test "time outside doesn't count, but uncomfortable time in a cell does" {
  turn = turn_of(100, [(:cozy, 30), (:outside, 200), (:too_tight, 40), (:too_big, 29)])
  expect turn.enclosed == 99 and not turn.is_over()
}

test "stars go by the share of all the time that was cozy" {
  expect turn_of(100, [(:cozy, 90), (:too_big, 10)]).stars() == 3
  expect turn_of(100, [(:cozy, 89), (:too_big, 11)]).stars() == 2
  expect turn_of(100, [(:cozy, 70), (:too_tight, 30)]).stars() == 2
  expect turn_of(100, [(:cozy, 69), (:too_tight, 31)]).stars() == 1
  expect turn_of(100, [(:outside, 12), (:cozy, 100)]).stars() == 2
}

test "a child who's left outside goes home after twelve and a half seconds, with no stars" {
  expect not turn_of(100, [(:outside, 749)]).is_over()
  turn = turn_of(100, [(:outside, 750)])
  expect turn.is_over() and turn.stars() == 0
}

test "comfort comes back, but no further than full" {
  expect turn_of(1000, [(:too_tight, 100), (:cozy, 20)]).comfort == 2800
  expect turn_of(1000, [(:too_tight, 100), (:cozy, 200)]).comfort == full_comfort
}

// A Morning paddle, with its spells given in seconds.
fn verdict_on(spells: [(Mood, Int)]) -> (Int, Int, Mood?) {
  turn = turn_of(25 * 60, spells.map(((mood, seconds)) => (mood, seconds * 60)))
  (turn.stars(), turn.cozy_percent(), turn.longest_trouble())
}

test "stars are explained by the cozy percentage, rounded down, and the longest trouble" {
  expect verdict_on([(:outside, 5), (:too_tight, 4), (:cozy, 21)]) == (2, 70, some(:outside))
  expect verdict_on([(:outside, 3), (:too_big, 3), (:cozy, 22)]) == (2, 78, some(:outside))
  expect verdict_on([(:cozy, 25)]) == (3, 100, none)
}

test "a trouble's spells add up, and a tie goes to Outside, then Too tight, then Too big" {
  expect verdict_on([(:too_big, 2), (:too_tight, 2), (:outside, 2)]).2 == :outside
  expect verdict_on([(:too_big, 2), (:too_tight, 2), (:outside, 1)]).2 == :too_tight
  expect verdict_on([(:too_big, 2), (:too_tight, 3), (:too_big, 2)]).2 == :too_big
}
