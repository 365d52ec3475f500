fn turn_of(length: Int, spells: [(Mood, Int)]) -> Turn {
  var turn = Turn(length)
  for (mood, ticks) in spells {
    for _ in 0..ticks { turn.pass_tick(mood) }
  }

  turn
}

test "a child is cozy from 4,000 of room to 14,000, and never outside" {
  moods = [3999.0, 4000.0, 14000.0, 14001.0].map(room => mood_in(:cell(1), room))
  expect moods == [:squeezed, :cozy, :cozy, :lost]
  expect mood_in(:outside, 8000.0) == :soaked
}

test "time outside doesn't count, but uncomfortable time in a cell does" {
  turn = turn_of(100, [(:cozy, 30), (:soaked, 200), (:squeezed, 40), (:lost, 29)])
  expect turn.enclosed == 99 and not turn.is_over()
}

test "stars go by the share of all the time that was cozy" {
  expect turn_of(100, [(:cozy, 90), (:lost, 10)]).stars() == 3
  expect turn_of(100, [(:cozy, 89), (:lost, 11)]).stars() == 2
  expect turn_of(100, [(:cozy, 70), (:squeezed, 30)]).stars() == 2
  expect turn_of(100, [(:cozy, 69), (:squeezed, 31)]).stars() == 1
  expect turn_of(100, [(:soaked, 12), (:cozy, 100)]).stars() == 2
}

test "a child who's left outside goes home after twelve and a half seconds, with no stars" {
  expect not turn_of(100, [(:soaked, 749)]).is_over()
  turn = turn_of(100, [(:soaked, 750)])
  expect turn.is_over() and turn.stars() == 0
}

test "comfort comes back, but no further than full" {
  expect turn_of(1000, [(:squeezed, 100), (:cozy, 20)]).comfort == 2800
  expect turn_of(1000, [(:squeezed, 100), (:cozy, 200)]).comfort == full_comfort
}
