import random
import ../foam/raft { new_raft }
import ./child { child_in }

fn raft() -> Foam {
  var rng = random.new(1)
  new_raft(edit rng, 7, 8000.0)
}

test "an ordinary film lasts about four minutes, and a long one or one in drier air lasts less" {
  // Wall 1's luck makes it 1.0944 times as frail as the usual film of its length.
  (length, dryness, seconds) = each((60.0, 1.0, 219.3), (60.0, 2.0, 109.6), (135.0, 1.0, 146.2))
  var foam = Foam.double_bubble(length / 2.0)
  for _ in 0..60 { dry_films(edit foam, [], dryness) }
  expect (1.0 / (1.0 - foam.shape.films[1].wetness)).is_near(seconds, 0.1)
}

test "a child's own walls thin about five times as fast, and no others do" {
  var alone = raft(), rubbed = raft()
  dry_films(edit alone, [], 1.0)
  dry_films(edit rubbed, [child_in(rubbed, 3)], 1.0)
  own_walls = rubbed.walls_of(3).map(end => end.abs())
  for wall, film in rubbed.shape.films {
    times = (1.0 - film.wetness) / (1.0 - alone.shape.films[wall].wetness)
    expect times.is_near(if own_walls.has(wall) { 5.36 } else { 1.0 }, 0.01)
  }
}

test "the sponge rewets the films that it reaches, and pays only for what soaks in" {
  var foam = Foam.double_bubble(100.0), soap = Soap()
  for wall in 1..=3 { foam.set_wetness(wall, 0.5) }
  for _ in 0..60 { rewet_films(edit foam, edit soap, Vector { x: 39.0 }) }
  expect foam.shape.films.values().map(film => film.wetness.round_to(2)) == [1.0, 0.5, 0.5]

  // That's half of a wall 200 long, at 4 drops a unit, rounded up in each of ten ticks.
  expect 400 <= 6000 - soap.drops <= 410
}

test "one dab lasts just long enough to rewet a dry film" {
  var foam = Foam.double_bubble(100.0), soap = Soap(), dab: Dab? = Dab { at: Vector {} }
  foam.set_wetness(1, 0.0)
  for _ in 0..20 {
    current = dab else panic("the dab ended too soon")
    rewet_films(edit foam, edit soap, current.at)
    dab = current.after_tick()
  }

  expect dab is none and foam.shape.films[1].wetness.is_near(1.0, 1e-9)
}

test "the sponge does nothing without soap" {
  var foam = Foam.double_bubble(100.0), soap = Soap()
  foam.set_wetness(1, 0.5)
  expect soap.spend(6000)
  rewet_films(edit foam, edit soap, Vector {})
  expect foam.shape.films[1].wetness == 0.5
}

test "a wall bursts when it has dried out, and not before" {
  var foam = raft()
  foam.set_wetness(2, 0.01)
  expect find_bursting_wall(foam, [], []) is none
  foam.set_wetness(2, 0.0)
  expect find_bursting_wall(foam, [], []) == 2
}

test "crushed children burst their thinnest wall, unless their cell is being blown up" {
  var foam = raft()
  thinnest = foam.walls_of(3)[1]
  foam.set_wetness(thinnest, 0.3)
  crowd = List.filled(12, child_in(foam, 3))
  expect find_bursting_wall(foam, crowd[..1], []) is none
  expect find_bursting_wall(foam, crowd, []) == thinnest
  expect find_bursting_wall(foam, crowd, [3]) is none
}
