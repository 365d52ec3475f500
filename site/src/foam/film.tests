import math { pi }

fn flat(length: F64) -> Film { Film.line(Vector {}, Vector { x: length }) }

test "a film that's cut and joined again has the same ends and length" {
  (before, after) = flat(52.0).cut(1)
  expect before.finish() == Vector { x: 19.5 } and after.start() == Vector { x: 19.5 }
  whole = before.followed_by(after)
  expect whole.start() == Vector {} and whole.finish() == Vector { x: 52.0 }
  expect whole.length() == 52.0
}

test "joined films share their water by their lengths" {
  dry = Film { ..Film.line(Vector { x: 39.0 }, Vector { x: 52.0 }), wetness: 0.2 }
  expect flat(39.0).followed_by(dry).wetness.is_near(0.8, 1e-9)
}

test "half a circle is nearly as long as it should be" {
  expect Film.arc(Vector {}, 100.0, 0.0, pi).length().is_near(314.0, 0.5)
}

test "the nearest point may lie between two beads" {
  expect flat(52.0).nearest_to(Vector { x: 19.5, y: 7.0 }) == Vector { x: 19.5 }
  expect flat(52.0).point_at(0.375) == Vector { x: 19.5 }
}

test "respacing evens out the beads, and never moves an end" {
  var film = Film { beads: [0.0, 1.0, 12.0, 40.0, 52.0, 53.0].map(x => Bead { at: Vector { x } }) }
  film.respace()
  expect film.beads.map(bead => bead.at.x) == [0.0, 12.0, 26.0, 40.0, 53.0]
}
