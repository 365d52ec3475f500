// A slow and plain check that a foam's picture agrees with its net. Tests of the foam and of the
// ride share it.
import ../vector { Vector, enclosed_area }
import ./foam { Foam }

pub fn expect_sound(foam: Foam) {
  expect Set.of(foam.cells.keys()) == Set.of(foam.air.held.keys())

  // In the picture, exactly three ends of films lie at each junction.
  tips = foam.shape.films.values().flat_map(film => [film.start(), film.finish()])
  expect tips.size == foam.net.knots.next.size
  for tip in tips { expect tips.count(other => other == tip) == 3 }

  // This is Euler's formula, for cells whose walls meet in threes.
  expect foam.shape.films.size == 3 * (foam.cells.size - 1)
  for id, cell in foam.cells {
    expect enclosed_area(foam.outline(id)).is_near(cell.area, 0.01)
    expect cell.sides == foam.walls_of(id).size
  }
}

// Whether a point is inside a closed path, by how far the path turns round it.
pub fn is_inside(point: Vector, path: [Vector]) -> Bool {
  var turned = 0.0
  for index, corner in path {
    (from, to) = (corner - point, path[(index + 1) % path.size] - point)
    turned += from.cross(to).atan2(from.dot(to))
  }

  turned > 3.0
}

pub fn settle(edit foam: Foam, seconds: Int) {
  for _ in 0..seconds * 60 { foam.move() }
}

// How many pairs of links cross each other.
pub fn count_crossings(foam: Foam) -> Int {
  links = foam.shape.films.values().flat_map(film => {
    List.filled_by(film.links(), index => (film.beads[index].at, film.beads[index + 1].at))
  })

  var crossings = 0
  for index, (a, b) in links {
    for (c, d) in links[..index] {
      if (a.x - c.x).abs() < 40.0 and straddles(a, b, c, d) and straddles(c, d, a, b) {
        crossings += 1
      }
    }
  }

  crossings
}

fn straddles(a: Vector, b: Vector, c: Vector, d: Vector) -> Bool {
  (b - a).cross(c - a) * (b - a).cross(d - a) < 0.0
}
