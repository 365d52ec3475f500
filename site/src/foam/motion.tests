import ./foam { Foam }
import ./shape { Circle }
import ./soundness { count_crossings, expect_sound, settle }

fn blow_up(edit foam: Foam, center: Vector, area: F64) -> Int {
  cell = foam.blow(Circle { center, radius: 15.0 }) else panic("there's a wall to hang from")
  for _ in 0..40 {
    foam.inflate(cell, area / 40.0)
    foam.move()
  }

  cell
}

test "walls come to rest at 120 degrees to each other" {
  var foam = Foam.double_bubble(100.0)
  settle(edit foam, 4)
  for end, next in foam.net.knots.next {
    degrees = foam.shape.heading(end).dot(foam.shape.heading(next)).acos().to_degrees()

    // The first link of a curved wall has already turned a little.
    expect degrees.is_near(120.0, 10.0)
  }
}

test "a bubble's pressure is its tension over its radius" {
  var foam = Foam.double_bubble(100.0)
  settle(edit foam, 4)

  // Each half of a double bubble has 2.527 times the square of its radius for its area.
  radius = (foam.cells[1].area / 2.527).sqrt()

  // The dish presses in too, on a bead every 13 units that's some 100 from the middle.
  expect foam.cells[1].pressure.is_near(tension / radius + dish_slope * 100.0 / 13.0, 1.0)
}

test "a thread reels a new bubble in, and it sticks to the raft" {
  var foam = Foam.double_bubble(100.0)
  cell = blow_up(edit foam, Vector { x: 260.0 }, 3000.0)
  settle(edit foam, 4)
  expect_sound(foam)
  expect foam.shape.films.all((wall, _) => not foam.net.is_thread(wall))
  expect foam.cells[cell].sides >= 2 and foam.cells[cell].pressure > foam.cells[2].pressure
}

test "two bubbles that swell into each other stick, and don't cross" {
  var foam = Foam.double_bubble(100.0)
  cells = [-30.0, 30.0].map(y => {
    foam.blow(Circle { center: Vector { x: 290.0, y }, radius: 15.0 })
      else panic("it's clear there")
  })

  for _ in 0..60 {
    for cell in cells { foam.inflate(cell, 120.0) }
    foam.move()
    expect count_crossings(foam) == 0
  }

  expect_sound(foam)
  expect foam.walls_of(cells[0]).any(end => foam.net.right_of(end) == :cell(cells[1]))
}

test "a raft that's nearly as large as the pool stays in it" {
  var foam = Foam.double_bubble(300.0)
  settle(edit foam, 3)
  for _, film in foam.shape.films {
    expect film.beads.all(bead => bead.at.length() < pool_radius)
  }
}
