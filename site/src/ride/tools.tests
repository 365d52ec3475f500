import ../foam/foam { ended_cells, long_walls }
import ../foam/soundness { expect_sound, is_inside }
import ./helpers { expect_children_placed, run }

// The fourth child has just landed in the water.
fn with_a_child_outside() -> Ride {
  var ride = Ride(:evening, 1)
  run(edit ride, 11)
  expect ride.children[3].space == :outside
  ride
}

fn area_round(ride: Ride, index: Int) -> F64 {
  :cell(cell) = ride.children[index].space else panic("the child is outside")
  ride.foam.cells[cell].area
}

test "a tap near a child who's outside puts a cozy bubble round them" {
  var ride = with_a_child_outside()
  ride.start_blowing(ride.children[3].at + Vector { x: 20.0 })
  ride.stop_blowing()
  expect ride.soap.drops == 6000 - 800
  run(edit ride, 1)
  expect_children_placed(ride)
  expect ride.children[3].turn.enclosed == 60 and area_round(ride, 3).is_near(5300.0, 400.0)
}

test "holding on makes a larger bubble for more soap, but never one that's too roomy" {
  var ride = with_a_child_outside()
  ride.start_blowing(ride.children[3].at)
  while not ride.puffs.is_empty() { ride.tick() }
  expect area_round(ride, 3).is_near(12700.0, 500.0)

  // Another 7,500 of area, and what leaked meanwhile, is about 90 ticks at 13 drops.
  spent = 6000 + 4 * (ride.ticks - 660) - ride.soap.drops
  expect 800 + 85 * 13 <= spent <= 800 + 95 * 13
}

test "a bubble that's popped while it's being blown takes no more soap" {
  var ride = with_a_child_outside()
  ride.start_blowing(ride.children[3].at)
  :cell(bubble) = ride.children[3].space else panic("the bubble is round the child")
  ring = ride.foam.walls_of(bubble)[0]
  _ = ride.pop(ride.foam.shape.film(ring).point_at(0.5))
  run(edit ride, 1)
  expect ride.children[3].space == :outside and ride.soap.drops == 6000 - 800 + 240
}

test "blowing is refused beyond the pool, and when the soap has run out" {
  var ride = Ride(:morning, 1)
  expect ride.start_blowing(Vector { x: 380.0 }) fails Refusal.beyond_pool
  for step in 0..7 { ride.start_blowing(Vector.polar(F64(step) * 0.7, 300.0)) }
  expect ride.start_blowing(Vector.polar(5.5, 300.0)) fails Refusal.no_soap
  expect ride.soap.drops == 400
}

test "blowing is refused once the pool is full" {
  var ride = Ride(:morning, 1)

  // The raft starts with 192,000 of air, and the pool takes 250,000.
  ride.foam.inflate(1, 57000.0)
  ride.start_blowing(Vector { x: 300.0 })
  expect ride.start_blowing(Vector { x: -300.0 }) fails Refusal.pool_full
}

// The first child stands this far from the middle of a wall.
fn with_a_child_beside(wall: End, distance: F64) -> Ride {
  var ride = Ride(:morning, 1)
  film = ride.foam.shape.films[wall]
  middle = film.links() / 2
  at = film.link_middle(middle) + film.link(middle).turned_left().with_length(distance)
  ride.children[0] = Child { ..ride.children[0], stage: :riding, at, space: ride.foam.space_at(at) }
  ride
}

test "a tap on a child who's pressed against a wall doesn't pay for a bubble beside them" {
  var ride = with_a_child_beside(long_walls(Ride(:morning, 1).foam)[0], 4.0)
  before = copy ride.children[0]
  ride.start_blowing(before.at) catch :no_room {}
  expect ride.children[0].space != before.space or ride.soap.drops == 6000
}

test "a tap encloses a child who's clear of the walls, and otherwise does that or costs nothing" (
  pick: u8,
  fifths: i8,
) {
  set_time_limit(120s)
  walls = Ride(:morning, 1).foam.shape.films.keys()
  var ride = with_a_child_beside(walls[Int(pick) % walls.size], F64(fifths) / 5.0)
  before = copy ride
  at = before.children[0].at
  ride.start_blowing(at) catch :no_room {
    expect before.foam.shape.clearance(at) < 13.0 and ride.soap.drops == 6000
    return
  }

  :cell(cell) = ride.children[0].space else panic("the child is still outside")
  expect not before.foam.has(:cell(cell)) and is_inside(at, ride.foam.outline(cell))
}

test "a pop moves the children of the two spaces into one, and nobody else" {
  start = with_a_child_outside()
  for wall, film in start.foam.shape.films {
    if film.length() < 20.0 { continue }
    sides = [start.foam.net.left_of(wall), start.foam.net.right_of(wall)]
    var ride = copy start
    _ = ride.pop(film.point_at(0.5))
    [merged] = sides.filter(side => ride.foam.has(side)) else panic("one of the two is left")
    for index, before in start.children {
      expect ride.children[index].space
        == if sides.has(before.space) { merged } else { before.space }
    }
  }
}

test "a pin that's far from every wall pops nothing" {
  var ride = Ride(:morning, 1)
  expect ride.pop(Vector { x: 325.0 }) fails Refusal.no_wall
}

test "a pin pops the wall that it's on, and ends just one of the two spaces beside that" {
  start = Ride(:morning, 1)
  for wall in long_walls(start.foam) {
    var ride = copy start
    expect ride.pop(start.foam.shape.films[wall].point_at(0.5)) == start.foam.shape.films[wall]
    expect_sound(ride.foam)
    [ended] = ended_cells(start.foam, ride.foam) else panic("one cell ends")
    expect ended == start.foam.net.left_of(wall) or ended == start.foam.net.right_of(wall)
  }
}

test "a pin reaches 26 from a wall, and no further" {
  var ride = Ride(:morning, 1)
  beads = ride.foam.shape.films.values().flat_map(film => film.beads.map(bead => bead.at))
  edge = beads.max_by(at => at.x) else panic("a foam has walls")
  expect ride.pop(edge + Vector { x: 26.5 }) fails Refusal.no_wall
  expect ride.pop(edge + Vector { x: 25.5 }) succeeds
}
