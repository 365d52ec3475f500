import ../foam/foam { long_walls }
import ../foam/soundness { expect_sound, is_inside }
import ./helpers { expect_children_placed, run, run_ticks }

pub fn ride_that_took(plan: Plan, ticks: Int) -> Ride { Ride { ..Ride(plan, 1), ticks } }

// Puts a child straight into the pool.
pub fn stand(edit ride: Ride, place: Int, at: Vector) {
  ride.children[place] = Child { ..ride.children[place], stage: :riding, at }
  locate(edit ride.children, ride.foam)
}

pub fn with_foam(ride: Ride, foam: Foam) -> Ride {
  var changed = Ride { ..ride, foam }
  locate(edit changed.children, foam)
  changed
}

// Lets time pass, but keeps the foam, the queue and those in the pool where they are.
pub fn hold(edit ride: Ride, ticks: Int) {
  for _ in 0..ticks {
    before = copy ride
    ride.tick()
    for place, was in before.children {
      ride.children[place] = if was.is_waiting() {
        was
      } else {
        Child { ..ride.children[place], at: was.at }
      }
    }

    ride = with_foam(ride, before.foam)
  }
}

test "two children jump in at once, and the rest at the ride's own pace" {
  var ride = Ride(:afternoon, 1)
  run(edit ride, 15)
  expect ride.at_stage(:riding).map(child => child.since) == [60, 120, 480, 840]
  expect ride.children.count(child => child.stage == :queuing) == 8
}

test "the first three children land in cells of their own, and the fourth in the water" {
  var ride = Ride(:evening, each(0..3))
  run(edit ride, 10)
  expect_children_placed(ride)
  spaces = ride.at_stage(:riding).map(child => child.space)
  expect Set.of(spaces).size == 4 and spaces[3] == :outside
}

test "a child's turn stands still outside, and runs in a cell" {
  var ride = Ride(:evening, 1)
  run(edit ride, 13)
  expect ride.at_stage(:riding).map(child => child.turn.enclosed) == [720, 660, 420, 0]
}

test "films thin a fifth slower in the morning, and a fifth faster in the evening" {
  (plan, times) = each((Plan.morning, 0.8), (Plan.afternoon, 1.0), (Plan.evening, 1.2))
  start = Ride(plan, 1)
  var ride = copy start, usual = copy start.foam
  ride.tick()
  wear.dry_films(edit usual, [], 1.0)
  for wall, film in start.foam.shape.films {
    dried = film.wetness - ride.foam.shape.films[wall].wetness
    expect (dried / (film.wetness - usual.shape.films[wall].wetness)).is_near(times, 1e-6)
  }
}

test "during a ride, the walls round a child thin faster than they would alone" {
  var ride = Ride(:afternoon, 1)
  run(edit ride, 1)
  :cell(cell) = ride.children[0].space else panic("the first child lands in a cell")
  before = copy ride.foam
  var alone = copy before
  wear.dry_films(edit alone, [], 1.0)
  ride.tick()
  for end in before.walls_of(cell) {
    was = before.shape.film(end).wetness
    times = (was - ride.foam.shape.film(end).wetness) / (was - alone.shape.film(end).wetness)
    expect times.is_near(5.36, 0.01)
  }
}

test "during a ride, children who are crushed together burst their thinnest wall" {
  var ride = Ride(:evening, 1)
  run(edit ride, 1)
  first = copy ride.children[0]
  :cell(cell) = first.space else panic("the first child lands in a cell")
  for index in 1..10 {
    ride.children[index] = Child { ..first, name: ride.children[index].name }
  }

  thinnest = ride.foam.walls_of(cell)[1]
  ride.foam.set_wetness(thinnest, 0.3)
  expect ride.tick().count(event => event is :burst(_)) == 1 and not ride.foam.net.has(thinnest)
}

test "a ride that's left alone still comes to an end" {
  set_time_limit(120s)
  var ride = Ride(:morning, 1)
  while not ride.is_over() {
    run(edit ride, 1)
    expect_children_placed(ride)
    expect ride.ticks < 100 * ticks_a_second
  }

  expect ride.children[3].turn.stars() == 0 and ride.stars() > 0
}

// The fourth child has just landed in the water.
fn with_a_child_outside() -> Ride {
  var ride = Ride(:evening, 1)
  run(edit ride, 11)
  expect ride.children[3].space == :outside
  ride
}

fn area_round(ride: Ride, index: Int) -> F64 {
  :cell(cell) = ride.children[index].space else panic("the child is outside")
  ride.foam.cells[cell].area
}

test "a tap near a child who's outside puts a cozy bubble round them" {
  var ride = with_a_child_outside()
  ride.start_blowing(ride.children[3].at + Vector { x: 20.0 })
  ride.stop_blowing()
  expect ride.soap.drops == 6000 - 800
  run(edit ride, 1)
  expect_children_placed(ride)
  expect ride.children[3].turn.enclosed == 60 and area_round(ride, 3).is_near(5300.0, 400.0)
}

test "holding on makes a larger bubble for more soap, but never one that's too roomy" {
  var ride = with_a_child_outside()
  ride.start_blowing(ride.children[3].at)
  while not ride.puffs.is_empty() { ride.tick() }
  expect area_round(ride, 3).is_near(12700.0, 500.0)

  // Another 7,500 of area, and what leaked meanwhile, is about 90 ticks at 13 drops.
  spent = 6000 + 4 * (ride.ticks - 660) - ride.soap.drops
  expect 800 + 85 * 13 <= spent <= 800 + 95 * 13
}

test "a bubble that's popped while it's being blown takes no more soap" {
  var ride = with_a_child_outside()
  ride.start_blowing(ride.children[3].at)
  :cell(bubble) = ride.children[3].space else panic("the bubble is round the child")
  ring = ride.foam.walls_of(bubble)[0]
  _ = ride.pop(ride.foam.shape.film(ring).point_at(0.5))
  run(edit ride, 1)
  expect ride.children[3].space == :outside and ride.soap.drops == 6000 - 800 + 240
}

test "blowing is refused beyond the pool, and when the soap has run out" {
  var ride = Ride(:morning, 1)
  expect ride.start_blowing(Vector { x: 380.0 }) fails Refusal.beyond_pool
  for step in 0..7 { ride.start_blowing(Vector.polar(F64(step) * 0.7, 300.0)) }
  expect ride.start_blowing(Vector.polar(5.5, 300.0)) fails Refusal.no_soap
  expect ride.soap.drops == 400
}

test "blowing is refused once the pool is full" {
  var ride = Ride(:morning, 1)

  // The raft starts with 192,000 of air, and the pool takes 250,000.
  ride.foam.inflate(1, 57000.0)
  ride.start_blowing(Vector { x: 300.0 })
  expect ride.start_blowing(Vector { x: -300.0 }) fails Refusal.pool_full
}

test "a pop moves the children of the two spaces into one, and nobody else" {
  start = with_a_child_outside()
  for wall, film in start.foam.shape.films {
    if film.length() < 20.0 { continue }
    sides = [start.foam.net.left_of(wall), start.foam.net.right_of(wall)]
    var ride = copy start
    _ = ride.pop(film.point_at(0.5))
    [merged] = sides.filter(side => ride.foam.has(side)) else panic("one of the two is left")
    for index, before in start.children {
      expect ride.children[index].space
        == if sides.has(before.space) { merged } else { before.space }
    }
  }
}

test "a pin that's far from every wall pops nothing" {
  var ride = Ride(:morning, 1)
  expect ride.pop(Vector { x: 325.0 }) fails Refusal.no_wall
}

fn ended_cells(before: Foam, after: Foam) -> List<Space> {
  before.cells.keys().map(cell => Space.cell(cell)).filter(space => not after.has(space))
}

test "a pin pops the wall that it's on, and ends just one of the two spaces beside that" {
  start = Ride(:morning, 1)
  for wall in long_walls(start.foam) {
    var ride = copy start
    expect ride.pop(start.foam.shape.films[wall].point_at(0.5)) == start.foam.shape.films[wall]
    expect_sound(ride.foam)
    [ended] = ended_cells(start.foam, ride.foam) else panic("one cell ends")
    expect ended == start.foam.net.left_of(wall) or ended == start.foam.net.right_of(wall)
  }
}

test "a pin reaches 26 from a wall, and no further" {
  var ride = Ride(:morning, 1)
  beads = ride.foam.shape.films.values().flat_map(film => film.beads.map(bead => bead.at))
  edge = beads.max_by(at => at.x) else panic("a foam has walls")
  expect ride.pop(edge + Vector { x: 26.5 }) fails Refusal.no_wall
  expect ride.pop(edge + Vector { x: 25.5 }) succeeds
}

test "walls that dry out together burst one in each tick, and each ends one cell" {
  var ride = Ride(:morning, 1)
  walls = long_walls(ride.foam)
  for wall in [walls[0], walls[walls.size / 2], walls[walls.size - 1]] {
    ride.foam.set_wetness(wall, 0.0)
  }

  for expected in [1, 1, 1, 0] {
    before = copy ride.foam
    bursts = ride.tick().filter_map(event => if event is :burst(film) { film } else { none })
    expect bursts.size == expected and bursts.all(film => film.wetness == 0.0)
    expect ended_cells(before, ride.foam).size == expected
  }
}

test "a child in the air is still waiting, and is in no cell until they land" {
  var ride = Ride(:morning, 1)
  run_ticks(edit ride, 26)
  expect ride.tick() is [:jumped(_)]
  for _ in 0..33 {
    expect ride.children[0].stage == :leaping and ride.children[0].space == :outside
    expect ride.waiting() == 6
    ride.tick()
  }

  expect ride.waiting() == 5 and ride.children[0].space != :outside
  expect ride.children[0].turn == Turn(25 * ticks_a_second)
}

// The first child stands this far from the middle of a wall.
fn with_a_child_beside(wall: End, distance: F64) -> Ride {
  var ride = Ride(:morning, 1)
  film = ride.foam.shape.films[wall]
  middle = film.links() / 2
  at = film.link_middle(middle) + film.link(middle).turned_left().with_length(distance)
  ride.children[0] = Child { ..ride.children[0], stage: :riding, at, space: ride.foam.space_at(at) }
  ride
}

test "a tap on a child who's pressed against a wall doesn't pay for a bubble beside them" {
  var ride = with_a_child_beside(long_walls(Ride(:morning, 1).foam)[0], 4.0)
  before = copy ride.children[0]
  ride.start_blowing(before.at) catch :no_room {}
  expect ride.children[0].space != before.space or ride.soap.drops == 6000
}

test "a tap encloses a child who's clear of the walls, and otherwise does that or costs nothing" (
  pick: u8,
  fifths: i8,
) {
  set_time_limit(120s)
  walls = Ride(:morning, 1).foam.shape.films.keys()
  var ride = with_a_child_beside(walls[Int(pick) % walls.size], F64(fifths) / 5.0)
  before = copy ride
  at = before.children[0].at
  ride.start_blowing(at) catch :no_room {
    expect before.foam.shape.clearance(at) < 13.0 and ride.soap.drops == 6000
    return
  }

  :cell(cell) = ride.children[0].space else panic("the child is still outside")
  expect not before.foam.has(:cell(cell)) and is_inside(at, ride.foam.outline(cell))
}
