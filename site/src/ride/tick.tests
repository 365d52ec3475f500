import ../foam/foam { ended_cells, long_walls }
import ./helpers { run, run_ticks }

test "two children jump in at once, and the rest at the ride's own pace" {
  var ride = Ride(:afternoon, 1)
  run(edit ride, 15)
  expect ride.at_stage(:riding).map(child => child.since) == [60, 120, 480, 840]
  expect ride.children.count(child => child.stage == :queuing) == 8
}

test "a child in the air is still waiting, and is in no cell until they land" {
  var ride = Ride(:morning, 1)
  run_ticks(edit ride, 26)
  expect ride.tick() is [:jumped(_)]
  for _ in 0..33 {
    expect ride.children[0].stage == :leaping and ride.children[0].space == :outside
    expect ride.waiting() == 6
    ride.tick()
  }

  expect ride.waiting() == 5 and ride.children[0].space != :outside
  expect ride.children[0].turn == Turn(25 * ticks_a_second)
}

test "a child's turn stands still outside, and runs in a cell" {
  var ride = Ride(:evening, 1)
  run(edit ride, 13)
  expect ride.at_stage(:riding).map(child => child.turn.enclosed) == [720, 660, 420, 0]
}

test "films thin a fifth slower in the morning, and a fifth faster in the evening" {
  (plan, times) = each((Plan.morning, 0.8), (Plan.afternoon, 1.0), (Plan.evening, 1.2))
  start = Ride(plan, 1)
  var ride = copy start, usual = copy start.foam
  ride.tick()
  wear.dry_films(edit usual, [], 1.0)
  for wall, film in start.foam.shape.films {
    dried = film.wetness - ride.foam.shape.films[wall].wetness
    expect (dried / (film.wetness - usual.shape.films[wall].wetness)).is_near(times, 1e-6)
  }
}

test "during a ride, the walls round a child thin faster than they would alone" {
  var ride = Ride(:afternoon, 1)
  run(edit ride, 1)
  :cell(cell) = ride.children[0].space else panic("the first child lands in a cell")
  before = copy ride.foam
  var alone = copy before
  wear.dry_films(edit alone, [], 1.0)
  ride.tick()
  for end in before.walls_of(cell) {
    was = before.shape.film(end).wetness
    times = (was - ride.foam.shape.film(end).wetness) / (was - alone.shape.film(end).wetness)
    expect times.is_near(5.36, 0.01)
  }
}

test "during a ride, children who are crushed together burst their thinnest wall" {
  var ride = Ride(:evening, 1)
  run(edit ride, 1)
  first = copy ride.children[0]
  :cell(cell) = first.space else panic("the first child lands in a cell")
  for index in 1..10 {
    ride.children[index] = Child { ..first, name: ride.children[index].name }
  }

  thinnest = ride.foam.walls_of(cell)[1]
  ride.foam.set_wetness(thinnest, 0.3)
  expect ride.tick().count(event => event is :burst(_)) == 1 and not ride.foam.net.has(thinnest)
}

test "walls that dry out together burst one in each tick, and each ends one cell" {
  var ride = Ride(:morning, 1)
  walls = long_walls(ride.foam)
  for wall in [walls[0], walls[walls.size / 2], walls[walls.size - 1]] {
    ride.foam.set_wetness(wall, 0.0)
  }

  for expected in [1, 1, 1, 0] {
    before = copy ride.foam
    bursts = ride.tick().filter_map(event => if event is :burst(film) { film } else { none })
    expect bursts.size == expected and bursts.all(film => film.wetness == 0.0)
    expect ended_cells(before, ride.foam).size == expected
  }
}
