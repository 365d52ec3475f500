import ../foam/foam { with_area }
import ../vector { Vector }
import ./helpers { child_named, open_water, run, run_ticks, run_to_end, wall_between }
import ./plan { Plan }
import ./ride { Ride, hold, stand, with_foam }

// These are places in the queue for the Morning paddle on raft 1.
const femi = 0
const lulu = 1
const juno = 2
const wren = 3

// These cells of that raft have five, six and seven sides.
const pentagon = 19
const hexagon = 13
const heptagon = 11

// Some children stand in one cell, which has this area.
fn gather(edit ride: Ride, places: [Int], cell: Int, area: F64) {
  ride = with_foam(ride, with_area(ride.foam, cell, area))
  for place in places { stand(edit ride, place, ride.foam.cells[cell].center) }
}

fn wish_times(ride: Ride) -> List<Int> { ride.children[..4].map(child => Int(child.wish_time)) }

test "wishes go by place in the queue, and repeat in fours" {
  children = Ride(:morning, 1).children
  expect children.map(child => child.name) == ["Femi", "Lulu", "Juno", "Wren", "Otto", "Vik"]
  expect children.map(child => child.wish)
    == [:with_friend(1), :with_friend(0), :six_sides, :tucked_in, :with_friend(5), :with_friend(4)]
  expect Ride(:evening, 2).children[16..].map(child => child.wish)
    == [:with_friend(17), :with_friend(16), :six_sides, :tucked_in]
}

fn pop_between_friends(edit ride: Ride) {
  _ = ride.pop(wall_between(ride, femi, lulu) else panic("the friends aren't neighbors"))
  expect ride.children[femi].space == ride.children[lulu].space
  expect ride.children[femi].space != :outside
}

test "friends land side by side, keep their wish time while they're parted, and win together" {
  var ride = Ride(:morning, 1)
  run(edit ride, 2)
  pop_between_friends(edit ride)
  run(edit ride, 5)
  expect wish_times(ride)[..2] == [300, 300]
  ride.start_blowing(ride.children[lulu].at)
  ride.stop_blowing()
  run(edit ride, 4)
  expect wish_times(ride)[..2] == [300, 300]
  pop_between_friends(edit ride)
  run_ticks(edit ride, 179)
  expect wish_times(ride)[..2] == [479, 479] and ride.ribbons() == 0
  ride.tick()
  expect ride.children[..2].all(child => ride.has_ribbon(child)) and ride.ribbons() == 2
}

test "friends who are too tight get on with their turns, but not with their wish" {
  var ride = Ride(:morning, 1)
  gather(edit ride, [femi, lulu], hexagon, 7000.0)
  hold(edit ride, 60)
  expect ride.children[..2].map(child => child.turn.enclosed) == [60, 60]
  expect wish_times(ride) == [0, 0, 0, 0]
}

test "friends gain wish time in a cozy cell that a third child shares" {
  var ride = Ride(:morning, 1)
  gather(edit ride, [femi, lulu, juno], pentagon, 15000.0)
  hold(edit ride, 60)
  expect wish_times(ride) == [60, 60, 0, 0]
}

test "friends gain nothing side by side in the water, or with someone else's friend" {
  var ride = Ride(:morning, 1)
  stand(edit ride, femi, open_water)
  stand(edit ride, lulu, open_water + Vector { y: 40.0 })
  hold(edit ride, 60)
  gather(edit ride, [femi, 5], hexagon, 15000.0)
  hold(edit ride, 60)
  expect ride.children.all(child => child.wish_time == 0)
}

test "a wish for six sides counts at six and not at five or seven, and only while it's cozy" {
  (cell, sides, area, gained) = each(
    (pentagon, 5, 8000.0, 0),
    (hexagon, 6, 8000.0, 60),
    (heptagon, 7, 8000.0, 0),
    (hexagon, 6, 15000.0, 0),
  )
  var ride = Ride(:morning, 1)
  gather(edit ride, [juno], cell, area)
  hold(edit ride, 60)
  expect ride.foam.cells[cell].sides == sides and ride.children[juno].wish_time == gained
}

// A cell that has cells on every side, and a point on the outer wall of one of those.
fn sheltered_cell(foam: Foam) -> (Int, Vector) {
  for cell, _ in foam.cells {
    beside = foam.walls_of(cell).map(end => foam.net.right_of(end))
    if beside.has(:outside) { continue }
    for end, space in foam.net.knots.spaces {
      if beside.has(space) and foam.net.right_of(end) == :outside {
        return (cell, foam.shape.film(end).point_at(0.5))
      }
    }
  }

  panic("every cell is at the edge of the raft")
}

test "a child is tucked in by cells on every side, until the water reaches one of their walls" {
  var ride = Ride(:morning, 1)
  stand(edit ride, wren, open_water)
  ride.start_blowing(open_water)
  :cell(hanging) = ride.children[wren].space else panic("the bubble is round the child")
  expect ride.foam.shape.films.keys().any(wall => ride.foam.net.is_thread(wall))
  gather(edit ride, [wren], hanging, 8000.0)
  hold(edit ride, 60)
  expect ride.children[wren].turn.cozy == 60 and ride.children[wren].wish_time == 0

  (cell, outer_wall) = sheltered_cell(ride.foam)
  gather(edit ride, [wren], cell, 8000.0)
  hold(edit ride, 180)
  _ = ride.pop(outer_wall)
  hold(edit ride, 60)
  expect ride.children[wren].turn.cozy == 300 and ride.children[wren].wish_time == 180
}

test "a ribbon comes at eight seconds, and is kept by a child who then runs out of comfort" {
  var ride = Ride(:morning, 1)
  gather(edit ride, [juno], hexagon, 8000.0)
  hold(edit ride, 479)
  expect ride.ribbons() == 0
  hold(edit ride, 1)
  expect ride.ribbons() == 1
  hold(edit ride, 60)
  stand(edit ride, juno, open_water)
  hold(edit ride, 750)
  child = ride.children[juno]
  expect child.stage == :done and child.turn.stars() == 0
  expect ride.has_ribbon(child) and child.wish_time == 480 and ride.ribbons() == 1
}

test "a wish is idle until it's granted, counts while it is, and is then won" {
  var ride = Ride(:morning, 1)
  gather(edit ride, [juno], pentagon, 8000.0)
  expect ride.progress_of(ride.children[juno]) == :idle
  gather(edit ride, [juno], hexagon, 8000.0)
  expect ride.progress_of(ride.children[juno]) == :counting
  hold(edit ride, 480)
  expect ride.progress_of(ride.children[juno]) == :won
}

test "when a friend finishes, the other wins too if they have six seconds, and misses if not" {
  (ticks, seconds, progress, ribbons) = each(
    (359, 5, Progress.missed, 0),
    (360, 6, Progress.won, 2),
    (474, 7, Progress.won, 2),
    (480, 8, Progress.won, 2),
  )
  var ride = Ride(:morning, 1)
  gather(edit ride, [femi], hexagon, 12000.0)
  hold(edit ride, 25 * 60 - ticks)
  expect ride.progress_of(ride.children[femi]) == :idle
  gather(edit ride, [lulu], hexagon, 12000.0)
  hold(edit ride, ticks + 60)
  expect ride.children[..2].map(child => child.stage) == [:done, :riding]
  expect ride.children[..2].map(child => child.wish_seconds()) == [seconds, seconds]
  expect ride.progress_of(ride.children[lulu]) == progress and ride.ribbons() == ribbons
}

fn progress_at(ride: Ride, place: Int) -> Progress { ride.progress_of(ride.children[place]) }

test "six seconds win the ribbon on the last tick of a whole turn, and a tick less doesn't" {
  (ticks, seconds, progress, ribbons) =
    each((360, 6, Progress.won, 1), (359, 5, Progress.missed, 0))
  var ride = Ride(:morning, 1)
  gather(edit ride, [wren], sheltered_cell(ride.foam).0, 8000.0)
  hold(edit ride, ticks)
  shore = ride.foam.cells.keys().first_where(id => ride.foam.net.share_a_wall(:cell(id), :outside))
    else panic("the raft has an edge")
  gather(edit ride, [wren], shore, 8000.0)
  hold(edit ride, 25 * 60 - ticks - 1)
  expect ride.children[wren].stage == :riding and ride.children[wren].wish_time == ticks
  expect progress_at(ride, wren) == :idle and ride.ribbons() == 0
  hold(edit ride, 1)
  expect ride.children[wren].stage == :done and ride.children[wren].wish_seconds() == seconds
  expect progress_at(ride, wren) == progress and ride.ribbons() == ribbons
}

test "wish time that's gained on the last tick of a turn counts" {
  var ride = Ride(:morning, 1)
  gather(edit ride, [juno], pentagon, 8000.0)
  hold(edit ride, 19 * 60)
  gather(edit ride, [juno], hexagon, 8000.0)
  hold(edit ride, 6 * 60)
  expect ride.children[juno].wish_time == 360 and ride.ribbons() == 1
}

test "a child who wins in mid-turn doesn't win again by finishing" {
  var ride = Ride(:morning, 1)
  gather(edit ride, [juno], hexagon, 8000.0)
  hold(edit ride, 480)
  expect ride.children[juno].stage == :riding and ride.ribbons() == 1
  hold(edit ride, 25 * 60 - 480)
  expect ride.children[juno].turn.stars() == 3 and ride.children[juno].wish_seconds() == 8
  expect ride.ribbons() == 1
}

test "comfort may run out on the last tick of a turn, but not on the one before" {
  (spare, stars, progress, ribbons) = each((0, 1, Progress.won, 1), (1, 0, Progress.missed, 0))
  var ride = Ride(:morning, 1)
  gather(edit ride, [juno], hexagon, 8000.0)
  hold(edit ride, 420)
  gather(edit ride, [juno], pentagon, 8000.0)
  hold(edit ride, 80 - spare)

  // A cell that's too big uses up a child's comfort in 1,000 ticks.
  gather(edit ride, [juno], pentagon, 15000.0)
  hold(edit ride, 1000)
  child = ride.children[juno]
  expect child.turn.comfort == 0 and child.turn.enclosed == 25 * 60 - spare
  expect child.wish_seconds() == 7 and child.turn.stars() == stars
  expect progress_at(ride, juno) == progress and ride.ribbons() == ribbons
}

// Two friends gain this much wish time, and one of them then goes home early from the water.
fn lose_a_friend(ticks: Int, leaver: Int) -> Ride {
  var ride = Ride(:morning, 1)
  gather(edit ride, [femi, lulu], hexagon, 12000.0)
  hold(edit ride, ticks)
  stand(edit ride, leaver, open_water)
  hold(edit ride, 750)
  expect ride.children[leaver].stage == :done and ride.at_stage(:riding).size == 1
  ride
}

test "if a friend goes home early with six seconds, the other's whole turn wins for both" {
  (ticks, meanwhile, progress, ribbons) =
    each((360, Progress.idle, Progress.won, 2), (359, Progress.missed, Progress.missed, 0))
  var ride = lose_a_friend(ticks, each(femi, lulu))
  hold(edit ride, 25 * 60 - ticks - 750 - 1)
  expect [femi, lulu].all(place => progress_at(ride, place) == meanwhile) and ride.ribbons() == 0
  hold(edit ride, 1)
  expect [femi, lulu].all(place => progress_at(ride, place) == progress)
  expect ride.ribbons() == ribbons
}

test "two friends who both go home early with seven seconds miss the ribbon" {
  var ride = lose_a_friend(420, femi)
  stand(edit ride, lulu, open_water)
  hold(edit ride, 750)
  expect [femi, lulu].all(place => progress_at(ride, place) == :missed) and ride.ribbons() == 0
}

test "in rides that are left alone, it takes both six seconds and a whole turn" {
  set_time_limit(120s)
  (plan, raft, name, stars, seconds, progress, totals) = each(
    (Plan.morning, 11, "Cleo", 3, 6, Progress.won, (11, 1)),
    (Plan.afternoon, 3, "Nia", 1, 7, Progress.won, (6, 2)),
    (Plan.afternoon, 6, "Dev", 2, 5, Progress.missed, (10, 4)),
    (Plan.evening, 3, "Bo", 0, 7, Progress.missed, (3, 4)),
  )
  var ride = Ride(plan, raft)
  run_to_end(edit ride)
  child = child_named(ride, name)
  expect child.wish == :six_sides and child.turn.stars() == stars
  expect child.wish_seconds() == seconds and ride.progress_of(child) == progress
  expect (ride.stars(), ride.ribbons()) == totals
}

test "as the help says, bubbles that are blown against a child's own will tuck them in" {
  var ride = Ride(:afternoon, each(0..3))
  run(edit ride, 14)
  ride.start_blowing(ride.children[3].at)
  for _ in 0..20 {
    ride.stop_blowing()
    run(edit ride, 1)
    :cell(cell) = ride.children[3].space else panic("the child has been left outside")
    wet = ride.foam.walls_of(cell).filter(end => ride.foam.net.right_of(end) == :outside)
    film = wet.map(end => ride.foam.shape.film(end)).max_by(film => film.length()) else continue
    middle = film.point_at(0.5)
    ride.start_blowing(middle + (middle - ride.foam.cells[cell].center).with_length(20.0))
  }

  expect ride.has_ribbon(ride.children[3])
}
