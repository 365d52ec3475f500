// Whole rides, left alone or played by an attentive player or a reckless one.
import math { tau }
import random { Rng }
import ../foam/motion { ticks_a_second }
import ../foam/soundness { count_crossings, expect_sound }
import ../vector { Vector }
import ./child { Child, count_in, mood_of }
import ./helpers { expect_children_placed, run, run_to_end }
import ./plan { Plan }
import ./ride { Refusal, Ride, stand }
import ./wear

test "a ride that's left alone still comes to an end" {
  set_time_limit(120s)
  var ride = Ride(:morning, 1)
  while not ride.is_over() {
    run(edit ride, 1)
    expect_children_placed(ride)
    expect ride.ticks < 100 * ticks_a_second
  }

  expect ride.children[3].turn.stars() == 0 and ride.stars() > 0
}

test "each ride that's left alone on a known raft ends with its known stars and ribbons" {
  set_time_limit(120s)
  (plan, raft, stars, ribbons) =
    each((Plan.morning, 42, 9, 4), (Plan.afternoon, 1, 7, 1), (Plan.evening, 1, 12, 5))
  var ride = Ride(plan, raft)
  run_to_end(edit ride)
  expect ride.stars() == stars and ride.ribbons() == ribbons
}

// Blows a bubble round anyone who's uncomfortable, and otherwise returns where to hold the sponge.
fn attend(edit ride: Ride) -> Vector? {
  for child in ride.at_stage(:riding) {
    if mood_of(ride.foam, ride.children, child) != :cozy {
      ride.start_blowing(child.at) catch _ { continue }
      ride.stop_blowing()
      return none
    }
  }

  beside = ride.foam.shape.films.filter((wall, _) => {
    [wall, -wall].any(
      end => ride.foam.net.left_of(end) is :cell(cell) and count_in(ride.children, cell) > 0
    )
  })

  thinnest = try beside.values().min_by(film => film.wetness)
  if thinnest.wetness < wear.thin { thinnest.point_at(0.5) } else { none }
}

test "one move every second and a half earns most of the stars, and doing nothing earns few" {
  set_time_limit(120s)
  var attended = Ride(:afternoon, 1), neglected = Ride(:afternoon, 1)
  while not attended.is_over() {
    sponge = attend(edit attended)
    for tick in 0..90 {
      attended.tick(sponge: if tick < 25 { sponge } else { none })
    }
  }

  run_to_end(edit neglected)
  expect attended.stars() >= 27 and neglected.stars() <= 15
}

fn meddle(edit rng: Rng, edit ride: Ride) {
  aim = Vector.polar(rng.float() * tau, rng.float().sqrt() * 330.0)
  match rng.below(3) {
    0 => _ = ride.pop(aim) catch _ {}
    1 => ride.start_blowing(aim) catch _ {}
    else => ride.start_blowing(rng.choice(ride.at_stage(:riding))?.at else aim) catch _ {}
  }
}

// A child's space changes when it ends or is divided. Unless they're cornered at the rim, the only
// other way is to be squeezed through one of two walls that are closing on them.
fn expect_no_slips(before: [Child], cells_before: [Int], after: Ride) {
  for index, child in after.children {
    was = before[index]
    if was.stage != :riding or child.stage != :riding or child.space == was.space { continue }
    is_new = child.space is :cell(cell) and not cells_before.has(cell)
    is_pinched = after.foam.shape.films.count((_, film) => film.distance_to(child.at) < 15.0) >= 2
    expect is_new or is_pinched or not after.foam.has(was.space)
  }
}

// A plain reading of the rules for wishes, which goes by a child's place in the queue.
fn should_gain_wish_time(ride: Ride, place: Int) -> Bool {
  child = ride.children[place]
  :cell(cell) = child.space else return false
  sharers = ride.children.count(other => other.stage == :riding and other.space == child.space)
  share = ride.foam.cells[cell].area / F64(sharers)
  beside = ride.foam.walls_of(cell).map(end => ride.foam.net.right_of(end))
  is_true = [
    ride.children.get(place + 1)?.space == child.space,
    ride.children.get(place - 1)?.space == child.space,
    beside.size == 6,
    not beside.has(:outside),
  ]

  4000.0 <= share <= 14000.0 and is_true[place % 4] and child.wish_time < 8 * 60
}

fn has_won_by_themselves(child: Child) -> Bool {
  has_finished = child.stage == :done and child.turn.stars() > 0
  child.wish_time >= 8 * 60 or (has_finished and child.wish_time >= 6 * 60)
}

fn should_have_ribbon(ride: Ride, place: Int) -> Bool {
  first = place - place % 4
  sharers = if place % 4 < 2 { [first, first + 1] } else { [place, place] }
  sharers.any(sharer => has_won_by_themselves(ride.children[sharer]))
}

test "through a reckless ride, wish time and ribbons follow a plain reading of the rules" {
  set_time_limit(120s)
  var gained = [0, 0, 0, 0]
  for seed in 0..3 {
    var ride = Ride(:evening, seed), rng = random.new(seed)
    while not ride.is_over() {
      if ride.ticks % 40 == 0 { meddle(edit rng, edit ride) }

      // By chance, friends seldom meet and nobody is tucked in, so they're moved once.
      if ride.ticks == 180 { stand(edit ride, 1, ride.children[0].at + Vector { x: 1.0 }) }
      if ride.ticks == 600 { stand(edit ride, 3, Vector {}) }
      expected = List.filled_by(20, place => {
        Int(ride.children[place].wish_time) + if should_gain_wish_time(ride, place) { 1 } else { 0 }
      })

      ride.tick()
      expect ride.children.map(child => Int(child.wish_time)) == expected
      winners = List.filled_by(20, place => should_have_ribbon(ride, place))
      expect ride.children.map(child => ride.has_ribbon(child)) == winners
      expect ride.ribbons() == winners.count(has_won => has_won)
    }

    for place, child in ride.children { gained[place % 4] += child.wish_time }
  }

  expect gained.all(ticks => ticks > 0)
}

test "a reckless player can't tangle the foam, or make a child walk through a wall" {
  set_time_limit(120s)
  seed = each(0..4)
  var ride = Ride(:evening, seed), rng = random.new(seed)
  while not ride.is_over() {
    meddle(edit rng, edit ride)
    for _ in 0..40 {
      (children, cells) = (copy ride.children, ride.foam.cells.keys())
      ride.tick()
      expect_no_slips(children, cells, ride)
    }

    expect_sound(ride.foam)
    expect_children_placed(ride)
  }

  run(edit ride, 1)
  expect count_crossings(ride.foam) == 0
}

test "a player who pops everything is stopped at two cells, and the vents build the raft again" {
  set_time_limit(120s)
  seed = each(0..4)
  var ride = Ride(:morning, seed), rng = random.new(seed)
  while ride.foam.cells.size > 2 {
    film = rng.choice(ride.foam.shape.films.values()) else panic("a foam has walls")
    _ = ride.pop(film.point_at(0.5)) catch :no_wall {}
    expect_sound(ride.foam)
  }

  expect ride.pop(ride.foam.shape.films.value_at(0).point_at(0.5)) fails Refusal.last_two
  run(edit ride, 30)
  expect_sound(ride.foam)
  expect_children_placed(ride)
  expect ride.foam.cells.size > 2
}
