// The children, and how they keep their footing as the walls move round them.
import random { Rng }
import ../foam/film { longest_link }
import ../foam/foam { Foam }
import ../foam/knots { Space }
import ../foam/motion { pool_radius, ticks_a_second }
import ../vector { Vector }
import ./plan { Plan }
import ./turn { Mood, Turn, mood_in }
import ./wish { Wish, WishTime, wish_at }

const names: List<Text> = [
  "Ada", "Bo", "Cleo", "Dev", "Effie", "Femi", "Gus", "Hana", "Ivo", "Juno", "Kofi", "Lulu", "Milo",
  "Nia", "Otto", "Pia", "Quin", "Rui", "Suki", "Teo", "Uma", "Vik", "Wren", "Xia", "Yara", "Zed",
]

// A child backs away from a wall or another child that's nearer than this.
const wall_room = 22.0
const elbow_room = 60.0

// These are distances in one tick. A child can dodge faster than any wall can move.
const stroll = 0.6
const dodge = 4.0

// A point where a child can stand, which is never beyond the pool's rim.
pub type Footing = Vector where it.length() <= pool_radius

// A child who's leaping is still in the air, so their turn hasn't begun.
pub type Stage = queuing | leaping | riding | done

// `look` chooses their hair and clothes, and `since` is the tick at which their stage began. `at`
// is where they stand, or where they'll land.
pub data Child {
  key name: Text,
  look: Int,
  turn: Turn,
  wish: Wish,
  wish_time: WishTime = 0,
  stage: Stage = :queuing,
  since: Int = 0,
  at: Footing = Vector {},
  space: Space = :outside,
}

pub fn Child.is_waiting(self) -> Bool { @stage is :queuing | :leaping }

pub fn Child.wish_seconds(self) -> Int {
  claim result * ticks_a_second <= @wish_time < (result + 1) * ticks_a_second

  @wish_time / ticks_a_second
}

pub fn new_queue(edit rng: Rng, plan: Plan) -> List<Child> {
  claim every child in result { child.stage == :queuing and child.space == :outside }
  claim every child in result {
    child.turn.length == plan.turn * ticks_a_second
      and child.turn.enclosed == 0
      and not child.turn.is_over()
  }

  claim result.size == plan.children
  claim every place, child in result { child.wish == wish_at(place) and child.wish_time == 0 }

  first_look = rng.below(1000)
  var children = List<Child>()
  for index, name in rng.sample(names, plan.children) {
    turn = Turn(plan.turn * ticks_a_second)
    children.push(Child { name, look: first_look + index, turn, wish: wish_at(index) })
  }

  children
}

pub fn count_in(children: [Child], cell: Int) -> Int {
  children.count(child => child.space == :cell(cell))
}

// Children who are in one cell share its room equally.
pub fn room_in(foam: Foam, children: [Child], cell: Int) -> F64 {
  foam.cells[cell].area / F64(max(count_in(children, cell), 1))
}

pub fn mood_of(foam: Foam, children: [Child], child: Child) -> Mood {
  claim (result == :outside) == (child.space == :outside)

  room = if child.space is :cell(cell) { room_in(foam, children, cell) } else { 0.0 }
  mood_in(child.space, room)
}

// Where a child is after one tick. They never step over the rim, and only step through a wall when
// it has cornered them there.
pub fn next_position(foam: Foam, children: [Child], child: Child) -> Footing {
  next = if cornering_wall(foam, child) is some(wall) {
    child.at + (wall - child.at).with_length(dodge)
  } else {
    walk(foam, children, child)
  }

  Footing.of(next) else child.at
}

// The nearest point of a wall, if a child who's outside has no room to back away from it. Were they
// to wait at the rim, it could press too close for a bubble to fit round them.
fn cornering_wall(foam: Foam, child: Child) -> Vector? {
  if child.space != :outside { return none }
  wall = foam.shape.films[foam.shape.nearest_wall(child.at)].nearest_to(child.at)
  refuge = child.at + away_from(wall, child.at, wall_room)
  if refuge.length() > pool_radius { wall } else { none }
}

fn walk(foam: Foam, children: [Child], child: Child) -> Vector {
  drift = toward_middle(foam, child) + away_from_others(children, child)
  step = (drift.limited_to(2.0 * stroll) + away_from_walls(foam, child.at)).limited_to(dodge)
  if foam.space_at(child.at + step) == child.space { child.at + step } else { child.at }
}

// A child in a cell makes for its middle, and one outside just keeps off the pool's rim.
fn toward_middle(foam: Foam, child: Child) -> Vector {
  target = match child.space {
    :cell(cell) => foam.cells[cell].center
    :outside => child.at.limited_to(pool_radius - wall_room)
  }

  ((target - child.at) * 0.05).limited_to(stroll)
}

fn away_from_others(children: [Child], child: Child) -> Vector {
  var push = Vector {}
  for other in children {
    if other.stage == :riding and other.space == child.space {
      push += away_from(other.at, child.at, elbow_room) * 0.1
    }
  }

  push
}

fn away_from_walls(foam: Foam, at: Vector) -> Vector {
  var push = Vector {}
  for _, film in foam.shape.films {
    is_far = film.start().distance_to(at) > F64(film.links()) * longest_link + wall_room
    if is_far { continue }

    // Squaring lets the nearest wall win when several are near.
    away = away_from(film.nearest_to(at), at, wall_room)
    push += away * (away.length() / wall_room)
  }

  push
}

fn away_from(thing: Vector, at: Vector, room: F64) -> Vector {
  (at - thing).with_length(max(room - thing.distance_to(at), 0.0))
}
