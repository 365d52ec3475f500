// Where a child lands on jumping in from the gate.
import math { pi }
import random { Rng }
import ../foam/foam { Foam }
import ../foam/motion { pool_radius }
import ../vector { Vector }
import ./child { Child, count_in }
import ./turn { least_room, mood_in, most_room }
import ./wish { friend_ahead_of }

// The gate is at the bottom of the picture.
pub const gate_angle = pi / 2.0

// A child is in the air for this long.
pub const leap_ticks = 33

// Where the child at this place in the queue lands. The second of two friends tries for a cell
// beside the first's. Anyone who finds no cell free lands in the water.
pub fn landing_point(edit rng: Rng, foam: Foam, children: [Child], place: Int) -> Vector {
  if friend_ahead_of(children, place) is some(friend)
      and point_beside(foam, children, friend) is some(point) {
    return point
  }

  if not is_too_eager(place) and rng.choice(free_points(foam, children)) is some(point) {
    return point
  }

  roomiest_water(foam, children)
}

// Every fourth child jumps without aiming for a cell.
fn is_too_eager(place: Int) -> Bool { place % 4 == 3 }

// The middle of each empty cell that would be cozy.
fn free_points(foam: Foam, children: [Child]) -> List<Vector> {
  foam.cells.filter_map((id, cell) => {
    if is_free(foam, children, id) and will_stay_cozy(cell.area) { cell.center } else { none }
  })
}

fn is_free(foam: Foam, children: [Child], cell: Int) -> Bool {
  count_in(children, cell) == 0 and foam.space_at(foam.cells[cell].center) == :cell(cell)
}

fn will_stay_cozy(area: F64) -> Bool { least_room * 1.2 < area < most_room * 0.9 }

// The middle of a free cozy cell that shares a wall with a friend's. It's best if that will stay
// cozy, and then if the wall is long, since a short one may close up during the leap.
fn point_beside(foam: Foam, children: [Child], friend: Child) -> Vector? {
  :cell(home) = friend.space else return none
  neighbors = foam.walls_of(home).filter_map(end => {
    :cell(id) = foam.net.right_of(end) else return none
    cell = foam.cells[id]
    is_cozy = mood_in(:cell(id), cell.area) == :cozy
    if is_cozy and is_free(foam, children, id) {
      (cell, foam.shape.film(end).length())
    } else {
      none
    }
  })

  (best, _) =
    try neighbors.max_by(((cell, wall_length)) => (will_stay_cozy(cell.area), wall_length))
  best.center
}

// The point along the rim that's furthest from walls and children, with a liking for the gate.
fn roomiest_water(foam: Foam, children: [Child]) -> Vector {
  points =
    List.filled_by(24, step => Vector.polar(gate_angle + F64(step) * pi / 12.0, pool_radius - 32.0))
  points.max_by(point => openness(foam, children, point) + point.y * 0.02)
    else panic("there are 24")
}

fn openness(foam: Foam, children: [Child], point: Vector) -> F64 {
  if foam.space_at(point) != :outside { return 0.0 }
  var room = min(foam.shape.clearance(point), 60.0)
  for child in children {
    if child.stage == :riding { room = min(room, child.at.distance_to(point)) }
  }

  room
}
