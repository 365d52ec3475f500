// Where a child lands on jumping in from the gate.
import math { pi }
import random { Rng }
import ../foam/foam { Foam }
import ../foam/motion { pool_radius }
import ../vector { Vector }
import ./child { Child, count_in }
import ./turn { least_room, mood_in, most_room }

// The gate is at the bottom of the picture.
pub const gate_angle = pi / 2.0

// A child is in the air for this long.
pub const leap_ticks = 33

// Every fourth child is too eager to aim, and lands in the water. So does one who finds no cell
// free. The second of two friends tries for a cell beside the first's.
pub fn landing_place(edit rng: Rng, foam: Foam, children: [Child], index: Int) -> Vector {
  if index % 4 == 1 and place_beside(foam, children, children[index - 1]) is some(place) {
    return place
  }

  if index % 4 != 3 and rng.choice(free_places(foam, children)) is some(place) { return place }
  open_water(foam, children)
}

// The middle of each empty cell that would be cozy.
fn free_places(foam: Foam, children: [Child]) -> List<Vector> {
  foam.cells.filter_map((id, cell) => {
    if is_free(foam, children, id) and will_stay_cozy(cell.area) { cell.center } else { none }
  })
}

fn is_free(foam: Foam, children: [Child], cell: Int) -> Bool {
  count_in(children, cell) == 0 and foam.space_at(foam.cells[cell].center) == :cell(cell)
}

fn will_stay_cozy(area: F64) -> Bool { least_room * 1.2 < area < most_room * 0.9 }

// The middle of a free cozy cell that shares a wall with a friend's. It's best if that will stay
// cozy, and then if the wall is long, since a short one may close up during the leap.
fn place_beside(foam: Foam, children: [Child], friend: Child) -> Vector? {
  :cell(home) = friend.space else return none
  neighbors = foam.walls_of(home).filter_map(end => {
    :cell(id) = foam.net.right_of(end) else return none
    cell = foam.cells[id]
    is_cozy = mood_in(:cell(id), cell.area) == :cozy
    if is_cozy and is_free(foam, children, id) {
      (cell, foam.shape.film(end).length())
    } else {
      none
    }
  })

  (best, _) =
    try neighbors.max_by(((cell, wall_length)) => (will_stay_cozy(cell.area), wall_length))
  best.center
}

// The place along the rim that's furthest from walls and children, with a liking for the gate.
fn open_water(foam: Foam, children: [Child]) -> Vector {
  places =
    List.filled_by(24, step => Vector.polar(gate_angle + F64(step) * pi / 12.0, pool_radius - 32.0))
  places.max_by(place => openness(foam, children, place) + place.y * 0.02)
    else panic("there are 24")
}

fn openness(foam: Foam, children: [Child], place: Vector) -> F64 {
  if foam.space_at(place) != :outside { return 0.0 }
  var room = min(foam.shape.clearance(place), 60.0)
  for child in children {
    if child.stage == :riding { room = min(room, child.at.distance_to(place)) }
  }

  room
}
