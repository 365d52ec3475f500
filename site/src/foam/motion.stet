// The forces on the walls. Each film pulls itself tight, and is pushed by the air on either side.
// Round bubbles, and walls that meet at 120 degrees, come from just those two.
import ../vector { Vector }
import ./cell { Cell, pressure_in }
import ./film { Bead, Film }
import ./knots { End }
import ./net { Net }
import ./shape { Shape }

pub const ticks_a_second = 60
pub const tick_seconds = 1.0 / F64(ticks_a_second)
pub const pool_radius = 330.0

pub const tension = 6000.0
const drag = 5.0

// No wall moves more than two units in a tick, so none can jump over another or over a child.
pub const top_speed = 120.0

// The pool is a shallow dish, which keeps the raft in the middle, and its rim is springy.
const dish_slope = 0.4
const rim_stiffness = 900.0

// Tension doesn't stop a bead from sliding along its film, so this draws it to the middle.
const evenness = 300.0

// A junction has half a link's weight from each of its three films.
const junction_mass = 1.5

// A wall that's shorter than this may flip.
const flip_length = 6.0

pub fn move_walls(edit shape: Shape, net: Net, cells: Map<Int, Cell>) {
  var pulls = Map<End, Vector>()
  for wall, edit film in shape.films {
    excess = pressure_in(cells, net.left_of(wall)) - pressure_in(cells, net.right_of(wall))
    (on_start, on_finish) = move_inner_beads(edit film, excess)
    pulls.get_or_insert(junction_of(net, wall), Vector {}) += on_start
    pulls.get_or_insert(junction_of(net, -wall), Vector {}) += on_finish
  }

  for end, pull in pulls {
    shape.move_junction(net, end, pushed(shape.bead(end, 0), pull / junction_mass))
  }

  for _, edit film in shape.films { film.respace() }
}

// A junction is known by the least of its three ends.
fn junction_of(net: Net, end: End) -> End {
  second = net.next(end)
  min(end, min(second, net.next(second)))
}

// `excess` is how much higher the pressure is on the film's left. Returns the forces on the film's
// first and last beads, which it shares with other films.
fn move_inner_beads(edit film: Film, excess: F64) -> (Vector, Vector) {
  var behind = link_forces(film.link(0), excess)
  on_start = behind.push + behind.pull
  for index in 1..film.links() {
    ahead = link_forces(film.link(index), excess)
    evening = (ahead.pull + behind.pull).with_length(evenness) * (ahead.length - behind.length)
    force = ahead.push + ahead.pull + behind.push - behind.pull + evening
    film.beads[index] = pushed(film.beads[index], force)
    behind = ahead
  }

  (on_start, behind.push - behind.pull)
}

// A link pulls its two beads together, and passes half of the air's push to each.
data LinkForces { length: F64, pull: Vector, push: Vector }

fn link_forces(link: Vector, excess: F64) -> LinkForces {
  LinkForces {
    length: link.length(),
    pull: link.with_length(tension),
    push: link.turned_left() * (-excess / 2.0),
  }
}

fn pushed(bead: Bead, acceleration: Vector) -> Bead {
  total = acceleration + pool_push(bead.at) - bead.velocity * drag
  velocity = (bead.velocity + total * tick_seconds).limited_to(top_speed)
  Bead { at: bead.at + velocity * tick_seconds, velocity }
}

fn pool_push(at: Vector) -> Vector {
  at * -dish_slope + (at.limited_to(pool_radius - 6.0) - at) * rim_stiffness
}

// Whether a wall has shrunk to nearly nothing, and its neighbors would pull it open the other way.
pub fn should_flip(shape: Shape, net: Net, wall: End) -> Bool {
  film = shape.films[wall]
  if film.links() > 1 or film.length() > flip_length or net.is_loop(wall) { return false }
  (near_left, near_right) = headings_beside(shape, net, wall)
  (far_right, far_left) = headings_beside(shape, net, -wall)
  lengthwise = (near_left + near_right - far_left - far_right).length()
  sideways = (near_left + far_left - near_right - far_right).length()
  sideways > lengthwise
}

// The directions of the other two walls at an end's junction. They're taken from the middle of the
// short wall, which a flip doesn't move, so that it's never flipped straight back.
fn headings_beside(shape: Shape, net: Net, end: End) -> (Vector, Vector) {
  middle = shape.films[end.abs()].point_at(0.5)
  (second, third) = (shape.bead(net.next(end), 1).at, shape.bead(net.next(net.next(end)), 1).at)
  ((second - middle).with_length(1.0), (third - middle).with_length(1.0))
}
