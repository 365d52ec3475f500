// Where the labels round each child go, so that none hides another or anyone's face.
import math { pi, tau }
import ../ride/child { Child }
import ../ride/ride { Ride }
import ../vector { Vector }
import ./shapes { view_width }

// Each of these is half of a width and a height. A label's grows with the lettering.
const half_sign = Vector { x: 12.0, y: 12.0 }
const half_plate = Vector { x: 29.0, y: 12.0 }
const half_tag = Vector { x: 42.0, y: 9.5 }
const half_child = Vector { x: 25.0, y: 25.0 }

// While the pool has the keyboard's focus, only a circle of it shows.
const view_radius = view_width / 2.0

// Patches are tried in rings round a child, and the last of those is beyond the view.
const tries_a_ring = 48
const ring_gap = 12.0
const rings = 64

// A label that has moved aside only goes back when it has this much to spare, or it would flicker.
const slack = Vector { x: 5.0, y: 5.0 }

// An oblong of the picture. For a label, `angle` is the way round from its child.
pub data Patch { center: Vector, half: Vector, angle: F64 = 0.0 }

// The sign shows a child's wish, and the plate has their name. The tag says what's wrong, and takes
// no room while they're cozy.
pub data Labels { name: Text, sign: Patch, plate: Patch, tag: Patch }

// Gives the labels of those in the pool, in their order. `last` is the answer for the last frame.
pub fn lay_out_labels(ride: Ride, lettering: F64, last: [Labels]) -> List<Labels> {
  claim result.size == ride.at_stage(:riding).size

  riders = ride.at_stage(:riding)
  var taken = riders.map(child => Patch { center: child.at, half: half_child })
  var laid_out = riders.map(child => Labels {
    name: child.name,
    sign: patch_beside(child, half_sign * lettering, pi),
    plate: patch_beside(child, half_plate * lettering, pi / 2.0),
    tag: patch_beside(child, half_tag * lettering, -pi / 2.0),
  })

  was = riders.map(child => last.first_where(labels => labels.name == child.name))
  for index, edit labels in laid_out {
    settle(edit labels.sign, edit taken, riders[index], was[index]?.sign)
    settle(edit labels.plate, edit taken, riders[index], was[index]?.plate)
  }

  // Tags come and go, so they fit round the others and never move them.
  for index, edit labels in laid_out {
    if ride.mood_of(riders[index]) == :cozy { continue }
    settle(edit labels.tag, edit taken, riders[index], was[index]?.tag)
  }

  laid_out
}

fn settle(edit label: Patch, edit taken: List<Patch>, child: Child, was: Patch?) {
  label = find_room(taken, child, label, was)
  taken.push(label)
}

// The free patch that's nearest to a child, and then nearest to where the label was or usually is.
// If the whole view were full, labels would overlap rather than stop the ride.
fn find_room(taken: [Patch], child: Child, usual: Patch, was: Patch?) -> Patch {
  others = taken.filter(patch => patch.center != child.at)
  can_go_back = Patch { ..usual, half: usual.half + slack }.is_clear_of(others)
  first_angle = if was is some(patch) and not can_go_back { patch.angle } else { usual.angle }
  for ring in 0..rings {
    for step in 0..tries_a_ring {
      turn = F64((step + 1) / 2) * tau / F64(tries_a_ring)
      angle = first_angle + if step % 2 == 0 { turn } else { -turn }
      patch = patch_beside(child, usual.half, angle, gap: F64(ring) * ring_gap)
      if patch.is_in_view() and patch.is_clear_of(taken) { return patch }
    }
  }

  usual
}

// As the angle goes round, the patch slides along the four sides of a square round the child.
fn patch_beside(child: Child, half: Vector, angle: F64, gap: F64 = 0.0) -> Patch {
  reach = half_child + half + Vector { x: 1.0 + gap, y: 1.0 + gap }
  way = Vector.polar(angle, 1.0)
  offset = Vector { x: way.x * reach.x, y: way.y * reach.y } / max(way.x.abs(), way.y.abs())
  Patch { center: child.at + offset, half, angle: way.angle() }
}

pub fn Patch.is_clear_of(self, others: [Patch]) -> Bool {
  others.all(other => {
    (apart, room) = (other.center - @center, other.half + @half)
    apart.x.abs() >= room.x or apart.y.abs() >= room.y
  })
}

fn Patch.is_in_view(self) -> Bool {
  (Vector { x: @center.x.abs(), y: @center.y.abs() } + @half).length() <= view_radius
}

pub fn Patch.nearest_to(self, point: Vector) -> Vector {
  offset = point - @center
  @center + Vector { x: offset.x.clamp(-@half.x, @half.x), y: offset.y.clamp(-@half.y, @half.y) }
}
