// Finds room for a patch beside a child, where it hides no other patch and nobody's face.
import math { tau }
import ../ride/child { Child }
import ../vector { Vector }
import ./shapes { view_width }

// This is half of the width and the height that a child and their ring take up.
const half_child = Vector { x: 25.0, y: 25.0 }

// While the pool has the keyboard's focus, only a circle of it shows.
const view_radius = view_width / 2.0

// Patches are tried in rings round a child, and the last of those is beyond the view.
const tries_a_ring = 48
const ring_gap = 12.0
const rings = 64

// A label that has moved aside only goes back when it has this much to spare, or it would flicker.
const slack = Vector { x: 5.0, y: 5.0 }

// An oblong of the picture. For a label, `angle` is the way round from its child.
pub data Patch { center: Vector, half: Vector, angle: F64 = 0.0 }

pub fn patch_under(child: Child) -> Patch { Patch { center: child.at, half: half_child } }

// Finds a patch for one of a child's labels, and adds it to those that are `taken`. `angle` is
// where the label usually goes, and `was` is where it went in the last frame.
pub fn take_room(
  edit taken: List<Patch>,
  child: Child,
  half: Vector,
  angle: F64,
  was: Patch?,
) -> Patch {
  patch = find_room(taken, child, patch_beside(child, half, angle), was)
  taken.push(patch)
  patch
}

// The free patch that's nearest to a child, and then nearest to where the label was or usually is.
// If the whole view were full, labels would overlap rather than stop the ride.
fn find_room(taken: [Patch], child: Child, usual: Patch, was: Patch?) -> Patch {
  others = taken.filter(patch => patch.center != child.at)
  can_go_back = Patch { ..usual, half: usual.half + slack }.is_clear_of(others)
  first_angle = if was is some(patch) and not can_go_back { patch.angle } else { usual.angle }
  for ring in 0..rings {
    for step in 0..tries_a_ring {
      turn = F64((step + 1) / 2) * tau / F64(tries_a_ring)
      angle = first_angle + if step % 2 == 0 { turn } else { -turn }
      patch = patch_beside(child, usual.half, angle, gap: F64(ring) * ring_gap)
      if patch.is_in_view() and patch.is_clear_of(taken) { return patch }
    }
  }

  usual
}

// As the angle goes round, the patch slides along the four sides of a square round the child.
fn patch_beside(child: Child, half: Vector, angle: F64, gap: F64 = 0.0) -> Patch {
  reach = half_child + half + Vector { x: 1.0 + gap, y: 1.0 + gap }
  way = Vector.polar(angle, 1.0)
  offset = Vector { x: way.x * reach.x, y: way.y * reach.y } / max(way.x.abs(), way.y.abs())
  Patch { center: child.at + offset, half, angle: way.angle() }
}

pub fn Patch.is_clear_of(self, others: [Patch]) -> Bool {
  others.all(other => {
    (apart, room) = (other.center - @center, other.half + @half)
    apart.x.abs() >= room.x or apart.y.abs() >= room.y
  })
}

fn Patch.is_in_view(self) -> Bool {
  (Vector { x: @center.x.abs(), y: @center.y.abs() } + @half).length() <= view_radius
}

pub fn Patch.nearest_to(self, point: Vector) -> Vector {
  offset = point - @center
  @center + Vector { x: offset.x.clamp(-@half.x, @half.x), y: offset.y.clamp(-@half.y, @half.y) }
}
