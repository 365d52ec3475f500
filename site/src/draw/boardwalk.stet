// The children who aren't in the pool: in the queue, in mid-leap, or watching after their turn.
import browser
import math { pi }
import ../foam/motion { pool_radius }
import ../ride/child { Child }
import ../ride/gate { gate_angle, leap_ticks }
import ../ride/ride { Ride }
import ../vector { Vector }
import ./figure { draw_figure }
import ./shapes { Pen, disc, stroke }
import ./stars { draw_stars, expression_after }

const boardwalk_middle = pool_radius + 33.0
const spacing = 0.105
const float_seconds = 1.5

// Places are counted from the gate. The queue is on one side of it, and those who have finished are
// on the other.
fn boardwalk(place: F64) -> Vector { Vector.polar(gate_angle + place * spacing, boardwalk_middle) }

fn eased(share: F64) -> F64 { (1.0 - (share.clamp(0.0, 1.0) * pi).cos()) / 2.0 }

pub fn draw_queue(pen: Pen, ride: Ride, time: F64) {
  first = ride.children.find_where(child => child.stage == :queuing) else return

  // During each leap, everyone shuffles forward.
  leaper = ride.children.first_where(child => child.stage == :leaping)
  shuffle = if leaper is some(child) { 1.0 - eased(share_of_leap(ride, child)) } else { 0.0 }
  for place, child in ride.children[first..] {
    draw_figure(pen, child.look, :content, boardwalk(F64(place) + shuffle), 0.95, time)
  }
}

fn share_of_leap(ride: Ride, child: Child) -> F64 {
  F64(ride.ticks - child.since) / F64(leap_ticks)
}

pub fn draw_leaper(pen: Pen, ride: Ride, child: Child, time: F64) {
  leap = share_of_leap(ride, child)
  at = boardwalk(0.0).mix(child.at, leap)
  draw_figure(pen, child.look, :delighted, at, 1.1 + (leap * pi).sin(), time)
}

// A child floats out of the pool in a little bubble, and joins those who finished before them.
pub fn draw_finished(pen: Pen, ride: Ride, time: F64) {
  finished = ride.at_stage(:done).sorted_by(child => child.since)
  for place, child in finished {
    share = eased(ride.seconds_since(child) / float_seconds)
    at = child.at.mix(boardwalk(-1.3 - F64(place)), share)
    size = 0.95 + 0.8 * (share * pi).sin()
    stars = child.turn.stars()
    draw_figure(
      pen,
      child.look,
      expression_after(stars),
      at,
      size,
      time,
      has_ribbon: ride.has_ribbon(child),
    )
    if share < 1.0 {
      disc(pen, at, 24.0 * size, "rgb(200 230 255 / 0.2)")
      stroke(pen, 1.5, "rgb(255 255 255 / 0.7)")
    }

    draw_stars(pen, stars, at + Vector { y: 16.0 * size }, 5.5 * size)
  }
}
