// What the player's tools look like, and the spray from a wall that has popped.
import browser
import math { tau }
import ../foam/film { Film }
import ../foam/foam { Foam }
import ../hand { Tool }
import ../ride/blowing { child_near }
import ../ride/ride { Ride }
import ../ride/wear { sponge_reach }
import ../vector { Vector }
import ./bubbles { soap_color, trace_film }
import ./shapes { Pen, disc, gold, scatter, star, stroke, trace_arc, trace_lines }

pub const spray_seconds = 0.7

// `born` is the page's time when the film popped.
pub data Spray { film: Film, born: F64 }

pub fn draw_spray(pen: Pen, spray: Spray, time: F64) {
  age = ((time - spray.born) / spray_seconds).clamp(0.0, 1.0)
  if age < 0.25 {
    trace_film(pen, spray.film)
    stroke(pen, 3.0 + 40.0 * age, "rgb(255 255 255 / {(0.8 - 3.2 * age).to_fixed(2)})")
  }

  flown = 1.0 - (1.0 - age).powi(3)
  for index in 0..spray.film.links() * 4 + 4 {
    flight = Vector.polar(scatter(index + 40) * tau, (8.0 + 34.0 * scatter(index + 80)) * flown)
    at = spray.film.point_at(scatter(index)) + flight
    disc(pen, at, 3.2 * (1.0 - age), soap_color(F64(index), 0.9, lightness: 88))
  }
}

// Shows what a press would do.
pub fn draw_tool(pen: Pen, ride: Ride, tool: Tool, aim: Vector, is_pressing: Bool, time: F64) {
  claim if tool == :pop { draw_pin(ride: ride, aim: aim) called } else { draw_pin never called }

  match tool {
    :blow => if not is_pressing { draw_wand(pen, ride, aim) }
    :pop => draw_pin(pen, ride, aim)
    :rewet => draw_sponge(pen, aim, is_pressing, time)
  }
}

fn draw_wand(pen: Pen, ride: Ride, aim: Vector) {
  claim trace_arc(center: child_near(ride.children, aim)?.at else aim) called

  child = child_near(ride.children, aim)
  trace_arc(pen, child?.at else aim, if child is none { 20.0 } else { 38.0 })
  pen.fill_style = "rgb(210 240 255 / 0.14)"
  pen.fill()
  pen.set_line_dash([3.0, 6.0])
  stroke(pen, 2.0, "white")
  pen.set_line_dash(List<F64>())
}

// Lights up the wall that would pop, and the cells that it parts.
fn draw_pin(pen: Pen, ride: Ride, aim: Vector) {
  // `Ride.pop` claims to pop this same wall.
  claim if ride.wall_near(aim) is some(wall) {
    trace_film(film: ride.foam.shape.films[wall]) called and trace_film.calls.size == 1
  } else {
    trace_film never called
  }

  claim before Foam.outline(_, cell) {
    ride.wall_near(aim) is some(wall)
      and (ride.foam.net.left_of(wall) == :cell(cell)
        or ride.foam.net.right_of(wall) == :cell(cell))
  }

  if ride.wall_near(aim) is some(wall) {
    for end in [wall, -wall] {
      :cell(cell) = ride.foam.net.left_of(end) else continue
      trace_lines(pen, ride.foam.outline(cell))
      pen.fill_style = "rgb(255 255 255 / 0.17)"
      pen.fill()
    }

    trace_film(pen, ride.foam.shape.films[wall])
    stroke(pen, 13.0, "rgb(255 255 255 / 0.3)")
    stroke(pen, 6.0, "white")
  }

  star(pen, aim, 11.0, gold, points: 4)
}

fn draw_sponge(pen: Pen, aim: Vector, is_pressing: Bool, time: F64) {
  claim disc(center: aim, radius: sponge_reach) called

  disc(
    pen,
    aim,
    sponge_reach,
    if is_pressing { "rgb(120 225 255 / 0.3)" } else { "rgb(120 225 255 / 0.12)" },
  )
  stroke(pen, 2.0, "rgb(160 235 255 / 0.9)")
  if not is_pressing { return }
  for index in 0..14 {
    age = (time * 1.8 + scatter(index)).floor_mod(1.0)
    trace_arc(
      pen,
      aim + Vector.polar(F64(index) * 2.4, sponge_reach * age),
      5.0 * (1.0 - age) + 1.0,
    )
    stroke(pen, 1.2, "rgb(255 255 255 / 0.8)")
  }
}
