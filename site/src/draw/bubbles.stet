// The foam: its cells, its films and the junctions where they meet.
import browser
import math { pi, tau }
import ../foam/cell { Cell }
import ../foam/film { Film }
import ../foam/foam { Foam }
import ../ride/wear { thin }
import ../vector { Vector }
import ./shapes { Pen, alarm, disc, gold, scatter, stroke, trace_curve, trace_lines }

// A film that's drier than this turns gold, some time before it turns red.
const drying = 0.5

// Light comes from the top left.
const toward_light = Vector { x: -0.6, y: -0.8 }

// `time` is in seconds, and makes the colors swirl.
pub fn draw_foam(pen: Pen, foam: Foam, time: F64) {
  for id, cell in foam.cells {
    draw_cell(pen, foam.outline(id), cell, scatter(id) * tau + time * 0.25)
  }

  sheen = rainbow(pen, time)
  for wall, film in foam.shape.films {
    trace_film(pen, film)
    if foam.net.is_thread(wall) {
      stroke(pen, 1.2, "rgb(255 255 255 / 0.6)")
    } else {
      stroke_film(pen, film.wetness, sheen, time)
    }
  }

  for end, _ in foam.net.knots.next {
    disc(pen, foam.shape.bead(end, 0).at + foam.shape.heading(end) * 1.6, 2.0, "#f4fbff")
  }
}

pub fn trace_film(pen: Pen, film: Film) { trace_curve(pen, film.beads.map(bead => bead.at)) }

// A dome of soap is clear in the middle, and colored where it's seen at a slant.
fn draw_cell(pen: Pen, outline: [Vector], cell: Cell, swirl: F64) {
  radius = (max(cell.area, 1.0) / pi).sqrt()
  bright = cell.center + toward_light * (radius * 0.3)
  dome =
    pen.create_radial_gradient(bright.x, bright.y, 0, cell.center.x, cell.center.y, radius * 1.25)
  dome.add_color_stop(0, "rgb(200 235 255 / 0.1)")
  dome.add_color_stop(0.45, soap_color(swirl, 0.13))
  dome.add_color_stop(0.72, soap_color(swirl + 0.7, 0.36))
  dome.add_color_stop(1, soap_color(swirl + 1.7, 0.72))
  trace_lines(pen, outline)
  pen.fill_style = dome
  pen.fill()
  draw_highlights(pen, outline, cell.center, radius)
}

// The lanterns' reflections keep inside the nearest wall, so that they suit a cell of any shape.
fn draw_highlights(pen: Pen, outline: [Vector], center: Vector, radius: F64) {
  var inner = radius
  for point in outline { inner = min(inner, point.distance_to(center)) }
  angle = toward_light.angle()
  pen.begin_path()
  pen.arc(center.x, center.y, inner * 0.82, angle - 0.42, angle + 0.2)
  stroke(pen, inner * 0.085, "rgb(255 255 255 / 0.5)")
  disc(
    pen,
    center + Vector.polar(angle + 0.42, inner * 0.82),
    inner * 0.045,
    "rgb(255 255 255 / 0.6)",
  )
  pen.begin_path()
  pen.arc(center.x, center.y, inner * 0.85, angle + pi - 0.4, angle + pi + 0.4)
  stroke(pen, inner * 0.05, "rgb(255 255 255 / 0.14)")
}

// Runs from mint through blue to pink and back. Warm colors are kept for films that are drying.
pub fn soap_color(swirl: F64, alpha: F64, lightness: Int = 72) -> Text {
  "hsl({(245.0 + 85.0 * swirl.sin_full_range()).to_fixed(0)} 100% {lightness}% / {alpha})"
}

fn rainbow(pen: Pen, time: F64) -> CanvasGradient {
  reach = Vector.polar(time * 0.15, 340.0)
  sheen = pen.create_linear_gradient(-reach.x, -reach.y, reach.x, reach.y)
  for step in 0..=16 {
    sheen.add_color_stop(
      F64(step) / 16.0,
      soap_color(F64(step) * 1.3 + time * 0.7, 1.0, lightness: 87),
    )
  }

  sheen
}

fn stroke_film(pen: Pen, wetness: F64, sheen: CanvasGradient, time: F64) {
  width = 1.4 + 2.2 * wetness
  if wetness < thin {
    stroke(pen, 9.0, "rgb(255 60 90 / {(0.3 + 0.18 * (time * 7.0).sin_full_range()).to_fixed(2)})")
    pen.set_line_dash([5.0, 5.0])
    stroke(pen, 2.4, alarm)
    pen.set_line_dash(List<F64>())
  } else if wetness < drying {
    stroke(pen, width + 4.0, "rgb(255 190 70 / 0.16)")
    stroke(pen, width, gold)
  } else {
    stroke(pen, width + 5.0, "rgb(200 230 255 / 0.13)")
    pen.line_width = width
    pen.stroke_style = sheen
    pen.stroke()
  }
}
