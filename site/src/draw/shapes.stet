// Small shapes that all the drawings share.
import browser
import math { pi, tau }
import ../vector { Vector }

pub type Pen = CanvasRenderingContext2D

// The pool's canvas and the saved portrait show a square this wide, with zero in its middle.
pub const view_width = 800.0

pub const gold = "#ffd166"
pub const cream = "#fff4dc"
pub const night = "#171233"
pub const alarm = "#ff5d6c"
pub const ribbon_blue = "#2f6bff"

// Sizes a canvas for a view that's `width` by `height`, with zero in its middle, and wipes it.
pub fn fresh_pen(canvas: HTMLCanvasElement, width: F64, height: F64, scale: F64) -> Pen? {
  (across, down) = ((width * scale).to_int_clamped(), (height * scale).to_int_clamped())
  if canvas.width != across or canvas.height != down {
    canvas.width = across
    canvas.height = down
  }

  pen = try canvas.get_context("2d")
  pen.reset_transform()
  pen.clear_rect(0, 0, across, down)
  pen.translate(F64(across) / 2.0, F64(down) / 2.0)
  pen.scale(scale, scale)
  pen.line_cap = :round
  pen.line_join = :round
  pen
}

pub fn disc(pen: Pen, center: Vector, radius: F64, color: Str) {
  pen.begin_path()
  pen.arc(center.x, center.y, radius, 0, tau)
  pen.fill_style = color
  pen.fill()
}

pub fn oval(pen: Pen, center: Vector, across: F64, down: F64, color: Str) {
  pen.begin_path()
  pen.ellipse(center.x, center.y, across, down, 0, 0, tau)
  pen.fill_style = color
  pen.fill()
}

// Fades from a color in the middle to nothing at the edge. `hsl` is as in "40 100% 80%".
pub fn glow(pen: Pen, center: Vector, radius: F64, hsl: Str, strength: F64) {
  light = pen.create_radial_gradient(center.x, center.y, 0, center.x, center.y, radius)
  light.add_color_stop(0, "hsl({hsl} / {strength})")
  light.add_color_stop(1, "hsl({hsl} / 0)")
  pen.fill_style = light
  pen.fill_rect(center.x - radius, center.y - radius, 2.0 * radius, 2.0 * radius)
}

// Strokes the path that has been traced.
pub fn stroke(pen: Pen, width: F64, color: Str) {
  pen.line_width = width
  pen.stroke_style = color
  pen.stroke()
}

pub fn trace_arc(pen: Pen, center: Vector, radius: F64, from: F64 = 0.0, turn: F64 = tau) {
  pen.begin_path()
  pen.arc(center.x, center.y, radius, from, from + turn)
}

pub fn trace_lines(pen: Pen, points: [Vector]) {
  pen.begin_path()
  for point in points { pen.line_to(point.x, point.y) }
}

// A smooth curve from the first point to the last, which is pulled toward those between.
pub fn trace_curve(pen: Pen, points: [Vector]) {
  pen.begin_path()
  for index, point in points {
    if index == 0 or index == points.size - 1 {
      pen.line_to(point.x, point.y)
    } else {
      middle = point.mix(points[index + 1], 0.5)
      pen.quadratic_curve_to(point.x, point.y, middle.x, middle.y)
    }
  }
}

// A star with five points, or a glint with four thin ones.
pub fn star(pen: Pen, center: Vector, radius: F64, color: Str, points: Int = 5) {
  waist = radius * if points == 5 { 0.48 } else { 0.2 }
  corners = List.filled_by(2 * points, index => {
    center + Vector.polar(
      F64(index) * pi / F64(points) - pi / 2.0,
      if index % 2 == 0 { radius } else { waist },
    )
  })

  trace_lines(pen, corners)
  pen.fill_style = color
  pen.fill()
}

// A winner's ribbon, which is a pleated disc with two tails. It has a pale edge, to show on
// anything.
pub fn rosette(pen: Pen, center: Vector, radius: F64) {
  for side in [-1.0, 1.0] {
    tail = [(0.0, 0.3), (0.7, 0.3), (1.0, 1.4), (0.6, 1.25), (0.3, 1.6)]
    trace_lines(pen, tail.map(((x, y)) => center + Vector { x: side * x, y } * radius))
    fill_ribbon(pen, radius)
  }

  pleats = List.filled_by(24, index => {
    center + Vector.polar(F64(index) * tau / 24.0, radius * if index % 2 == 0 { 1.0 } else { 0.86 })
  })

  trace_lines(pen, pleats)
  fill_ribbon(pen, radius)
  disc(pen, center, radius * 0.42, cream)
}

fn fill_ribbon(pen: Pen, radius: F64) {
  pen.close_path()
  stroke(pen, radius * 0.22, cream)
  pen.fill_style = ribbon_blue
  pen.fill()
}

pub fn set_lettering(pen: Pen, size: F64) {
  pen.font = "700 {size.to_fixed(1)}px ui-rounded, system-ui, sans-serif"
  pen.text_align = :center
  pen.text_baseline = :middle
}

// Words that would be wider than `width` in this browser's font are squeezed.
pub fn write(pen: Pen, text: Str, center: Vector, size: F64, color: Str, width: F64 = view_width) {
  set_lettering(pen, size)
  pen.fill_style = color
  pen.fill_text(text, center.x, center.y, width)
}

// A number from 0 to 1 that looks random, and is always the same for the same index.
pub fn scatter(index: Int) -> F64 {
  ((F64(index) * 12.9898).sin_full_range() * 43758.5453).floor_mod(1.0)
}
