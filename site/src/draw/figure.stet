// A child, seen from above as they look up. They're drawn round zero, with a head of radius 10.
import browser
import math { pi }
import ../vector { Vector }
import ./shapes { Pen, cream, disc, oval, rosette, stroke, trace_arc, trace_lines }

pub type Expression = content | delighted | squashed | worried | wailing | glum

type Hairdo = crop | pigtails | curls | bob | bun | cap

// These lists have different lengths, so that children with neighboring looks differ in every way.
const skins: List<Text> = ["#ffd9b8", "#a9683f", "#f0b98d", "#7a4a2e", "#d6955f"]

const hairs: List<Text> = [
  "#3b2418", "#e3a93c", "#1c1622", "#b5482a", "#2a1a14", "#6e4326", "#14101a",
]

const shirts: List<Text> = [
  "#ff6b6b", "#4dd9c0", "#ffc53d", "#c084fc", "#7ddc6a", "#ff8fc7", "#5cc8ff", "#ff9a3d", "#f0509b",
  "#8f9dff", "#c9e84d",
]

const ink = "#2a1620"

pub fn draw_figure(
  pen: Pen,
  look: Int,
  expression: Expression,
  center: Vector,
  size: F64,
  time: F64,
  has_ribbon: Bool = false,
) {
  claim rosette.calls.size == if has_ribbon { 1 } else { 0 }

  beat = time * 5.0 + F64(look)
  skin = skins[look % skins.size]
  hair = hairs[look % hairs.size]
  shirt = shirts[look % shirts.size]
  hairdo = Hairdo.all[look % Hairdo.all.size]
  pen.save()
  pen.translate(center.x, center.y - 2.0 * size)
  pen.scale(size, size)
  pen.rotate(0.09 * (beat * 0.4).sin_full_range())
  oval(pen, Vector { y: 7.0 }, 15.0, 13.0, "rgb(5 5 35 / 0.22)")
  draw_body(pen, skin, shirt, arm_angle(expression, beat))
  draw_back_hair(pen, hairdo, hair)
  disc(pen, Vector {}, 10.0, skin)
  draw_fringe(pen, hairdo, if hairdo == :cap { shirt } else { hair })
  draw_face(pen, expression, is_blinking: beat.floor_mod(19.0) < 0.6)
  if has_ribbon { rosette(pen, Vector { x: 8.0, y: 12.5 }, 4.6) }
  pen.restore()
}

// How far the arms are raised from straight out.
fn arm_angle(expression: Expression, beat: F64) -> F64 {
  match expression {
    :content => -0.25 + 0.25 * (beat * 0.5).sin_full_range()
    :delighted => 0.6 + 0.3 * beat.sin_full_range()
    :wailing => 0.5 + 0.5 * (beat * 2.5).sin_full_range()
    :squashed => 0.15
    :worried | :glum => -1.0
  }
}

fn draw_body(pen: Pen, skin: Str, shirt: Str, raised: F64) {
  for side in [-1.0, 1.0] {
    shoulder = Vector { x: side * 7.5, y: 9.5 }
    hand = shoulder + Vector { x: side * raised.cos(), y: -raised.sin() } * 9.5
    oval(pen, Vector { x: side * 4.0, y: 18.0 }, 3.0, 2.6, cream)
    trace_lines(pen, [shoulder, hand])
    stroke(pen, 4.6, shirt)
    disc(pen, hand, 2.6, skin)
  }

  oval(pen, Vector { y: 10.5 }, 9.5, 7.2, shirt)
  oval(pen, Vector { y: 7.5 }, 7.0, 4.2, "rgb(30 10 40 / 0.22)")
}

fn draw_back_hair(pen: Pen, hairdo: Hairdo, color: Str) {
  match hairdo {
    :pigtails => for side in [-1.0, 1.0] {
      disc(pen, Vector { x: side * 11.5, y: -4.5 }, 4.4, color)
    }
    :curls => for step in 0..9 {
      disc(pen, Vector.polar(-pi * (F64(step) / 7.2 - 0.055), 9.8), 4.2, color)
    }
    :bob => oval(pen, Vector { y: -0.5 }, 12.4, 11.0, color)
    :bun => disc(pen, Vector { y: -12.0 }, 4.8, color)
    :crop | :cap => {}
  }
}

fn draw_fringe(pen: Pen, hairdo: Hairdo, color: Str) {
  trace_arc(pen, Vector { y: -0.6 }, 10.7, from: pi, turn: pi)
  if hairdo is :pigtails | :bun {
    pen.quadratic_curve_to(3.0, -2.5, 0.0, -7.0)
    pen.quadratic_curve_to(-3.0, -2.5, -10.7, -0.6)
  } else {
    pen.bezier_curve_to(6.0, -6.5, -3.0, -4.0, -7.0, -4.5)
  }

  pen.fill_style = color
  pen.fill()
  if hairdo == :cap {
    oval(pen, Vector { x: 6.0, y: -4.6 }, 9.0, 2.3, color)
    oval(pen, Vector { x: 6.0, y: -4.6 }, 9.0, 2.3, "rgb(30 10 40 / 0.3)")
    disc(pen, Vector { y: -11.3 }, 1.5, cream)
  }
}

fn draw_face(pen: Pen, expression: Expression, is_blinking: Bool = false) {
  blush = if expression == :squashed { "rgb(255 50 70 / 0.6)" } else { "rgb(255 100 110 / 0.33)" }
  for side in [-1.0, 1.0] {
    disc(pen, Vector { x: side * 6.2, y: 3.8 }, 2.1, blush)
    draw_eye(pen, expression, side, is_blinking)
  }

  match expression {
    :content => trace_arc(pen, Vector { y: 3.2 }, 3.2, from: 0.5, turn: pi - 1.0)
    :squashed => trace_lines(pen, [Vector { x: -2.4, y: 5.8 }, Vector { x: 2.4, y: 5.8 }])
    :worried | :glum => trace_arc(pen, Vector { y: 8.2 }, 3.0, from: pi + 0.7, turn: pi - 1.4)
    :delighted => trace_arc(pen, Vector { y: 4.0 }, 3.2, from: 0.0, turn: pi)
    :wailing => trace_arc(pen, Vector { y: 7.4 }, 2.8, from: pi, turn: pi)
  }

  if expression is :delighted | :wailing {
    pen.close_path()
    pen.fill_style = "#8c2038"
    pen.fill()
  }

  stroke(pen, 1.1, ink)
}

fn draw_eye(pen: Pen, expression: Expression, side: F64, is_blinking: Bool) {
  eye = Vector { x: side * 3.8, y: 0.6 }
  if expression is :squashed | :wailing {
    outer = Vector { x: side * 1.4 }
    trace_lines(pen, [
      eye + outer + Vector { y: -1.5 },
      eye - outer,
      eye + outer + Vector { y: 1.5 },
    ])
    stroke(pen, 1.1, ink)
  } else if is_blinking {
    oval(pen, eye, 1.7, 0.5, ink)
  } else {
    oval(pen, eye, 1.5, 1.9, ink)
    disc(pen, eye + Vector { x: -0.45, y: -0.7 }, 0.6, "white")
  }

  if expression is :wailing | :glum {
    oval(pen, eye + Vector { x: side * 2.4, y: 3.6 }, 1.1, 1.8, "#8fdcff")
  }
}
