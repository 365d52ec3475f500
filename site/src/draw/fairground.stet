// Everything that stands still: the grass, the tents, the boardwalk and the pool.
import browser
import math { pi, tau }
import ../foam/motion { pool_radius }
import ../ride/gate { gate_angle }
import ../ride/vents { vents }
import ../vector { Vector }
import ./shapes {
  Pen, cream, disc, glow, gold, scatter, star, stroke, trace_arc, trace_curve, trace_lines,
}

pub const fairground_width = 2000.0
pub const fairground_height = 1000.0

const rim_width = 11.0
const boardwalk_radius = 390.0

data Tent { center: Vector, radius: F64, color: Text }

const tents: List<Tent> = [
  Tent { center: Vector { x: -470.0, y: -300.0 }, radius: 135.0, color: "#d9435b" },
  Tent { center: Vector { x: 455.0, y: -335.0 }, radius: 125.0, color: "#3f7fd6" },
  Tent { center: Vector { x: 480.0, y: 300.0 }, radius: 140.0, color: "#9b59c9" },
  Tent { center: Vector { x: -415.0, y: 345.0 }, radius: 100.0, color: "#e88d30" },
  Tent { center: Vector { x: -650.0, y: 70.0 }, radius: 115.0, color: "#2aa58e" },
  Tent { center: Vector { x: 690.0, y: -40.0 }, radius: 110.0, color: "#d9435b" },
  Tent { center: Vector { x: -830.0, y: -260.0 }, radius: 120.0, color: "#9b59c9" },
  Tent { center: Vector { x: 850.0, y: 280.0 }, radius: 120.0, color: "#e88d30" },
]

pub fn draw_fairground(pen: Pen) {
  draw_grass(pen)
  for tent in tents { draw_tent(pen, tent) }
  for (from, to) in [(0, 4), (4, 3), (1, 5), (5, 2), (6, 0), (2, 7)] {
    draw_lanterns(pen, tents[from].center, tents[to].center)
  }

  draw_boardwalk(pen)
  draw_water(pen)
  draw_rim(pen)
}

fn draw_grass(pen: Pen) {
  pen.fill_style = "#11222e"
  pen.fill_rect(
    -fairground_width / 2.0,
    -fairground_height / 2.0,
    fairground_width,
    fairground_height,
  )
  glow(pen, Vector {}, 760.0, "165 40% 28%", 1.0)
  for index in 0..900 {
    root = Vector {
      x: (scatter(index) - 0.5) * fairground_width,
      y: (scatter(index + 900) - 0.5) * fairground_height,
    }

    trace_lines(pen, [root + Vector { x: -3.0, y: -5.0 }, root, root + Vector { x: 2.0, y: -7.0 }])
    stroke(pen, 1.2, "rgb(140 210 160 / 0.1)")
  }
}

// A round tent seen from above, with a scallop at the edge of each stripe.
fn draw_tent(pen: Pen, tent: Tent) {
  stripes = 20
  glow(pen, tent.center + Vector { x: 8.0, y: 12.0 }, tent.radius * 1.45, "240 100% 2%", 0.9)
  for index in 0..stripes {
    color = if index % 2 == 0 { tent.color } else { "#f3e2c4" }
    (from, turn) = (F64(index) * tau / F64(stripes), tau / F64(stripes))
    disc(
      pen,
      tent.center + Vector.polar(from + turn / 2.0, tent.radius * 0.86),
      tent.radius * 0.136,
      color,
    )
    trace_arc(pen, tent.center, tent.radius * 0.87, from: from, turn: turn)
    pen.line_to(tent.center.x, tent.center.y)
    pen.fill()
  }

  shade = pen.create_radial_gradient(
    tent.center.x,
    tent.center.y,
    0,
    tent.center.x,
    tent.center.y,
    tent.radius,
  )
  shade.add_color_stop(0, "rgb(20 14 50 / 0.1)")
  shade.add_color_stop(0.85, "rgb(20 14 50 / 0.55)")
  shade.add_color_stop(1, "rgb(16 22 42 / 0.75)")
  trace_arc(pen, tent.center, tent.radius)
  pen.fill_style = shade
  pen.fill()
  disc(pen, tent.center, 11.0, tent.color)
  star(pen, tent.center, 8.0, gold)
}

fn draw_lanterns(pen: Pen, from: Vector, to: Vector) {
  sag = (to - from).turned_left() * 0.07
  points = List.filled_by(15, index => {
    share = F64(index) / 14.0
    from.mix(to, share) + sag * (share * pi).sin()
  })

  trace_curve(pen, points)
  stroke(pen, 1.2, "rgb(10 8 20 / 0.7)")
  for index, point in points[1..14] { draw_bulb(pen, point, index * 67) }
}

fn draw_bulb(pen: Pen, center: Vector, hue: Int) {
  glow(pen, center, 17.0, "{hue} 100% 72%", 0.5)
  disc(pen, center, 3.0, "hsl({hue} 100% 84%)")
}

fn draw_boardwalk(pen: Pen) {
  planks = 132
  disc(pen, Vector { y: 5.0 }, boardwalk_radius + 5.0, "rgb(0 0 10 / 0.4)")
  disc(pen, Vector {}, boardwalk_radius, "#2c1a20")
  pen.line_cap = :butt
  for index in 0..planks {
    turn = tau / F64(planks)
    trace_arc(pen, Vector {}, boardwalk_radius - 28.0, from: F64(index) * turn, turn: turn * 0.93)
    stroke(pen, 52.0, "hsl(16 30% {(25.0 + 6.0 * scatter(index)).to_fixed(1)}%)")
  }

  pen.line_cap = :round
  for index in 0..60 {
    draw_bulb(pen, Vector.polar(F64(index) * tau / 60.0, boardwalk_radius), 42)
  }
}

fn draw_water(pen: Pen) {
  water = pen.create_radial_gradient(0, -40, 0, 0, 0, pool_radius)
  water.add_color_stop(0, "#1b4f86")
  water.add_color_stop(0.7, "#153a70")
  water.add_color_stop(1, "#0f2352")
  trace_arc(pen, Vector {}, pool_radius + 2.0)
  pen.fill_style = water
  pen.fill()
  for index in 0..70 {
    center =
      Vector.polar(scatter(index + 50) * tau, scatter(index + 150).sqrt() * (pool_radius - 25.0))
    trace_arc(pen, center, 12.0 + 10.0 * scatter(index), from: pi * 0.25, turn: pi * 0.5)
    stroke(pen, 1.5, "rgb(160 215 255 / 0.06)")
  }

  for vent in vents {
    disc(pen, vent, 6.0, "rgb(5 12 40 / 0.3)")
    trace_arc(pen, vent, 6.0)
    stroke(pen, 1.5, "rgb(160 215 255 / 0.12)")
  }
}

fn draw_rim(pen: Pen) {
  stripes = 72
  trace_arc(pen, Vector {}, pool_radius - 3.0)
  stroke(pen, 8.0, "rgb(4 8 30 / 0.4)")
  pen.line_cap = :butt
  for index in 0..stripes {
    turn = tau / F64(stripes)
    trace_arc(
      pen,
      Vector {},
      pool_radius + rim_width / 2.0,
      from: F64(index) * turn,
      turn: turn * 1.02,
    )
    stroke(pen, rim_width, if index % 2 == 0 { "#d9435b" } else { cream })
  }

  // The gate is a springboard over the rim.
  pen.line_cap = :round
  trace_lines(pen, [
    Vector.polar(gate_angle, pool_radius + 4.0),
    Vector.polar(gate_angle, boardwalk_radius - 18.0),
  ])
  stroke(pen, 30.0, "#b9822f")
  stroke(pen, 25.0, gold)
  star(pen, Vector.polar(gate_angle, pool_radius + 8.0), 8.0, "#d9435b")
}
