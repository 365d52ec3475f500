// The signs that show each child's wish, and the trail of hearts between two friends.
import browser
import math { pi, tau }
import ../ride/child { Child }
import ../ride/wish { Progress, Wish, ribbon_ticks }
import ../vector { Vector }
import ./shapes { Pen, disc, glow, night, rosette, stroke, trace_arc, trace_lines }

// Each pair of friends has a color of its own, in the pool and in the booth.
const pair_colors: [Literal; 5] = ["#ff8fc7", "#c9e84d", "#5cd6ff", "#ffab5e", "#c9a2ff"]
const lone_color: Literal = "#7ee8c7"
const missed_color = "#8d88a8"
const heart_gap = 17.0

pub fn wish_color(wish: Wish) -> Literal {
  pair = wish.pair() else return lone_color
  pair_colors[pair % pair_colors.size]
}

// A sign is dark, and lights up while its wish is counting. Its rim fills with the wish time, and
// it turns into the ribbon.
pub fn draw_sign(pen: Pen, child: Child, progress: Progress, center: Vector, radius: F64) {
  claim draw_emblem(wish: child.wish) called
  claim rosette.calls.size == if progress == :won { 1 } else { 0 }

  color = wish_color(child.wish)
  match progress {
    :idle => {
      draw_rim(pen, child, center, radius, "white")
      draw_emblem(pen, child.wish, center, radius * 0.46, color)
    }
    :counting => {
      glow(pen, center, radius * 1.75, "60 100% 92%", 1.0)
      draw_rim(pen, child, center, radius, "white")
      disc(pen, center, radius * 0.68, color)
      draw_emblem(pen, child.wish, center, radius * 0.36, night)
    }
    :won => {
      middle = center - Vector { y: radius * 0.15 }
      rosette(pen, middle, radius * 0.85)
      disc(pen, middle, radius * 0.54, night)
      draw_emblem(pen, child.wish, middle, radius * 0.38, color)
    }
    :missed => {
      draw_rim(pen, child, center, radius, missed_color)
      draw_emblem(pen, child.wish, center, radius * 0.46, missed_color)
      slash = Vector { x: 0.65, y: -0.65 } * radius
      trace_lines(pen, [center - slash, center + slash])
      stroke(pen, radius * 0.18, "white")
    }
  }
}

fn draw_rim(pen: Pen, child: Child, center: Vector, radius: F64, color: Str) {
  disc(pen, center, radius, night)
  trace_arc(pen, center, radius * 0.84)
  stroke(pen, radius * 0.22, "#4d4785")
  if child.wish_time == 0 { return }
  share = F64(child.wish_time) / F64(ribbon_ticks)
  trace_arc(pen, center, radius * 0.84, from: -pi / 2.0, turn: tau * share)
  stroke(pen, radius * 0.22, color)
}

// A heart is for a friend, a hexagon for six sides, and a moon for being tucked in.
fn draw_emblem(pen: Pen, wish: Wish, center: Vector, radius: F64, color: Str) {
  match wish {
    :with_friend(_) => trace_heart(pen, center, radius)
    :six_sides => trace_lines(
      pen,
      List.filled_by(6, step => center + Vector.polar((F64(step) + 0.5) * tau / 6.0, radius)),
    )
    :tucked_in => {
      trace_arc(pen, center, radius, from: 0.0, turn: 1.5 * pi)
      pen.quadratic_curve_to(
        center.x - 0.45 * radius,
        center.y + 0.45 * radius,
        center.x + radius,
        center.y,
      )
    }
  }

  pen.close_path()
  stroke(pen, radius * 0.4, night)
  pen.fill_style = color
  pen.fill()
}

fn trace_heart(pen: Pen, center: Vector, radius: F64) {
  lobe_y = center.y - 0.3 * radius
  pen.begin_path()
  pen.arc(center.x - 0.5 * radius, lobe_y, 0.52 * radius, 0.75 * pi, 1.9 * pi)
  pen.arc(center.x + 0.5 * radius, lobe_y, 0.52 * radius, 1.1 * pi, 2.25 * pi)
  pen.line_to(center.x, center.y + radius)
}

// The hearts are evenly spaced, and there's always one halfway.
pub fn draw_friendship(pen: Pen, child: Child, friend: Child, lettering: F64) {
  middle = child.at.mix(friend.at, 0.5)
  step = (friend.at - child.at).with_length(heart_gap * lettering)
  each_way =
    ((middle.distance_to(child.at) - 28.0) / (heart_gap * lettering)).to_int_clamped(low: 0)
  for index in -each_way..=each_way {
    draw_emblem(
      pen,
      child.wish,
      middle + step * F64(index),
      4.5 * lettering,
      wish_color(child.wish),
    )
  }
}
