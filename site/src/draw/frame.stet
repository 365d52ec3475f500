// The group portrait, in its frame. It fills the whole view.
import browser
import math { tau }
import ../foam/motion { pool_radius }
import ../ride/portrait { Portrait, Sitter }
import ../vector { Vector }
import ./bubbles { draw_foam, soap_color }
import ./figure { draw_figure }
import ./shapes {
  Pen, cream, disc, glow, gold, scatter, star, stroke, trace_arc, trace_lines, write,
}
import ./stars { draw_stars, expression_after }

const half_frame = 384.0

// A raft may reach the pool's rim, so that's scaled down to fit between the captions.
const room_for_raft = 310.0

pub fn draw_portrait(pen: Pen, portrait: Portrait, time: F64) {
  claim every sitter in portrait.sitters { draw_sitter(sitter: sitter) called }
  claim draw_captions.calls.size == 1

  // The shimmer goes behind the children, so that their faces keep their colors.
  claim before draw_shimmer(_, _, _) { draw_sitter never called }

  pen.save()
  trace_frame(pen, half_frame)
  pen.clip()
  draw_backcloth(pen, time)
  pen.translate(0, 6)
  pen.scale(room_for_raft / pool_radius, room_for_raft / pool_radius)
  draw_foam(pen, portrait.foam, time)
  draw_shimmer(pen, portrait, time)
  for sitter in portrait.sitters { draw_sitter(pen, portrait, sitter, time) }
  pen.restore()
  draw_captions(pen, portrait)
  draw_border(pen, time)
}

fn trace_frame(pen: Pen, half: F64) {
  pen.begin_path()
  pen.round_rect(-half, -half, 2.0 * half, 2.0 * half, 22.0)
}

fn draw_backcloth(pen: Pen, time: F64) {
  disc(pen, Vector {}, 600.0, "#1a1040")
  glow(pen, Vector {}, 540.0, "255 60% 38%", 1.0)
  for ray in 0..14 {
    trace_arc(pen, Vector {}, 600.0, from: F64(ray) * tau / 14.0 + time * 0.03, turn: tau / 28.0)
    pen.line_to(0, 0)
    pen.fill_style = "rgb(255 220 255 / 0.04)"
    pen.fill()
  }

  // Small bubbles rise behind the group.
  for index in 0..44 {
    risen = (scatter(index + 300) + time * (0.012 + 0.025 * scatter(index))).floor_mod(1.0)
    at = Vector { x: 780.0 * scatter(index + 200) - 390.0, y: 420.0 - 840.0 * risen }
    disc(pen, at, 4.0 + 13.0 * scatter(index), soap_color(F64(index) + time, 0.08))
    stroke(pen, 1.2, soap_color(F64(index) + time, 0.35, lightness: 84))
  }
}

fn draw_sitter(pen: Pen, portrait: Portrait, sitter: Sitter, time: F64) {
  // Each child is drawn with their own face, stars, ribbon and name.
  spec earned = sitter.child.turn.stars()
  claim draw_figure(look: sitter.child.look, expression: expression_after(earned)) called
  claim draw_figure(has_ribbon: sitter.has_ribbon) called
  claim draw_stars(stars: earned) called
  claim write(text: sitter.child.name) called
  claim draw_figure.calls.size == 1 and draw_stars.calls.size == 1

  cell = portrait.foam.cells[sitter.cell]
  size = cell.area.sqrt() / 62.0
  stars = sitter.child.turn.stars()
  draw_figure(
    pen,
    sitter.child.look,
    expression_after(stars),
    cell.center - Vector { y: 6.0 * size },
    size,
    time,
    has_ribbon: sitter.has_ribbon,
  )
  draw_stars(pen, stars, cell.center + Vector { y: 12.0 * size }, 3.6 * size)
  write(pen, sitter.child.name, cell.center + Vector { y: 21.0 * size }, 5.0 + 4.5 * size, "white")
}

// A band of rainbow light sweeps over the bubbles, and their junctions twinkle.
fn draw_shimmer(pen: Pen, portrait: Portrait, time: F64) {
  middle = 420.0 * (time * 0.6).sin_full_range()
  band = pen.create_linear_gradient(middle - 170.0, -90, middle + 170.0, 90)
  for step in 0..=6 {
    strength = 0.24 * (F64(step) * tau / 12.0).sin().abs()
    band.add_color_stop(F64(step) / 6.0, "hsl({step * 55} 100% 70% / {strength.to_fixed(2)})")
  }

  pen.save()
  pen.global_composite_operation = :lighter
  pen.fill_style = band
  for sitter in portrait.sitters {
    trace_lines(pen, portrait.foam.outline(sitter.cell))
    pen.fill()
  }

  for wall, film in portrait.foam.shape.films {
    twinkle = max((time * 1.6 + scatter(wall) * tau).sin_full_range(), 0.0).powi(6)
    star(pen, film.start(), 18.0 * twinkle, cream, points: 4)
  }

  pen.restore()
}

fn draw_captions(pen: Pen, portrait: Portrait) {
  spec of_stars = "{portrait.stars} of {3 * portrait.plan.children} stars"
  spec of_ribbons = "{portrait.ribbons} of {portrait.plan.children} ribbons"
  claim write(text: "{portrait.plan.title}  ·  {of_stars}  ·  {of_ribbons}") called

  pen.font = "700 40px 'Cooper Black', Georgia, 'Liberation Serif', serif"
  pen.text_align = :center
  pen.text_baseline = :middle
  pen.fill_style = cream
  pen.fill_text("Children in the Foam", 0, -334)
  stars = "{portrait.stars} of {portrait.plan.most_stars()} stars"
  ribbons = "{portrait.ribbons} of {portrait.plan.children} ribbons"
  write(pen, "{portrait.plan.title}  ·  {stars}  ·  {ribbons}", Vector { y: 342.0 }, 23.0, gold)
}

// Lights chase each other along the border.
fn draw_border(pen: Pen, time: F64) {
  trace_frame(pen, half_frame)
  stroke(pen, 22.0, "#8a5a1c")
  stroke(pen, 16.0, "#c8303f")
  for index in 0..64 {
    var at = Vector { x: (F64(index % 16) - 7.5) * half_frame / 8.2, y: -half_frame }
    for _ in 0..index / 16 { at = at.turned_left() }
    glow(
      pen,
      at,
      15.0,
      "45 100% 75%",
      0.6 + 0.35 * (F64(index) * tau / 4.0 - time * 4.0).sin_full_range(),
    )
    disc(pen, at, 4.0, cream)
  }
}
