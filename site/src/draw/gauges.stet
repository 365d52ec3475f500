// Marks that show what the air is doing, so that a player can see trouble coming.
import browser
import ../foam/cell { Cell, pressure_in }
import ../foam/foam { Foam }
import ../foam/knots { End }
import ../ride/child { Child, count_in }
import ../vector { Vector }
import ./layout { Patch }
import ./shapes { Pen, scatter, stroke, trace_lines, write }

// A wall shows its flow if its length times the difference in pressure is at least this.
const least_flow = 900.0

const count_size = 14.0

table Trend | arrow: Str | color: Str {
  shrinking | "▾"        | "#ffb8d2b0"
  steady    | ""         | "#e4ecffb0"
  growing   | "▴"        | "#9cf5d6d0"
}

fn trend_of(cell: Cell) -> Trend {
  if cell.sides < 6 { :shrinking } else if cell.sides > 6 { :growing } else { :steady }
}

// An arrowhead drifts through each wall, from the higher pressure to the lower.
pub fn draw_seepage(pen: Pen, foam: Foam, time: F64) {
  claim every wall, film in foam.shape.films {
    if seepage_arrow(foam, wall) is some(arrow) {
      arrowhead(middle: film.point_at(0.5), arrow: arrow) called
    }
  }

  for wall, film in foam.shape.films {
    arrow = seepage_arrow(foam, wall) else continue
    drift = (time * 0.55 + scatter(wall)).floor_mod(1.0)
    trace_lines(pen, arrowhead(film.point_at(0.5), arrow, drift))
    stroke(pen, 1.5, "rgb(255 255 255 / {(2.6 * drift * (1.0 - drift)).to_fixed(2)})")
  }
}

// Its tip is the middle point. As `drift` goes from 0 to 1, it passes through `middle`.
fn arrowhead(middle: Vector, arrow: Vector, drift: F64) -> [Vector; 3] {
  (downwind, along) = (arrow * 3.6, arrow.turned_left() * 3.6)
  tip = middle + downwind * (drift * 7.0 - 3.0)
  [tip - downwind + along, tip, tip - downwind - along]
}

// The direction in which air is passing through a wall, unless that's very little.
fn seepage_arrow(foam: Foam, wall: End) -> Vector? {
  film = foam.shape.films[wall]
  excess = pressure_in(foam.cells, foam.net.left_of(wall))
    - pressure_in(foam.cells, foam.net.right_of(wall))
  if excess.abs() * film.length() < least_flow { return none }
  (film.point_at(0.6) - film.point_at(0.4)).turned_left().with_length(-excess.sign())
}

// How many sides a cell has, and which way that sends it, as in "5▾".
pub fn side_count(cell: Cell) -> Text { "{cell.sides}{trend_of(cell).arrow}" }

// The same under a child's name, where a bare number would read as their age.
pub fn side_count_in_words(cell: Cell) -> Text {
  "{cell.sides.with_noun("side", "sides")}{trend_of(cell).arrow}"
}

// The room that a cell's count takes, in a wide font.
fn count_patch(cell: Cell, lettering: F64) -> Patch {
  half = Vector { x: 0.35 * F64(side_count(cell).char_count()), y: 0.45 }
  Patch { center: cell.center, half: half * (count_size * lettering) }
}

// A cell that has a child in it shows its count under their name instead. A count is left out while
// any of it is `covered`, so that it can't run together with a label.
pub fn draw_side_counts(pen: Pen, foam: Foam, children: [Child], covered: [Patch], lettering: F64) {
  claim before write(_, text, center, _, _) {
    any _, cell in foam.cells {
      identical(center, cell.center)
        and text == side_count(cell)
        and count_patch(cell, lettering).is_clear_of(covered)
    }
  }

  for id, cell in foam.cells {
    if cell.area > 1200.0
        and count_in(children, id) == 0
        and foam.space_at(cell.center) == :cell(id)
        and count_patch(cell, lettering).is_clear_of(covered) {
      write(pen, side_count(cell), cell.center, count_size * lettering, trend_of(cell).color)
    }
  }
}
