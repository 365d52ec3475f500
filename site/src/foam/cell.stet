// What can be worked out about each cell from its walls and its air.
import ../vector { Vector }
import ./air { Air, area_of }
import ./film { Film }
import ./knots { End, Space }
import ./net { Net }
import ./shape { Shape }

// How hard air pushes back when it's squeezed. Much more would make the walls shake.
const stiffness = 200.0

// Pressure is measured from that of the outside. `end` is any end that has the cell on its left.
pub data Cell { end: End, sides: Int, area: F64, center: Vector, pressure: F64 }

// Sums over the walls of one cell.
data Tally {
  end: End,
  sides: Int = 0,
  perimeter: F64 = 0.0,
  area: F64 = 0.0,
  moment: Vector = Vector {},
}

pub fn measure_cells(net: Net, shape: Shape, air: Air) -> Map<Int, Cell> {
  claim every id, cell in result { net.knots.spaces.get(cell.end) == :cell(id) }

  var tallies = Map<Int, Tally>()
  for wall, film in shape.films {
    invariant every id, tally in tallies { net.knots.spaces.get(tally.end) == :cell(id) }

    if net.is_thread(wall) { continue }
    swept = sweep(wall, film)
    if net.left_of(wall) is :cell(id) {
      tallies.get_or_insert(id, Tally { end: wall }).add(swept, 1.0)
    }

    if net.right_of(wall) is :cell(id) {
      tallies.get_or_insert(id, Tally { end: -wall }).add(swept, -1.0)
    }
  }

  var cells = Map<Int, Cell>()
  for id, tally in tallies {
    invariant every other, cell in cells { net.knots.spaces.get(cell.end) == :cell(other) }

    cells[id] = tally.cell(area_of(air.held[id]))
  }

  cells
}

pub fn pressure_in(cells: Map<Int, Cell>, space: Space) -> F64 {
  match space {
    :outside => 0.0
    :cell(id) => cells[id].pressure
  }
}

// One wall's part in the shoelace formula, for the cell on its left.
fn sweep(wall: End, film: Film) -> Tally {
  var area = 0.0, moment = Vector {}
  for index in 0..film.links() {
    from = film.beads[index].at
    to = film.beads[index + 1].at
    triangle = from.cross(to) / 2.0
    area += triangle
    moment += (from + to) * (triangle / 3.0)
  }

  Tally { end: wall, sides: 1, perimeter: film.length(), area, moment }
}

fn Tally.add(edit self, wall: Tally, direction: F64) {
  @sides += wall.sides
  @perimeter += wall.perimeter
  @area += wall.area * direction
  @moment += wall.moment * direction
}

// `free_area` is what the cell's air would fill if its walls weren't squeezing it. A cell that has
// been crushed flat is measured as a very small one.
fn Tally.cell(self, free_area: F64) -> Cell {
  pressure = stiffness * (free_area - @area) / max(@perimeter, 1.0)
  Cell { end: @end, sides: @sides, area: @area, center: @moment / max(@area, 1.0), pressure }
}
