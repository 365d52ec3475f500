// A raft of bubbles. Its net, its shape and its air change together, and only through this file.
import math { pi }
import ../vector { Vector, enclosed_area }
import ./air { Air, Side, area_of, wisps_in }
import ./cell { Cell, measure_cells, pressure_in }
import ./film { Film }
import ./knots { End, Space }
import ./motion
import ./net { Net }
import ./shape { Circle, Shape, Spot }
import ./touch { find_touch }

// A new cell gets this much more air than its area, which is about what it takes to hold up its
// walls.
const spare_air = 190.0

// A cell with less air than this vanishes.
const least_air = 350.0
const most_touches_a_tick = 4

// Through a wall that's half dry, a cell gains this much area a second for each side over six, and
// loses as much for each side under six. That's von Neumann's law, which follows from the angles.
pub const growth_per_side = 110.0
const permeability = growth_per_side / (motion.tension * pi / 3.0)

pub type Foam {
  pub readonly net: Net,
  pub readonly shape: Shape,
  pub readonly air: Air,

  // These are measured afresh whenever the walls move or change, or air is blown in.
  pub readonly cells: Map<Int, Cell>,
}
  // No wall borders a cell that has gone.
  claim every _, space in @net.knots.spaces { @air.has(space) }
  // Each cell that has been measured is one that's there now.
  claim every id, cell in @cells { @net.knots.spaces.get(cell.end) == :cell(id) }
  // No change to the walls leaves the pressures out of date.
  claim every method except [seep, set_wetness] {
    identical(self, old self) or identical(@cells, measure_cells(@net, @shape, @air))
  }

// A circle with a wall down its middle.
pub fn Foam.double_bubble(radius: F64) -> Foam {
  var air = Air()
  _ = air.add_cell(:outside, wisps_in(pi * radius * radius / 2.0))
  _ = air.add_cell(:outside, wisps_in(pi * radius * radius / 2.0))
  net = Net()
  (bottom, top) = (Vector { y: -radius }, Vector { y: radius })
  var shape = Shape {}
  shape.set_film(1, Film.line(bottom, top))
  shape.set_film(-2, Film.arc(Vector {}, radius, pi / 2.0, pi))
  shape.set_film(3, Film.arc(Vector {}, radius, -pi / 2.0, pi))
  for end in [1, -1] { shape.move_junction(net, end, copy shape.bead(end, 0)) }
  cells = measure_cells(net, shape, air)
  Foam { net, shape, air, cells }
}

pub fn Foam.has(self, space: Space) -> Bool { @air.has(space) }

pub fn Foam.space_at(self, point: Vector) -> Space {
  claim @has(result)

  for space, winding in @shape.windings(@net, point) {
    if winding > 0 and @has(space) { return space }
  }

  :outside
}

pub fn Foam.outline(self, cell: Int) -> List<Vector> { @shape.outline(@net, @cells[cell].end) }

// A thread doesn't part two spaces, so it can't be popped. The last two cells can't be either,
// since they would leave a wall with no junction.
pub fn Foam.can_pop(self, wall: End) -> Bool {
  claim result
    == (@net.has(wall) and @net.left_of(wall) != @net.right_of(wall) and @air.held.size >= 3)

  @net.has(wall) and not @net.is_thread(wall) and @air.held.size > 2
}

// The cell `gone` has become part of `kept`.
pub data Merge { kept: Space, gone: Int }

pub fn Foam.pop(edit self, wall: End) -> Merge? {
  claim (result is none) == not (old self).can_pop(wall)
  claim if result is none { identical(self, old self) }

  // Popping a wall merges exactly two spaces, which are the ones on either side of it.
  claim if result is some(merge) {
    (left, right) = ((old @net).left_of(wall), (old @net).right_of(wall))
    merge.kept != :cell(merge.gone)
      and not @net.has(wall)
      and ((merge.kept == left and right == :cell(merge.gone))
        or (merge.kept == right and left == :cell(merge.gone)))
  }

  claim if result is some(merge) { has_merged(old self, self, merge) }
  claim if result is not none { has_popped(old self, self, wall) }

  if not @can_pop(wall) { return none }
  end = if outlasts(@air, @net.left_of(wall), @net.right_of(wall)) { wall } else { -wall }
  kept = @net.left_of(end)
  :cell(gone) = @net.right_of(end) else panic("only a thread has the outside on both sides")
  splices = @net.remove(end)
  @shape.follow_removal(end, splices)
  @air.merge(kept, gone)
  @cells = measure_cells(@net, @shape, @air)
  Merge { kept, gone }
}

// When two spaces merge, the larger keeps its name.
fn outlasts(air: Air, space: Space, other: Space) -> Bool {
  :cell(cell) = space else return true
  other is :cell(other_cell) and air.held[cell] >= air.held[other_cell]
}

// One cell has ended, and its air and its walls have gone to `kept`. Every other cell has the air
// that it had, and every other side of a wall faces the space that it did.
pub spec fn has_merged(before: Foam, after: Foam, merge: Merge) -> Bool {
  before.air.held.has(merge.gone)
    and every cell: Int {
      after.air.held.has(cell) == (cell != merge.gone and before.air.held.has(cell))
    }
    and every cell, amount in after.air.held {
      amount
        == before.air.held[cell]
          + if merge.kept == :cell(cell) { before.air.held[merge.gone] } else { 0 }
    }
    and every end, space in after.net.knots.spaces {
      before.net.knots.spaces.get(end) is some(was)
        and space == if was == :cell(merge.gone) { merge.kept } else { was }
    }
}

// The wall has gone, and the two spaces on either side of it have become one. No others have.
pub spec fn has_popped(before: Foam, after: Foam, wall: End) -> Bool {
  before.net.has(wall)
    and not after.net.has(wall)
    and before.net.left_of(wall) != before.net.right_of(wall)
    and (has_taken_in(before, after, wall) or has_taken_in(before, after, -wall))
}

// The space on the left of `end` has taken in the cell on its right.
spec fn has_taken_in(before: Foam, after: Foam, end: End) -> Bool {
  before.net.right_of(end) is :cell(gone)
    and has_merged(before, after, Merge { kept: before.net.left_of(end), gone })
}

// Makes a new cell, on a thread from the nearest wall. The circle has to be clear of every wall.
pub fn Foam.blow(edit self, bubble: Circle) -> Int? {
  claim every space: Space {
    if (old self).has(space) { @has(space) }
  }

  claim @air.held.size == old @air.held.size + if result is none { 0 } else { 1 }
  claim if result is some(cell) { not (old self).has(:cell(cell)) }

  onto = try @shape.nearest_spot(@net, @space_at(bubble.center), bubble.center)
  cell = @air.add_cell(:outside, wisps_in(pi * bubble.radius * bubble.radius + spare_air))
  tether = @net.tether(onto.end, cell)
  @shape.follow_tether(tether, onto, bubble)
  @cells = measure_cells(@net, @shape, @air)
  cell
}

pub fn Foam.inflate(edit self, cell: Int, area: F64) {
  require @has(:cell(cell))
  claim every space: Space { @has(space) == (old self).has(space) }

  @air.inflate(cell, wisps_in(area))
  @cells = measure_cells(@net, @shape, @air)
}

// Draws a wall between two spots of one space. The part on that wall's left is a new cell.
pub fn Foam.span(edit self, first: Spot, second: Spot) {
  area = enclosed_area(@shape.stretch(@net, second, first))
  cell = @air.add_cell(@net.left_of(first.end), wisps_in(area + min(area / 4.0, spare_air)))
  span = @net.span(first.end, second.end, cell)
  @shape.follow_span(span, first, second)
  @cells = measure_cells(@net, @shape, @air)
}

// Lets the walls move for one tick, and then rearranges them where they have to be.
pub fn Foam.move(edit self) {
  // The only walls that this pops are those of a cell that has almost no air.
  claim before Foam.pop(foam, wall) { is_vanishing(foam, wall) }
  claim never uses Air.inflate

  motion.move_walls(edit @shape, @net, @cells)
  for wall in @shape.films.keys() {
    if motion.should_flip(@shape, @net, wall) {
      @net.flip(wall)
      @shape.follow_flip(@net, wall)
    }
  }

  @cells = measure_cells(@net, @shape, @air)
  for _ in 0..most_touches_a_tick {
    if @find_vanishing_wall() is some(wall) { _ = @pop(wall) }
    touch = find_touch(@shape, @net) else break
    @span(touch.first, touch.second)
  }
}

// A tiny cell goes by losing its longest wall, which leaves the least to straighten out.
fn Foam.find_vanishing_wall(self) -> End? {
  claim if result is some(wall) { is_vanishing(self, wall) }

  for cell, amount in @air.held {
    if area_of(amount) < least_air {
      return @walls_of(cell).max_by(end => @shape.films[end.abs()].length())
    }
  }

  none
}

spec fn is_vanishing(foam: Foam, wall: End) -> Bool {
  foam.net.knots.spaces.get(wall) is some(:cell(cell))
    and foam.air.held.get(cell) is some(amount)
    and area_of(amount) < least_air
}

// The walls that part a cell from other spaces, each with the cell on its left.
pub fn Foam.walls_of(self, cell: Int) -> List<End> {
  claim every end in result { @net.knots.spaces.get(end) == :cell(cell) }

  @net.circuit(@cells[cell].end).filter(end => not @net.is_thread(end))
}

// Lets air through every wall for one tick. It passes faster through a longer or a drier wall.
pub fn Foam.seep(edit self) {
  claim every space: Space { @has(space) == (old self).has(space) }

  // A cell only gains air if a neighbor has a higher pressure, and only loses it if one has a
  // lower.
  claim every cell, amount in @air.held {
    amount <= old @air.held[cell] or has_higher_neighbor(old @net, old @cells, cell)
  }

  claim every cell, amount in @air.held {
    amount >= old @air.held[cell] or has_lower_neighbor(old @net, old @cells, cell)
  }

  // Most cells have neighbors of both kinds, so this says it wall by wall. Air only passes between
  // two spaces that share a wall, and by the pressures that were measured in them.
  claim before Air.seep(_, left, right, _) {
    are_neighbors(old @net, left.space, right.space)
      and is_measured(old @cells, left)
      and is_measured(old @cells, right)
  }

  claim identical(self, Foam { ..old self, air: @air })
  claim never uses Air.inflate

  for wall, film in @shape.films {
    invariant every cell: Int { @air.held.has(cell) == (old @air.held).has(cell) }
    invariant every cell, amount in @air.held {
      amount <= old @air.held[cell] or has_higher_neighbor(@net, @cells, cell)
    }

    invariant every cell, amount in @air.held {
      amount >= old @air.held[cell] or has_lower_neighbor(@net, @cells, cell)
    }

    if is_spared(@air, @net.left_of(wall)) or is_spared(@air, @net.right_of(wall)) { continue }
    openness = permeability * film.length() * (1.3 - 0.6 * film.wetness) * motion.tick_seconds
    @air.seep(left_side(@net, @cells, wall), left_side(@net, @cells, -wall), openness)
  }
}

// The last two cells can't vanish, so they stop leaking once they're small.
fn is_spared(air: Air, space: Space) -> Bool {
  air.held.size <= 2 and space is :cell(cell) and area_of(air.held[cell]) < least_air * 4.0
}

fn left_side(net: Net, cells: Map<Int, Cell>, end: End) -> Side {
  space = net.left_of(end)
  Side { space, pressure: pressure_in(cells, space) }
}

spec fn are_neighbors(net: Net, one: Space, other: Space) -> Bool {
  any end, space in net.knots.spaces { space == one and net.knots.spaces.get(-end) == other }
}

spec fn is_measured(cells: Map<Int, Cell>, side: Side) -> Bool {
  match side.space {
    :outside => side.pressure == 0.0
    :cell(id) => cells.get(id) is some(cell) and identical(side.pressure, cell.pressure)
  }
}

spec fn has_higher_neighbor(net: Net, cells: Map<Int, Cell>, cell: Int) -> Bool {
  any end, space in net.knots.spaces {
    space == :cell(cell) and pressure_in(cells, net.right_of(end)) > pressure_in(cells, space)
  }
}

spec fn has_lower_neighbor(net: Net, cells: Map<Int, Cell>, cell: Int) -> Bool {
  any end, space in net.knots.spaces {
    space == :cell(cell) and pressure_in(cells, net.right_of(end)) < pressure_in(cells, space)
  }
}

pub fn Foam.set_wetness(edit self, wall: End, wetness: F64) {
  claim every space: Space { @has(space) == (old self).has(space) }

  @shape.films[wall.abs()].wetness = wetness.clamp(0.0, 1.0)
}
