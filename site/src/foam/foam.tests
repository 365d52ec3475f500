import random
import ./raft { new_raft }
import ./soundness { expect_sound, settle }

// Cell 1 is the half where x is negative. Cell 3 is a bubble on a thread, out beyond cell 2.
fn with_a_third_bubble() -> Foam {
  var foam = Foam.double_bubble(100.0)
  expect foam.blow(Circle { center: Vector { x: 160.0 }, radius: 20.0 }) == 3
  foam
}

// The same foam, but for the area that one cell is measured to have.
pub fn with_area(foam: Foam, cell: Int, area: F64) -> Foam {
  var changed = copy foam
  changed.cells[cell].area = area
  changed
}

pub fn long_walls(foam: Foam) -> List<End> {
  foam.shape.films.keys().filter(wall => foam.shape.films[wall].length() > 60.0)
}

// The cells that one foam has and a later one hasn't.
pub fn ended_cells(before: Foam, after: Foam) -> List<Space> {
  before.cells.keys().map(cell => Space.cell(cell)).filter(space => not after.has(space))
}

test "a double bubble is two half circles" {
  foam = Foam.double_bubble(100.0)
  expect_sound(foam)
  expect foam.cells[1].area.is_near(15708.0, 60.0) and foam.cells[1].sides == 2
  expect foam.cells[1].center.distance_to(Vector { x: -42.4 }) < 0.2
  spaces = [-150.0, -50.0, 50.0, 150.0].map(x => foam.space_at(Vector { x }))
  expect spaces == [:outside, :cell(1), :cell(2), :outside]
}

test "a new bubble encloses the place where it was blown" {
  foam = with_a_third_bubble()
  expect_sound(foam)
  expect foam.space_at(Vector { x: 160.0 }) == :cell(3)
  expect foam.space_at(Vector { x: 120.0, y: 5.0 }) == :outside
}

test "a bubble can be blown inside a cell" {
  var foam = Foam.double_bubble(100.0)
  expect foam.blow(Circle { center: Vector { x: 40.0 }, radius: 20.0 }) == 3
  expect_sound(foam)
  expect foam.space_at(Vector { x: 40.0 }) == :cell(3)
  expect foam.space_at(Vector { x: 40.0, y: 50.0 }) == :cell(2)
}

test "popping the middle wall makes one cell of both halves" {
  var foam = with_a_third_bubble()
  total = foam.air.total()
  expect foam.pop(1) == Merge { kept: :cell(1), gone: 2 }
  expect_sound(foam)
  expect foam.space_at(Vector { x: 50.0 }) == :cell(1) and foam.air.total() == total
}

test "popping an outer wall opens its cell to the outside, from either end" {
  for wall in [2, -2] {
    var foam = with_a_third_bubble()
    expect foam.pop(wall) == Merge { kept: :outside, gone: 1 }
    expect_sound(foam)
    expect foam.space_at(Vector { x: -50.0 }) == :outside
    expect foam.space_at(Vector { x: 50.0 }) == :cell(2)
  }
}

test "a thread, a wall that has gone and the last two cells can't be popped" {
  var foam = with_a_third_bubble()
  expect foam.pop(foam.shape.nearest_wall(Vector { x: 120.0 })) is none
  ring = foam.shape.nearest_wall(Vector { x: 185.0 })
  expect foam.pop(ring) == Merge { kept: :outside, gone: 3 }
  expect_sound(foam)
  expect foam.pop(ring) is none and foam.pop(1) is none
}

test "a span divides a cell and its air" {
  var foam = Foam.double_bubble(100.0)
  total = foam.air.total()
  foam.span(Spot { end: 1, link: 7 }, Spot { end: -2, link: 11 })
  expect_sound(foam)
  expect foam.cells.values().map(cell => cell.sides) == [3, 3, 3] and foam.air.total() == total
  expect foam.space_at(Vector { x: -30.0, y: -50.0 }) == :cell(3)
  expect foam.space_at(Vector { x: -30.0, y: 50.0 }) == :cell(1)
}

// If they didn't, a player could fill the pool with two cells, and then neither pop nor blow.
test "the last two cells go on leaking while they're large" {
  var foam = Foam.double_bubble(290.0)
  settle(edit foam, 2)
  total = foam.air.total()
  foam.seep()
  expect foam.air.total() < total
}

fn drain_to(edit foam: Foam, cell: Int, area: F64) {
  inside = Side { space: :cell(cell), pressure: area_of(foam.air.held[cell]) - area }
  foam.air.seep(inside, Side { space: :outside, pressure: 0.0 }, 1.0)
}

test "a cell with less than 350 of air goes by losing its longest wall, and no other cell does" {
  var rng = random.new(1)
  start = new_raft(edit rng, 12, 8000.0)
  for id, cell in start.cells {
    longest = start.walls_of(id).max_by(end => start.shape.film(end).length())
      else panic("a cell has walls")
    var lasting = copy start, vanishing = copy start
    drain_to(edit lasting, id, 351.0)
    drain_to(edit vanishing, id, 349.0)
    lasting.move()
    vanishing.move()
    expect lasting.cells.size == 12 and vanishing.cells.size == 11
    expect vanishing.space_at(cell.center) == start.net.right_of(longest)
  }
}
