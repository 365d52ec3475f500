// A child who's standing in the middle of a cell.
pub fn child_in(foam: Foam, cell: Int) -> Child {
  Child {
    name: "Ada",
    look: 0,
    turn: Turn(60),
    wish: :six_sides,
    stage: :riding,
    at: foam.cells[cell].center,
    space: :cell(cell),
  }
}

test "children in one cell share its room, and those elsewhere take none of it" {
  // Each half has 15,700 of room, and a child is cozy with 4,000 to 14,000.
  foam = Foam.double_bubble(100.0)
  child = child_in(foam, 1)
  others: List<Child> = [child_in(foam, 2), Child { ..child, space: :outside }]
  moods = [1, 2, 3, 4].map(count => mood_of(foam, List.filled(count, child) + others, child))
  expect moods == [:too_big, :cozy, :cozy, :too_tight]
}
