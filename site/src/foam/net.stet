// Which walls meet at each junction, and which space lies on each side of each wall. There are no
// positions here, so the rules about walls can be proved whatever shape the foam is in.
import ./knots { End, Knots, Space }

// Two walls that have become one. The wall of `kept` now starts where the wall of `gone` finished.
pub data Splice { kept: End, gone: End }

// A new bubble, which is one wall in a loop. A thread runs to it from a wall that has been cut in
// two, and `rest` is the second part of that wall.
pub data Tether { ring: End, thread: End, rest: End }

// A new wall between two walls that have each been cut in two, and the second parts of those.
pub data Span { wall: End, first_rest: End, second_rest: End }

pub type Net { pub readonly knots: Knots }
  // Walls always meet in threes. Ends can only be tied in threes, and here none is left loose.
  claim every end: End { not @knots.is_loose(end) }

// The smallest foam is a double bubble. Wall 1 is the one in the middle, and it has cell 1 on its
// left. Wall 2 goes round cell 1, and wall 3 round cell 2. All three start at the same junction.
pub fn Net.new() -> Net {
  claim every _, space in result.knots.spaces { space is :outside | :cell(1) | :cell(2) }

  var knots = Knots()
  middle = knots.add_wall(:cell(1), :cell(2))
  round_first = knots.add_wall(:outside, :cell(1))
  round_second = knots.add_wall(:cell(2), :outside)
  knots.tie(middle, round_first, round_second)
  knots.tie(-middle, -round_second, -round_first)
  Net { knots }
}

pub fn Net.has(self, end: End) -> Bool { @knots.next.has(end) }
pub fn Net.next(self, end: End) -> End { @knots.next[end] }
pub fn Net.left_of(self, end: End) -> Space { @knots.spaces[end] }
pub fn Net.right_of(self, end: End) -> Space { @knots.spaces[-end] }

pub spec fn Net.borders(self, space: Space) -> Bool {
  any _, beside in @knots.spaces { beside == space }
}

// A thread has the same space on both sides. It holds two parts of the foam together.
pub fn Net.is_thread(self, end: End) -> Bool { @left_of(end) == @right_of(end) }

pub fn Net.share_a_wall(self, one: Space, other: Space) -> Bool {
  @knots.spaces.any((end, space) => space == one and @knots.spaces.get(-end) == other)
}

// A loop starts and finishes at one junction.
pub fn Net.is_loop(self, end: End) -> Bool { @next(end) == -end or @next(-end) == end }

// The walk that carries on round the space on the left, from where this one finishes.
pub fn Net.onward(self, end: End) -> End { @next(@next(-end)) }

// The walls round the space on the left of `start`, in order.
pub fn Net.circuit(self, start: End) -> List<End> {
  claim every end in result { @knots.spaces.get(end) == @knots.spaces.get(start) }

  var ends: List<End> = [start], at = @onward(start)
  while at != start {
    invariant @knots.spaces.get(at) == @knots.spaces.get(start)
    invariant every end in ends { @knots.spaces.get(end) == @knots.spaces.get(start) }

    ends.push(at)
    at = @onward(at)
  }

  ends
}

// Gives a wall a quarter turn, so that the spaces at its ends meet and the spaces at its sides
// part.
pub fn Net.flip(edit self, end: End) {
  require @has(end) and not @is_loop(end)
  claim every _, space in @knots.spaces { (old self).borders(space) }

  (near_left, near_right) = @knots.untie(end)
  (far_right, far_left) = @knots.untie(-end)
  @knots.set_sides(end, @knots.spaces[near_left], @knots.spaces[far_right])
  @knots.tie(end, near_right, far_right)
  @knots.tie(-end, far_left, near_left)
}

// Takes a wall away. The space on its right becomes part of the space on its left, and the two
// walls that remain at each of its junctions are spliced into one.
pub fn Net.remove(edit self, end: End) -> [Splice; 2] {
  require @has(end) and not @is_thread(end)
  claim not @has(end)
  claim every other, space in @knots.spaces {
    (old @knots.spaces).get(other) is some(was)
      and space == if was == (old self).right_of(end) { (old self).left_of(end) } else { was }
  }

  (kept, gone) = (@left_of(end), @right_of(end))

  // A loop hangs from a thread, which has to be spliced onto the loop so that it goes too.
  first = if @next(-end) == end { -end } else { end }
  @knots.rename(gone, kept)
  spec renamed = @knots.spaces
  near = detach(edit @knots, first)
  far = detach(edit @knots, -first)
  prove every other, space in @knots.spaces { renamed.get(other) == space }
  @knots.remove_wall(end)
  prove every other, space in @knots.spaces { renamed.get(other) == space }
  [near, far]
}

// Adds a cell on the left of a wall, and ties it to that wall by a thread.
pub fn Net.tether(edit self, onto: End, cell: Int) -> Tether {
  require @has(onto)
  claim every _, space in @knots.spaces { space == :cell(cell) or (old self).borders(space) }

  around = @left_of(onto)
  thread = @knots.add_wall(around, around)
  rest = attach(edit @knots, thread, onto)
  ring = @knots.add_wall(:cell(cell), around)
  @knots.tie(-thread, ring, -ring)
  Tether { ring, thread, rest }
}

// Divides a space by a wall from `first` to `second`. The part on that wall's left is a new cell.
pub fn Net.span(edit self, first: End, second: End, cell: Int) -> Span {
  require @has(first) and @has(second) and first != second and first != -second
  require @left_of(first) == @left_of(second)
  claim every _, space in @knots.spaces { space == :cell(cell) or (old self).borders(space) }

  around = @left_of(first)
  wall = @knots.add_wall(around, around)
  first_rest = attach(edit @knots, wall, first)
  prove every _, space in @knots.spaces { (old self).borders(space) }
  second_rest = attach(edit @knots, -wall, second)
  prove every _, space in @knots.spaces { (old self).borders(space) }
  @knots.rename_round(wall, :cell(cell))
  Span { wall, first_rest, second_rest }
}

// Cuts the wall `onto` in two, and ties a loose end there, on its left. Returns the second part.
fn attach(edit knots: Knots, end: End, onto: End) -> End {
  proved require knots.is_loose(end) and knots.is_tied(onto) and knots.is_tied(-onto)
  proved require knots.spaces.get(end) == knots.spaces.get(onto)
  proved require knots.spaces.get(-end) == knots.spaces.get(onto)
  claim every other: End {
    knots.is_loose(other) == (other != end and (old knots).is_loose(other))
  }

  claim every other, space in old knots.spaces { knots.spaces.get(other) == space }
  claim every other, space in knots.spaces {
    (old knots.spaces).has(other)
      or space == knots.spaces.get(onto)
      or space == knots.spaces.get(-onto)
  }

  (second, third) = knots.untie(-onto)
  rest = knots.add_wall(knots.spaces[onto], knots.spaces[-onto])
  knots.tie(-rest, second, third)
  knots.tie(rest, end, -onto)
  rest
}

// Loosens one end, and splices the other two walls at its junction.
fn detach(edit knots: Knots, end: End) -> Splice {
  proved require knots.is_tied(end) and knots.spaces.get(end) == knots.spaces.get(-end)
  proved require knots.next.get(-end) != end
  proved require every other: End { other == -end or not knots.is_loose(other) }
  claim every other: End {
    knots.is_loose(other) == (other == end or (old knots).is_loose(other))
  }

  claim every other, space in knots.spaces { (old knots.spaces).get(other) == space }

  (kept, gone) = knots.untie(end)
  if kept == -gone { panic("a wall of the last two cells was removed") }
  (second, third) = knots.untie(-gone)
  knots.tie(kept, second, third)
  knots.remove_wall(gone)
  Splice { kept, gone }
}
