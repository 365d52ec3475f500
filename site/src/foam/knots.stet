// The few moves from which every change to the foam's walls is made. Between two moves a wall's end
// may be loose, but ends can only be tied together three at a time.

pub type Space = outside | cell(Int)

// Walls are numbered from 1, and wall w has the two ends w and -w. An end also stands for a walk
// along its wall, which starts from that end.
pub type End = Int

pub type Knots {
  // The end that comes next when you turn left round a junction. A loose end is its own next.
  pub readonly next: Map<End, End>,

  // The space on the left of each walk.
  pub readonly spaces: Map<End, Space>,
  last_wall: Int,
}
  // Every wall has two ends, and a space on each side.
  claim @last_wall >= 0
  claim every end, _ in @next { end != 0 and end <= @last_wall and @next.has(-end) }
  claim every end: End { @spaces.has(end) == @next.has(end) }
  // Three turns round a junction bring you back to the end that you started from.
  claim every first, second in @next {
    @next.get(second) is some(third) and @next.get(third) == first
  }
  // Two walls that meet agree on the space between them.
  claim every first, second in @next {
    first == second or @spaces.get(first) == @spaces.get(-second)
  }

pub fn Knots.new() -> Knots {
  claim result.next.is_empty()

  Knots { next: Map(), spaces: Map(), last_wall: 0 }
}

pub fn Knots.is_loose(self, end: End) -> Bool { @next.get(end) == end }
pub fn Knots.is_tied(self, end: End) -> Bool { @next.has(end) and not @is_loose(end) }

// Adds a wall whose ends are both loose.
pub fn Knots.add_wall(edit self, left: Space, right: Space) -> End {
  claim result > 0 and not (old @next).has(result) and not (old @next).has(-result)
  claim @is_loose(result) and @is_loose(-result)
  claim @spaces.get(result) == left and @spaces.get(-result) == right
  claim every end: End {
    end == result or end == -result or @next.get(end) == (old @next).get(end)
  }

  claim every end: End {
    end == result or end == -result or @spaces.get(end) == (old @spaces).get(end)
  }

  @last_wall += 1
  wall = @last_wall
  @next[wall] = wall
  @next[-wall] = -wall
  @spaces[wall] = left
  @spaces[-wall] = right
  wall
}

pub fn Knots.remove_wall(edit self, wall: End) {
  proved require @is_loose(wall) and @is_loose(-wall)
  claim not @next.has(wall) and not @next.has(-wall)
  claim every end: End {
    end == wall or end == -wall or @next.get(end) == (old @next).get(end)
  }

  claim every end: End {
    end == wall or end == -wall or @spaces.get(end) == (old @spaces).get(end)
  }

  @next.swap_remove(wall)
  @next.swap_remove(-wall)
  @spaces.swap_remove(wall)
  @spaces.swap_remove(-wall)
}

pub fn Knots.set_sides(edit self, wall: End, left: Space, right: Space) {
  proved require @is_loose(wall) and @is_loose(-wall)
  claim identical(@next, old @next)
  claim @spaces.get(wall) == left and @spaces.get(-wall) == right
  claim every end: End {
    end == wall or end == -wall or @spaces.get(end) == (old @spaces).get(end)
  }

  @spaces[wall] = left
  @spaces[-wall] = right
}

// Makes a junction of three loose ends, in the order of turning left.
pub fn Knots.tie(edit self, first: End, second: End, third: End) {
  proved require @is_loose(first) and @is_loose(second) and @is_loose(third)
  proved require first != second and second != third and third != first
  proved require @spaces.get(first) == @spaces.get(-second)
  proved require @spaces.get(second) == @spaces.get(-third)
  proved require @spaces.get(third) == @spaces.get(-first)
  claim identical(@spaces, old @spaces)
  claim @next.get(first) == second and @next.get(second) == third and @next.get(third) == first
  claim every end: End {
    end == first or end == second or end == third or @next.get(end) == (old @next).get(end)
  }

  @next[first] = second
  @next[second] = third
  @next[third] = first
}

// Loosens all three ends at a junction, and returns the other two in the order of turning left.
pub fn Knots.untie(edit self, first: End) -> (End, End) {
  proved require @is_tied(first)
  claim identical(@spaces, old @spaces)
  claim (old @next).get(first) == result.0
    and (old @next).get(result.0) == result.1
    and (old @next).get(result.1) == first
  claim @is_loose(first) and @is_loose(result.0) and @is_loose(result.1)
  claim every end: End {
    end == first or end == result.0 or end == result.1 or @next.get(end) == (old @next).get(end)
  }

  second = @next[first]
  third = @next[second]
  @next[first] = first
  @next[second] = second
  @next[third] = third
  (second, third)
}

pub fn Knots.rename(edit self, from: Space, to: Space) {
  claim identical(@next, old @next)
  claim every end, space in old @spaces {
    @spaces.get(end) == if space == from { to } else { space }
  }

  for _, edit space in @spaces {
    if space == from { space = to }
  }
}

// Walks once round the space on the left of `start`, and gives it another name on the way.
pub fn Knots.rename_round(edit self, start: End, to: Space) {
  proved require @next.has(start) and every end: End { not @is_loose(end) }
  claim identical(@next, old @next)
  claim every end, space in @spaces { space == to or (old @spaces).get(end) == space }

  var at = start
  loop {
    // Walls agree on their spaces, except where the walk began and where it has got to.
    invariant @next.has(at) and (at == start or @spaces.get(start) == to)
    invariant every end: End { @spaces.has(end) == @next.has(end) }
    invariant every end, space in @spaces { space == to or (old @spaces).get(end) == space }
    invariant every end, next in @next {
      if -next == at and at != start {
        @spaces.get(end) == to
      } else {
        -next == start or @spaces.get(end) == @spaces.get(-next)
      }
    }

    @spaces[at] = to
    at = -@next[at]
    if at == start { return }
  }
}
