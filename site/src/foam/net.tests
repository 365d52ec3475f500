type Change = flip(u8) | remove(u8) | tether(u8) | span(u8, u8)
type Changes = List<Change> where it.size <= 60

fn spaces_of(net: Net) -> Set<Space> { Set.of(net.knots.spaces.values()) }

fn apply(edit net: Net, change: Change, new_cell: Int) {
  ends = net.knots.next.keys()
  match change {
    :flip(pick) => {
      end = ends[Int(pick) % ends.size]
      if not net.is_loop(end) { net.flip(end) }
    }
    :remove(pick) => {
      end = ends[Int(pick) % ends.size]
      if not net.is_thread(end) and spaces_of(net).size > 3 { _ = net.remove(end) }
    }
    :tether(pick) => _ = net.tether(ends[Int(pick) % ends.size], new_cell)
    :span(pick, along) => {
      circuit = net.circuit(ends[Int(pick) % ends.size])
      (first, second) = (circuit[0], circuit[Int(along) % circuit.size])
      if first.abs() != second.abs() { _ = net.span(first, second, new_cell) }
    }
  }
}

test "a double bubble has two cells of two sides each" {
  net = Net()
  expect net.circuit(1) == [1, -2] and net.circuit(-1) == [-1, 3] and net.circuit(2) == [2, -3]
}

test "a flip pulls a tethered bubble onto its wall, as a cell with two sides" {
  var net = Net()
  tether = net.tether(2, 3)
  expect net.is_thread(tether.thread) and net.circuit(tether.ring).size == 1
  net.flip(tether.thread)
  expect not net.is_thread(tether.thread) and net.circuit(tether.ring).size == 2
}

test "a tethered bubble takes its thread with it, whichever end of it is removed" {
  for direction in [1, -1] {
    var net = Net()
    tether = net.tether(2, 3)
    _ = net.remove(tether.ring * direction)
    expect net.knots.next.size == 6 and spaces_of(net).size == 3
  }
}

test "the net can always be drawn flat, with each space in one piece" (changes: Changes) {
  var net = Net()
  for index, change in changes {
    apply(edit net, change, 3 + index)

    // This is Euler's formula for a connected drawing in the plane.
    ends = net.knots.next.size
    expect ends / 3 - ends / 2 + spaces_of(net).size == 2
  }

  for end, space in net.knots.spaces {
    expect net.circuit(end).size == net.knots.spaces.count((_, other) => other == space)
  }
}
