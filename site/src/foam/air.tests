// Cell 1 holds 5,000 wisps, and cell 2 holds 9,000.
fn two_cells() -> Air {
  var air = Air()
  _ = air.add_cell(:outside, 5000)
  _ = air.add_cell(:outside, 9000)
  air
}

const high = Side { space: :cell(1), pressure: 7.0 }
const low = Side { space: :cell(2), pressure: 4.0 }
const open_air = Side { space: :outside, pressure: 0.0 }

test "air follows the pressure, and not the amount, whichever side it's on" {
  for (left, right) in [(high, low), (low, high)] {
    var air = two_cells()
    air.seep(left, right, 0.5)
    expect air.held.values() == [3500, 10500]
  }
}

test "nothing seeps between equal pressures" {
  var air = two_cells()
  air.seep(high, Side { ..low, pressure: 7.0 }, 0.5)
  expect air.held.values() == [5000, 9000]
}

test "a cell can't lose more air than it has" {
  var air = two_cells()
  air.seep(high, low, 100.0)
  expect air.held.values() == [0, 14000]
}

test "air leaks to the outside" {
  var air = two_cells()
  air.seep(open_air, low, 0.25)
  expect air.held.values() == [5000, 8000]
}

test "a merged cell has the air of both, and a cell that's opened loses its own" {
  var air = two_cells()
  air.merge(:cell(2), 1)
  expect air.held.keys() == [2] and air.total() == 14000
  air.merge(:outside, 2)
  expect air.total() == 0
}

test "a cell that's divided off another takes its air from there" {
  var air = two_cells()
  expect air.add_cell(:cell(2), 2000) == 3
  expect air.held.values() == [5000, 7000, 2000]
}
