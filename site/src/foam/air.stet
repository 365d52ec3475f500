// How much air each cell holds, and how it seeps from one space to the next.
import ./knots { Space }

// Air is counted in whole wisps, so that rounding can't make or lose any. This many fill a unit of
// area.
const wisps_per_area = 1000.0

pub type Wisps = Int where it >= 0

pub fn wisps_in(area: F64) -> Wisps { (area * wisps_per_area).round().to_int_clamped(low: 0) }
pub fn area_of(wisps: Wisps) -> F64 { F64(wisps) / wisps_per_area }

// One side of a wall, as the air finds it.
pub data Side { space: Space, pressure: F64 }

// The outside has no end of air, so only what the cells hold is counted.
pub type Air { pub readonly held: Map<Int, Wisps>, last_cell: Int }
  claim every cell, _ in @held { cell <= @last_cell }

pub fn Air.new() -> Air { Air { held: Map(), last_cell: 0 } }

pub fn Air.has(self, space: Space) -> Bool {
  match space {
    :outside => true
    :cell(cell) => @held.has(cell)
  }
}

pub fn Air.total(self) -> Int { @held.values().sum() }

// Makes a cell from air that's taken out of `source`, as far as that has any.
pub fn Air.add_cell(edit self, source: Space, wanted: Wisps) -> Int {
  require @has(source)
  claim not (old @held).has(result) and @held.size == old @held.size + 1
  claim every cell: Int { @held.has(cell) == (cell == result or (old @held).has(cell)) }
  claim source == :outside or @held.values().sum() == old @held.values().sum()

  @last_cell += 1
  @held[@last_cell] = 0
  move(edit @held, source, :cell(@last_cell), wanted)
  @last_cell
}

pub fn Air.inflate(edit self, cell: Int, amount: Wisps) {
  require @held.has(cell)
  claim every other: Int { @held.has(other) == (old @held).has(other) }

  @held[cell] += amount
}

// Ends the cell `gone`, and lets all its air into `kept`.
pub fn Air.merge(edit self, kept: Space, gone: Int) {
  require @has(kept) and @held.has(gone) and kept != :cell(gone)
  claim every cell: Int { @held.has(cell) == (cell != gone and (old @held).has(cell)) }
  claim every cell, amount in @held {
    amount == old @held[cell] + if kept == :cell(cell) { old @held[gone] } else { 0 }
  }

  move(edit @held, :cell(gone), kept, @held[gone])
  @held.swap_remove(gone)
}

// Lets air through one wall. `openness` is the area that passes for each unit of difference in
// pressure.
pub fn Air.seep(edit self, left: Side, right: Side, openness: F64) {
  require @has(left.space) and @has(right.space)
  claim every cell: Int { @held.has(cell) == (old @held).has(cell) }

  // A cell only loses air to a lower pressure, and only gains it from a higher one.
  claim every cell, amount in @held {
    if amount < old @held[cell] {
      (left.space == :cell(cell) and left.pressure > right.pressure)
        or (right.space == :cell(cell) and right.pressure > left.pressure)
    }
  }

  claim every cell, amount in @held {
    if amount > old @held[cell] {
      (left.space == :cell(cell) and left.pressure < right.pressure)
        or (right.space == :cell(cell) and right.pressure < left.pressure)
    }
  }

  // What one cell loses, the other gains.
  claim if left.space != :outside and right.space != :outside {
    @held.values().sum() == old @held.values().sum()
  }

  amount = wisps_in((left.pressure - right.pressure).abs() * openness)
  if left.pressure > right.pressure {
    move(edit @held, left.space, right.space, amount)
  } else if right.pressure > left.pressure {
    move(edit @held, right.space, left.space, amount)
  }
}

fn move(edit held: Map<Int, Wisps>, from: Space, to: Space, wanted: Wisps) {
  var amount = wanted
  if from is :cell(cell) {
    amount = min(wanted, held[cell])
    held[cell] -= amount
  }

  if to is :cell(cell) { held[cell] += amount }
}
