// Makes a whole raft, by dividing a double bubble again and again.
import math { pi }
import random { Rng }
import ./foam { Foam }
import ./shape { Spot }

// Cells are divided unevenly, so that they don't all end up with six sides.
const least_share = 0.36
const settling_ticks = 45
const most_tries = 20

// While a raft settles, a sliver may vanish or a pocket be shut in. That spoils up to one try in
// forty, and the raft is then made again.
pub fn new_raft(edit rng: Rng, cells: Int, area_each: F64) -> Foam {
  claim result.cells.size == cells

  for _ in 0..most_tries {
    foam = try_raft(edit rng, cells, area_each)
    if foam.cells.size == cells { return foam }
  }

  panic("cells of this size don't last")
}

fn try_raft(edit rng: Rng, cells: Int, area_each: F64) -> Foam {
  var foam = Foam.double_bubble((F64(cells) * area_each / pi).sqrt())
  for _ in 2..cells {
    largest = foam.cells.keys().max_by(id => foam.cells[id].area) else panic("a foam has cells")
    (first, second) = choose_cut(edit rng, foam, largest)
    foam.span(first, second)
  }

  for _ in 0..settling_ticks { foam.move() }
  foam
}

// The shortest of a few cuts from one wall of a cell to another, roughly opposite.
fn choose_cut(edit rng: Rng, foam: Foam, cell: Int) -> (Spot, Spot) {
  spots = foam.walls_of(cell).flat_map(end => {
    List.filled_by(foam.shape.films[end.abs()].links(), link => Spot { end, link })
  })

  var cuts = List<(Spot, Spot)>()
  while cuts.size < 4 {
    start = rng.below(spots.size)
    share = least_share + (1.0 - 2.0 * least_share) * rng.float()
    finish = (start + (share * F64(spots.size)).to_int_clamped()) % spots.size
    if spots[start].end != spots[finish].end { cuts.push((spots[start], spots[finish])) }
  }

  cuts.min_by(
    ((first, second)) => foam.shape.position(first).distance_to(foam.shape.position(second))
  ) else panic("there are four cuts")
}
