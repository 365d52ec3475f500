// The group portrait is a raft of its own, with one cell for each child who came to the ride.
import random
import ../foam/air { area_of }
import ../foam/foam { Foam }
import ../foam/raft { new_raft }
import ./child { Child }
import ./plan { Plan }
import ./ride { Ride }

const raft_area = 230000.0

// The cells start small and uneven, and take about this many ticks to swell to one size.
const first_share = 0.55
const swelling_ticks = 70.0

pub data Sitter { child: Child, cell: Int, has_ribbon: Bool }

pub type Portrait {
  pub readonly plan: Plan,
  pub readonly stars: Int,
  pub readonly ribbons: Int,
  pub readonly sitters: List<Sitter>,
  pub readonly foam: Foam,
}
  // Its totals are the stars and the ribbons of the children who are in it.
  claim @stars == @sitters.sum(sitter => sitter.child.turn.stars())
  claim @ribbons == @sitters.count(sitter => sitter.has_ribbon)
  // No two of them share a cell.
  claim every later in 0..@sitters.size {
    every earlier in 0..later { @sitters[earlier].cell != @sitters[later].cell }
  }
  claim every method { @plan == old @plan and identical(@sitters, old @sitters) }

pub fn Portrait.new(ride: Ride) -> Portrait {
  // Everyone is in it, even those who left early.
  claim result.sitters.size == ride.children.size
  claim every index, sitter in result.sitters { identical(sitter.child, ride.children[index]) }
  claim every sitter in result.sitters { sitter.has_ribbon == ride.has_ribbon(sitter.child) }
  claim result.plan == ride.plan
    and result.stars == ride.stars()
    and result.ribbons == ride.ribbons()

  var rng = random.new(ride.ticks)
  foam = new_raft(edit rng, ride.children.size, first_share * raft_area / F64(ride.children.size))
  cells = foam.cells.keys().sorted_by(id => -foam.air.held[id])
  sitters = List.filled_by(ride.children.size, index => Sitter {
    child: ride.children[index],
    cell: cells[index],
    has_ribbon: ride.has_ribbon(ride.children[index]),
  })

  Portrait { plan: ride.plan, stars: ride.stars(), ribbons: ride.ribbons(), sitters, foam }
}

// No air seeps here, so the portrait keeps its cells for as long as anyone looks at it.
pub fn Portrait.tick(edit self) {
  area_each = raft_area / F64(@sitters.size)
  for sitter in @sitters {
    lack = area_each - area_of(@foam.air.held[sitter.cell])
    if lack > 1.0 {
      @foam.inflate(sitter.cell, min(lack, area_each * (1.0 - first_share) / swelling_ticks))
    }
  }

  @foam.move()
}
