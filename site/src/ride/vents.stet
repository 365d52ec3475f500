// Vents in the pool's floor, which top the raft up as its air leaks away.
import math { tau }
import random { Rng }
import ../foam/air { area_of }
import ../foam/foam { Foam }
import ../foam/shape { Circle }
import ../vector { Vector }
import ./blowing { Puff }
import ./child { Child }

pub const vents = List.filled_by(12, index => {
  Vector.polar((F64(index) + 0.5) * tau / 12.0, if index % 3 == 1 { 130.0 } else { 270.0 })
})

// The vents rest while the raft has this much air. They leave the rest of the pool to the player.
const enough_foam = 190000.0

pub fn blow_from_vent(edit rng: Rng, edit foam: Foam, children: [Child]) -> Puff? {
  if area_of(foam.air.total()) >= enough_foam { return none }
  center = try rng.choice(vents.filter(vent => is_free(foam, children, vent)))
  cell = try foam.blow(Circle { center, radius: 12.0 })
  Puff { cell, owed: 4500.0 + 5000.0 * rng.float() }
}

// A vent keeps out of the children's way, and doesn't crowd a cell of an ordinary size.
fn is_free(foam: Foam, children: [Child], vent: Vector) -> Bool {
  space = foam.space_at(vent)
  if space is :cell(cell) {
    if foam.cells[cell].area < 15000.0 or children.any(child => child.space == space) {
      return false
    }
  }

  foam.shape.clearance(vent) > 20.0
    and children.all(child => child.stage is :queuing | :done or child.at.distance_to(vent) > 70.0)
}
