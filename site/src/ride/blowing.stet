// Bubbles that are being blown up, and where there's room to start one.
import math { tau }
import ../foam/air { area_of }
import ../foam/foam { Foam }
import ../foam/motion { pool_radius }
import ../foam/shape { Circle }
import ../vector { Vector }
import ./child { Child }
import ./soap { Soap }

// A tap pays for a bubble of this size. Holding on pays for more, up to the largest.
pub const tap_area = 5500.0
pub const tap_price = 800
const largest_area = 13000.0
const area_a_tick = 90.0
const price_a_tick = 13

// With more foam than this, there would be no water left for a child to stand in.
const most_foam = 250000.0

// How far from the pool's middle a bubble can start. The margin lets a press on the rim count.
pub const blowing_radius = pool_radius + 10.0

// A bubble that's aimed this near to a child is blown round them.
const child_reach = 30.0
const least_clearance = 13.0

// `owed` is the area that's been paid for and not yet blown.
pub data Puff { cell: Int, owed: F64, is_held: Bool = false }

pub fn is_pool_full(foam: Foam) -> Bool { area_of(foam.air.total()) > most_foam }

pub fn child_near(children: [Child], aim: Vector) -> read Child? {
  var nearest: Int? = none, least = child_reach
  for index, child in children {
    distance = child.at.distance_to(aim)
    if child.stage == :riding and distance < least { (nearest, least) = (index, distance) }
  }

  children[try nearest]
}

// A circle that's clear of every wall, as near to `aim` as can be found.
pub fn room_for_bubble(foam: Foam, aim: Vector) -> Circle? {
  for offset in [0.0, 6.0, 14.0, 24.0] {
    around = List.filled_by(8, step => aim + Vector.polar(F64(step) * tau / 8.0, offset))
    center = around.max_by(point => foam.shape.clearance(point)) else panic("there are eight")
    clearance = foam.shape.clearance(center)
    if clearance >= least_clearance and center.length() < blowing_radius {
      return Circle { center, radius: (clearance - 13.0).clamp(10.0, 22.0) }
    }
  }

  none
}

// Blows a little more into each bubble, and forgets those that are finished or have popped.
pub fn blow_puffs(edit puffs: List<Puff>, edit foam: Foam, edit soap: Soap) {
  puffs.retain(puff => foam.has(:cell(puff.cell)))
  for edit puff in puffs {
    if puff.owed <= 0.0
        and puff.is_held
        and has_room_to_grow(foam, puff.cell)
        and soap.spend(price_a_tick) {
      puff.owed += area_a_tick
    }

    amount = min(puff.owed, area_a_tick)
    if amount > 0.0 { foam.inflate(puff.cell, amount) } else { puff.is_held = false }
    puff.owed -= amount
  }

  puffs.retain(puff => puff.owed > 0.0 or puff.is_held)
}

fn has_room_to_grow(foam: Foam, cell: Int) -> Bool {
  area_of(foam.air.held[cell]) < largest_area and not is_pool_full(foam)
}
