// What a press of the wand or the pin does to a ride. The sponge works as a step of the tick.
part of ride

// A pin reaches a wall that's this near.
const pin_reach = 26.0

// Why a tool did nothing.
pub type Refusal = beyond_pool | no_soap | no_room | pool_full | last_two | no_wall

// Starts a bubble, which goes on growing until `stop_blowing`.
pub fn Ride.start_blowing(edit self, aim: Vector) {
  claim if fails { identical(self, old self) }

  // A press makes just one cell, for the price of a tap, and a full pool takes none.
  claim if succeeds {
    @foam.air.held.size == old @foam.air.held.size + 1
      and @soap.drops == old @soap.drops - blowing.tap_price
      and not blowing.is_pool_full(old @foam)
  }

  // A press on a child only takes soap if it leaves them inside the new cell.
  claim if succeeds and blowing.child_near(old @children, aim) is some(child) {
    not (old @foam).has(@foam.space_at(child.at))
  }

  // A press on a child is never refused for being beyond the pool.
  claim if blowing.child_near(old @children, aim) is not none { never fails Refusal.beyond_pool }

  child_at = blowing.child_near(@children, aim)?.at
  center = child_at else aim
  if center.length() > blowing.blowing_radius { fail Refusal.beyond_pool }
  if blowing.is_pool_full(@foam) { fail Refusal.pool_full }
  if @soap.drops < blowing.tap_price { fail Refusal.no_soap }
  bubble = blowing.room_for_bubble(@foam, center) else fail Refusal.no_room

  // Near a wall, the only room may be beside the child, and a bubble there is no use to them.
  var blown = copy @foam
  cell = blown.blow(bubble) else fail Refusal.no_room
  if child_at is some(at) and blown.space_at(at) != :cell(cell) { fail Refusal.no_room }
  @foam = blown
  locate(edit @children, @foam)
  _ = @soap.spend(blowing.tap_price)
  @stop_blowing()
  @puffs.push(Puff { cell, owed: blowing.tap_area - @foam.cells[cell].area, is_held: true })
}

pub fn Ride.stop_blowing(edit self) {
  for edit puff in @puffs { puff.is_held = false }
}

// The wall that a pin would pop.
pub fn Ride.wall_near(self, aim: Vector) -> End? {
  claim if result is some(wall) {
    @foam.can_pop(wall) and @foam.shape.films[wall].distance_to(aim) <= pin_reach
  }

  wall = @foam.shape.nearest_wall(aim)
  if @foam.shape.films[wall].distance_to(aim) <= pin_reach and @foam.can_pop(wall) {
    wall
  } else {
    none
  }
}

// Returns the film as it was just before it popped.
pub fn Ride.pop(edit self, aim: Vector) -> Film {
  claim if fails { identical(self, old self) }
  claim succeeds == (old @foam.cells.size > 2 and (old self).wall_near(aim) is not none)

  // A press pops the one wall that's aimed at, which merges exactly two spaces. It takes no soap.
  claim if succeeds {
    (old self).wall_near(aim) is some(wall)
      and has_popped(old @foam, @foam, wall)
      and identical(result, (old @foam).shape.film(wall))
  }

  claim @soap == old @soap

  if @foam.cells.size <= 2 { fail Refusal.last_two }
  wall = @wall_near(aim) else fail Refusal.no_wall
  film = @foam.shape.film(wall)
  _ = @foam.pop(wall)
  locate(edit @children, @foam)
  film
}
