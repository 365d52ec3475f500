import random
import ../vector { Vector }
import ./air { area_of }
import ./foam { growth_per_side }
import ./shape { Circle }
import ./soundness { count_crossings, expect_sound, settle }

test "a new raft has the cells that were asked for" {
  seed = each(0..4)
  var rng = random.new(seed)
  foam = new_raft(edit rng, 24, 8000.0)
  expect_sound(foam)
  expect foam.cells.size == 24 and count_crossings(foam) == 0
  expect area_of(foam.air.total()).is_near(192000.0, 300.0)
}

// The first try at each of these loses a sliver or gains a pocket as it settles.
test "a raft that settles with a cell too few or too many is made again" {
  (cells, seed) = each((6, 4863), (12, 2836), (12, 3302), (20, 4576), (20, 4573))
  var rng = random.new(seed)
  foam = new_raft(edit rng, cells, 126500.0 / F64(cells))
  expect_sound(foam)
  expect foam.cells.size == cells
}

test "cells with fewer than six sides shrink, and those with more grow" {
  seed = each(0..3)
  var rng = random.new(seed)
  var foam = new_raft(edit rng, 24, 8000.0)
  settle(edit foam, 8)
  for wall in foam.shape.films.keys() { foam.set_wetness(wall, 0.5) }
  before = copy foam.air
  for _ in 0..60 { foam.seep() }
  for id, cell in foam.cells {
    growth = area_of(foam.air.held[id]) - area_of(before.held[id])
    expect growth.is_near(growth_per_side * F64(cell.sides - 6), growth_per_side * 0.5)
  }
}

test "a raft that isn't leaking comes to rest" {
  var rng = random.new(2)
  var foam = new_raft(edit rng, 24, 8000.0)
  settle(edit foam, 20)
  for _, film in foam.shape.films { expect film.beads.all(bead => bead.velocity.length() < 5.0) }
}

test "air seeps faster through dry walls than through wet ones" {
  var rng = random.new(1)
  var wet = new_raft(edit rng, 6, 8000.0), dry = copy wet
  for wall in dry.shape.films.keys() { dry.set_wetness(wall, 0.0) }
  wet.seep()
  dry.seep()
  expect dry.air.total() < wet.air.total()
}

test "a raft that's left alone coarsens down to two cells, which last" {
  var rng = random.new(2)
  var foam = new_raft(edit rng, 7, 1500.0)
  for _ in 0..60 * 30 {
    foam.seep()
    foam.move()
  }

  expect_sound(foam)
  expect foam.cells.size == 2
}

// Pops any wall, or blows a bubble anywhere and returns it.
fn meddle(edit rng: Rng, edit foam: Foam) -> Int? {
  if rng.chance(0.4) {
    _ = foam.pop(rng.choice(foam.shape.films.keys()) else panic("a foam has walls"))
    return none
  }

  center = Vector.polar(rng.float() * 2.0 * pi, rng.float().sqrt() * 300.0)
  if foam.shape.clearance(center) < 15.0 { return none }
  foam.blow(Circle { center, radius: 10.0 })
}

test "however it's popped and blown, a raft stays sound and comes out untangled" {
  set_time_limit(120s)
  var rng = random.new(each(0..8))
  var foam = new_raft(edit rng, 20, 7000.0)
  for _ in 0..60 {
    growing = meddle(edit rng, edit foam)
    for _ in 0..40 {
      if growing is some(cell) and foam.has(:cell(cell)) { foam.inflate(cell, 150.0) }
      foam.seep()
      foam.move()
    }

    expect_sound(foam)
  }

  settle(edit foam, 2)
  expect count_crossings(foam) == 0
}
