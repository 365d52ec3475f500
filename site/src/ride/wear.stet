// Films thin until they burst, unless they're rewetted.
import ../foam/film { Film }
import ../foam/foam { Foam }
import ../foam/knots { End }
import ../foam/motion { tick_seconds }
import ../vector { Vector }
import ./child { Child, room_in }
import ./soap { Soap }

// An ordinary film lasts this long by itself. Each child beside it rubs it thin much sooner.
const seconds_alone = 240.0
const seconds_beside_child = 55.0

// A film below this wetness is about to burst, and the page warns of it.
pub const thin = 0.25

// A child with less room than this elbows through a wall.
const bursting_room = 1500.0

pub const sponge_reach = 40.0
const wetness_a_tick = 0.05
const price_a_length = 4.0

// A sponge goes on working for a moment after it's lifted, so that a tap does some good.
pub data Dab { at: Vector, ticks_left: Int = 20 }

pub fn Dab.after_tick(self) -> Dab? {
  if @ticks_left > 1 { Dab { at: @at, ticks_left: @ticks_left - 1 } } else { none }
}

pub fn dry_films(edit foam: Foam, children: [Child], dryness: F64) {
  for wall in foam.shape.films.keys() {
    if foam.net.is_thread(wall) { continue }
    film = foam.shape.films[wall]
    rate = 1.0 / seconds_alone + F64(children_beside(foam, children, wall)) / seconds_beside_child
    foam.set_wetness(wall, film.wetness - rate * frailty(wall, film) * dryness * tick_seconds)
  }
}

fn children_beside(foam: Foam, children: [Child], wall: End) -> Int {
  (left, right) = (foam.net.left_of(wall), foam.net.right_of(wall))
  children.count(child => child.space != :outside and (child.space == left or child.space == right))
}

// Long films are frailer. So are some others, so that a cell's walls don't all burst together.
fn frailty(wall: End, film: Film) -> F64 {
  luck = (F64(wall) * 0.618).floor_mod(1.0)
  (0.6 + 0.8 * luck) * (0.6 + min(film.length(), 200.0) / 150.0)
}

// Rewets the films in the sponge's reach for one tick. Only water that soaks in costs soap.
pub fn rewet_films(edit foam: Foam, edit soap: Soap, sponge: Vector) {
  for wall in foam.shape.films.keys() {
    film = foam.shape.films[wall]
    if film.distance_to(sponge) > sponge_reach { continue }
    gain = min(1.0 - film.wetness, wetness_a_tick)
    price = (gain * film.length() * price_a_length).ceil().to_int_clamped(low: 0)
    if gain > 0.01 and soap.spend(price) { foam.set_wetness(wall, film.wetness + gain) }
  }
}

// A wall that has dried out, or else the thinnest wall round a child who's being crushed.
// `growing` has the cells that are being blown up, which will soon have room.
pub fn find_bursting_wall(foam: Foam, children: [Child], growing: [Int]) -> End? {
  // No other wall bursts, and a dry one isn't overlooked.
  claim if result is some(wall) {
    (foam.shape.films.get(wall) is some(film) and film.wetness <= 0.0)
      or (foam.net.knots.spaces.get(wall) is some(:cell(cell))
        and children.any(child => child.space == :cell(cell))
        and room_in(foam, children, cell) < bursting_room
        and not growing.has(cell))
  }

  claim every wall, film in foam.shape.films {
    if film.wetness <= 0.0 and foam.can_pop(wall) { result is not none }
  }

  for wall, film in foam.shape.films {
    if film.wetness <= 0.0 and foam.can_pop(wall) { return wall }
  }

  for child in children {
    :cell(cell) = child.space else continue
    if room_in(foam, children, cell) < bursting_room and not growing.has(cell) {
      return foam.walls_of(cell).min_by(end => foam.shape.films[end.abs()].wetness)
    }
  }

  none
}
