// Where the walls are. The net says how they're joined, and this follows each change to it.
import math { tau }
import ../vector { Vector }
import ./film { Bead, Film }
import ./knots { End, Space }
import ./net { Net, Span, Splice, Tether }

// A wall that has just been flipped starts at this length.
const flipped_length = 4.0

// The middle of one link of a wall, seen from the space on the left of `end`. Links are counted
// from that end.
pub data Spot { end: End, link: Int }

pub data Circle { center: Vector, radius: F64 }

// Each film is stored under its wall's number, and runs from the positive end.
pub data Shape { films: Map<End, Film> = Map() }

// A wall's film, running from the given end.
pub fn Shape.film(self, end: End) -> Film {
  if end > 0 { @films[end] } else { @films[-end].reversed() }
}

pub fn Shape.set_film(edit self, end: End, take film: Film) {
  if end > 0 { @films[end] = film } else { @films[-end] = film.reversed() }
}

// The bead that's this many links in from an end.
pub fn Shape.bead(self, end: End, index: Int) -> edit Bead {
  last = @films[end.abs()].links()
  @films[end.abs()].beads[if end > 0 { index } else { last - index }]
}

// The direction in which a wall leaves its junction.
pub fn Shape.heading(self, end: End) -> Vector { @direction(Spot { end, link: 0 }) }

pub fn Shape.direction(self, spot: Spot) -> Vector {
  (@bead(spot.end, spot.link + 1).at - @bead(spot.end, spot.link).at).with_length(1.0)
}

pub fn Shape.position(self, spot: Spot) -> Vector {
  @bead(spot.end, spot.link).at.mix(@bead(spot.end, spot.link + 1).at, 0.5)
}

// A link of a wall, seen from the side that a point is on.
pub fn Shape.spot_facing(self, wall: End, link: Int, point: Vector) -> Spot {
  film = @films[wall]
  if film.link(link).cross(point - film.beads[link].at) > 0.0 { return Spot { end: wall, link } }
  Spot { end: -wall, link: film.links() - 1 - link }
}

// The points of a closed path round the space on the left of `start`.
pub fn Shape.outline(self, net: Net, start: End) -> List<Vector> {
  net.circuit(start).flat_map(end => @film(end).beads[1..].map(bead => bead.at))
}

pub fn Shape.move_junction(edit self, net: Net, end: End, to: Bead) {
  @bead(end, 0) = to
  @bead(net.next(end), 0) = to
  @bead(net.next(net.next(end)), 0) = to
}

// How many times each space's walls wind round a point. That's 1 for the cell that it's in. Only
// the walls that pass it on the side of +x have to be counted.
pub fn Shape.windings(self, net: Net, point: Vector) -> Map<Space, Int> {
  var windings = Map<Space, Int>()
  for wall, film in @films {
    crossings = film.crossings_beyond(point)
    if crossings != 0 {
      windings.get_or_insert(net.left_of(wall), 0) += crossings
      windings.get_or_insert(net.right_of(wall), 0) -= crossings
    }
  }

  windings
}

pub fn Shape.nearest_wall(self, point: Vector) -> End {
  @films.keys().min_by(wall => @films[wall].distance_to(point)) else panic("a foam has walls")
}

// How far a point is from the nearest wall.
pub fn Shape.clearance(self, point: Vector) -> F64 {
  @films[@nearest_wall(point)].distance_to(point)
}

// The nearest spot to a point, among the walls of the space that it's in.
pub fn Shape.nearest_spot(self, net: Net, space: Space, point: Vector) -> Spot? {
  var nearest: Spot? = none, least = F64.infinity()
  for wall, film in @films {
    for link in 0..film.links() {
      distance = film.link_middle(link).distance_to(point)
      if distance >= least { continue }
      spot = @spot_facing(wall, link, point)
      if net.left_of(spot.end) == space { (nearest, least) = (spot, distance) }
    }
  }

  nearest
}

pub fn Shape.follow_removal(edit self, wall: End, splices: [Splice]) {
  for splice in splices {
    @set_film(splice.kept, @film(-splice.gone).followed_by(@film(splice.kept)))
    @films.swap_remove(splice.gone.abs())
  }

  @films.swap_remove(wall.abs())
}

// `net` has already been flipped. The wall opens toward the way that its new neighbors pull it.
pub fn Shape.follow_flip(edit self, net: Net, end: End) {
  middle = @films[end.abs()].point_at(0.5)
  pull = @pull_on(net, end) - @pull_on(net, -end)
  offset = pull.with_length(flipped_length / 2.0)
  @set_film(end, Film.line(middle + offset, middle - offset))
  @move_junction(net, end, Bead { at: middle + offset })
  @move_junction(net, -end, Bead { at: middle - offset })
}

// The pull of the other two walls at an end's junction.
fn Shape.pull_on(self, net: Net, end: End) -> Vector {
  @heading(net.next(end)) + @heading(net.next(net.next(end)))
}

pub fn Shape.follow_tether(edit self, tether: Tether, onto: Spot, bubble: Circle) {
  anchor = @cut(onto, tether.rest)
  ring = Film.arc(bubble.center, bubble.radius, (anchor - bubble.center).angle(), tau)
  @set_film(tether.thread, Film.line(anchor, ring.start()))
  @set_film(tether.ring, ring)
  @bead(-tether.ring, 0) = @bead(tether.ring, 0)
  @bead(-tether.thread, 0) = @bead(tether.ring, 0)
  @bead(tether.thread, 0) = @bead(tether.rest, 0)
}

pub fn Shape.follow_span(edit self, span: Span, first: Spot, second: Spot) {
  from = @cut(first, span.first_rest)
  to = @cut(second, span.second_rest)
  @set_film(span.wall, Film.line(from, to))
  @bead(span.wall, 0) = @bead(span.first_rest, 0)
  @bead(-span.wall, 0) = @bead(span.second_rest, 0)
}

// Cuts a wall at a spot, gives the second part to `rest`, and returns where the cut was made.
fn Shape.cut(edit self, spot: Spot, rest: End) -> Vector {
  (before, after) = @film(spot.end).cut(spot.link)
  at = after.start()
  @set_film(spot.end, before)
  @set_film(rest, after)
  at
}

// The points that are passed in walking round a space from one of its spots to another.
pub fn Shape.stretch(self, net: Net, from: Spot, to: Spot) -> List<Vector> {
  var points: List<Vector> = [@position(from)], end = from.end, first = from.link + 1
  while end != to.end {
    points.append(@film(end).beads[first..].map(bead => bead.at))
    (end, first) = (net.onward(end), 1)
  }

  points.append(@film(end).beads[first..to.link + 1].map(bead => bead.at))
  points.push(@position(to))
  points
}
