// The soap film of one wall, as a string of beads. Its first and last beads are at junctions.
import ../vector { Vector }

// Beads are added and dropped so that the links between them keep to these lengths.
const shortest_link = 7.0
pub const longest_link = 19.0
const usual_link = 13.0

pub data Bead { at: Vector, velocity: Vector = Vector {} }

fn Bead.halfway_to(self, other: Bead) -> Bead {
  Bead { at: @at.mix(other.at, 0.5), velocity: @velocity.mix(other.velocity, 0.5) }
}

// Wetness runs from 1 for a fresh film down to 0, where it bursts.
pub data Film { beads: List<Bead>, wetness: F64 = 1.0 }

pub fn Film.line(from: Vector, to: Vector) -> Film {
  links = links_for(from.distance_to(to))
  Film { beads: List.filled_by(links + 1, i => Bead { at: from.mix(to, F64(i) / F64(links)) }) }
}

// Part of a circle, which has its center on the left.
pub fn Film.arc(center: Vector, radius: F64, from_angle: F64, turn: F64) -> Film {
  links = max(links_for(radius * turn), 6)
  step = turn / F64(links)
  beads = List.filled_by(links + 1, i => {
    Bead { at: center + Vector.polar(from_angle + step * F64(i), radius) }
  })

  Film { beads }
}

fn links_for(length: F64) -> Int { (length / usual_link).round().to_int_clamped(1, 1000) }

pub fn Film.links(self) -> Int { @beads.size - 1 }
pub fn Film.start(self) -> Vector { @beads[0].at }
pub fn Film.finish(self) -> Vector { @beads[@links()].at }

// The way from one bead to the next, and the point halfway along it.
pub fn Film.link(self, index: Int) -> Vector { @beads[index + 1].at - @beads[index].at }
pub fn Film.link_middle(self, index: Int) -> Vector { @beads[index].at + @link(index) * 0.5 }

// The point that's this share of the way along the beads.
pub fn Film.point_at(self, share: F64) -> Vector {
  along = share * F64(@links())
  index = along.to_int_clamped(0, @links() - 1)
  @beads[index].at + @link(index) * (along - F64(index))
}

pub fn Film.length(self) -> F64 {
  var length = 0.0
  for index in 0..@links() { length += @link(index).length() }
  length
}

pub fn Film.nearest_to(self, point: Vector) -> Vector {
  var nearest = @start(), least = F64.infinity()
  for index in 0..@links() {
    candidate = point.nearest_between(@beads[index].at, @beads[index + 1].at)
    gap = candidate - point
    if gap.dot(gap) < least { (nearest, least) = (candidate, gap.dot(gap)) }
  }

  nearest
}

pub fn Film.distance_to(self, point: Vector) -> F64 { @nearest_to(point).distance_to(point) }

// How often the film crosses the line from a point toward +x with that point on its left, less how
// often with it on its right.
pub fn Film.crossings_beyond(self, point: Vector) -> Int {
  var crossings = 0
  for index in 0..@links() {
    from = @beads[index].at
    to = @beads[index + 1].at
    if from.y <= point.y < to.y and (to - from).cross(point - from) > 0.0 { crossings += 1 }
    if to.y <= point.y < from.y and (to - from).cross(point - from) < 0.0 { crossings -= 1 }
  }

  crossings
}

pub fn Film.reversed(self) -> Film { Film { beads: @beads.reversed(), wetness: @wetness } }

// The two films that come of cutting this one in the middle of a link.
pub fn Film.cut(self, link: Int) -> (Film, Film) {
  middle: List<Bead> = [@beads[link].halfway_to(@beads[link + 1])]
  before = Film { beads: @beads[..link + 1] + middle, wetness: @wetness }
  after = Film { beads: middle + @beads[link + 1..], wetness: @wetness }
  (before, after)
}

// This film and then one that starts where it finishes. The two share their water.
pub fn Film.followed_by(self, next: Film) -> Film {
  share = F64(next.links()) / F64(@links() + next.links())
  Film { beads: @beads + next.beads[1..], wetness: @wetness + (next.wetness - @wetness) * share }
}

// Adds a bead where the film has stretched, and drops one where it has bunched up.
pub fn Film.respace(edit self) {
  for index in reverse 0..@links() {
    length = @link(index).length()
    if length > longest_link {
      @beads.insert(index + 1, @beads[index].halfway_to(@beads[index + 1]))
    } else if length < shortest_link and @links() > 1 {
      _ = @beads.remove(max(index, 1))
    }
  }
}
