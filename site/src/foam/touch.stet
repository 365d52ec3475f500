// Finds walls that are about to run into each other, so that they can stick instead of crossing.
import ../vector { Vector, enclosed_area }
import ./knots { End }
import ./net { Net }
import ./shape { Shape, Spot }

const reach = 12.0

// Two walls near one junction are always close. They only count as touching if they would shut in
// a pocket with at least this many points round it, or are pressed nearly flat together.
const least_pocket_points = 7

// A wall from `first` to `second` would have the smaller part of their space on its left.
pub data Touch { first: Spot, second: Spot }

data Link { wall: End, index: Int, middle: Vector }

pub fn find_touch(shape: Shape, net: Net) -> Touch? {
  links = links_by_x(shape)
  for index, link in links {
    for other in links[index + 1..] {
      gap = other.middle - link.middle
      if gap.x > reach { break }
      if link.wall == other.wall or gap.dot(gap) > reach * reach { continue }
      if touch_between(shape, net, link, other) is some(touch) { return touch }
    }
  }

  none
}

fn links_by_x(shape: Shape) -> List<Link> {
  var links = List<Link>()
  for wall, film in shape.films {
    for index in 0..film.links() {
      links.push(Link { wall, index, middle: film.link_middle(index) })
    }
  }

  links.sort_with((a, b) => a.middle.x < b.middle.x)
  links
}

fn touch_between(shape: Shape, net: Net, one: Link, other: Link) -> Touch? {
  first = shape.spot_facing(one.wall, one.index, other.middle)
  second = shape.spot_facing(other.wall, other.index, one.middle)
  if net.left_of(first.end) != net.left_of(second.end) { return none }

  // Walls that face each other are walked in opposite directions.
  facing = -shape.direction(first).dot(shape.direction(second))
  if facing < 0.5 { return none }
  left = shape.stretch(net, second, first)
  right = shape.stretch(net, first, second)
  if min(left.size, right.size) < least_pocket_points and facing < 0.85 { return none }

  // The way round the rest of the raft encloses more than any pocket, but has a negative area.
  (left_area, right_area) = (enclosed_area(left), enclosed_area(right))
  if 0.0 < left_area <= right_area.abs() { return Touch { first, second } }
  if 0.0 < right_area < left_area.abs() { return Touch { first: second, second: first } }
  none
}
