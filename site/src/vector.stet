// A position or a velocity in the plane. The middle of the pool is at zero.
pub data Vector { x: F64 = 0.0, y: F64 = 0.0 }
pub Vector is vector

pub fn Vector.polar(angle: F64, length: F64) -> Vector {
  Vector { x: angle.cos() * length, y: angle.sin() * length }
}

pub fn Vector.length(self) -> F64 { (@x * @x + @y * @y).sqrt() }
pub fn Vector.angle(self) -> F64 { @y.atan2(@x) }
pub fn Vector.distance_to(self, other: Vector) -> F64 { (other - self).length() }
pub fn Vector.dot(self, other: Vector) -> F64 { @x * other.x + @y * other.y }

// This is positive when `other` points to the left. Left means a turn from x toward y.
pub fn Vector.cross(self, other: Vector) -> F64 { @x * other.y - @y * other.x }
pub fn Vector.turned_left(self) -> Vector { Vector { x: -@y, y: @x } }

pub fn Vector.mix(self, other: Vector, share: F64) -> Vector { self + (other - self) * share }

// The same direction at another length. A vector of zero has no direction, and stays zero.
pub fn Vector.with_length(self, length: F64) -> Vector {
  current = @length()
  if current == 0.0 { self } else { self * (length / current) }
}

pub fn Vector.limited_to(self, length: F64) -> Vector {
  if @dot(self) > length * length { @with_length(length) } else { self }
}

// The point of the line from `from` to `to` that's nearest to this one.
pub fn Vector.nearest_between(self, from: Vector, to: Vector) -> Vector {
  along = to - from
  size = along.dot(along)
  if size == 0.0 { return from }
  from.mix(to, ((self - from).dot(along) / size).clamp(0.0, 1.0))
}

// The area inside a closed path. It's negative if the path has the outside on its left.
pub fn enclosed_area(points: [Vector]) -> F64 {
  var twice = 0.0
  for index, point in points { twice += point.cross(points[(index + 1) % points.size]) }
  twice / 2.0
}

expect Vector { x: 3.0, y: 4.0 }.limited_to(10.0).length() == 5.0
expect Vector { x: 6.0, y: 8.0 }.limited_to(5.0) == Vector { x: 3.0, y: 4.0 }
expect Vector { x: 9.0, y: 1.0 }.nearest_between(Vector {}, Vector { x: 4.0 }) == Vector { x: 4.0 }
expect enclosed_area([Vector {}, Vector { x: 4.0 }, Vector { y: 3.0 }]) == 6.0
