// A place or a movement on the page, in units of which a small letter is 100 tall. y points down.
pub data Vector { x: F64 = 0.0, y: F64 = 0.0 }
pub Vector is vector

// A vector of length one. As a scribe measures it, 0° points right and 90° points up.
pub fn Vector.at_angle(degrees: F64) -> Vector {
  Vector { x: degrees.to_radians().cos(), y: -degrees.to_radians().sin() }
}

pub fn Vector.angle(self) -> F64 { (-@y).atan2(@x).to_degrees() }
pub fn Vector.length(self) -> F64 { (@x * @x + @y * @y).sqrt() }
pub fn Vector.distance_to(self, other: Vector) -> F64 { (other - self).length() }

// This is negative if the two are more than a right angle apart.
pub fn Vector.dot(self, other: Vector) -> F64 { @x * other.x + @y * other.y }

// The signed area of the parallelogram that the two span.
pub fn Vector.cross(self, other: Vector) -> F64 { @x * other.y - @y * other.x }

// A vector of zero has no direction, and stays zero.
pub fn Vector.unit(self) -> Vector {
  if @length() == 0.0 { self } else { self / @length() }
}

pub fn Vector.at_most(self, length: F64) -> Vector {
  if @length() <= length { self } else { @unit() * length }
}

// The point that's this share of the way to `other`.
pub fn Vector.toward(self, other: Vector, share: F64) -> Vector { self + (other - self) * share }

// Turned clockwise, so that a heading gives the direction to its right.
pub fn Vector.quarter_turned(self) -> Vector { Vector { x: -@y, y: @x } }
