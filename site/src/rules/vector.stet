// A place, a size, a velocity or a force in a plane. On the floor it's in meters, with x running
// along the back wall and y running away from it. On the screen it's in CSS pixels, with x running
// right and y running down. Either way, a positive angle is a turn to the right.
pub data Vector { x: F64 = 0.0, y: F64 = 0.0 }
pub Vector is vector

pub fn Vector.new(x: F64, y: F64) -> Vector { Vector { x, y } }

pub fn Vector.at_angle(angle: F64) -> Vector { Vector(angle.cos(), angle.sin()) }

pub fn Vector.length(self) -> F64 { (@x * @x + @y * @y).sqrt() }

pub fn Vector.distance_to(self, other: Vector) -> F64 { (other - self).length() }

// The cord's claims all measure with `distance_to`, so this holds it to Pythagoras.
pub proof fn distance_is_straight(a: Vector, b: Vector) {
  require is_indoors(a) and is_indoors(b)

  spec distance = a.distance_to(b)
  spec squares = (b.x - a.x) * (b.x - a.x) + (b.y - a.y) * (b.y - a.y)
  claim distance >= 0.0 and (distance * distance - squares).abs() <= 1e-9
}

// A proof about rounding needs a range, and this one is far larger than any launderette.
pub spec fn is_indoors(place: Vector) -> Bool { place.x.abs() <= 100.0 and place.y.abs() <= 100.0 }

pub fn Vector.angle(self) -> F64 { @y.atan2(@x) }

pub fn Vector.dot(self, other: Vector) -> F64 { @x * other.x + @y * other.y }

// The turning effect of a force that acts at the end of this arm.
pub fn Vector.cross(self, force: Vector) -> F64 { @x * force.y - @y * force.x }

pub fn Vector.turned_right(self) -> Vector { Vector(-@y, @x) }

pub fn Vector.rotated(self, angle: F64) -> Vector {
  self * angle.cos() + @turned_right() * angle.sin()
}

// A vector of zero has no direction, and stays zero.
pub fn Vector.direction(self) -> Vector {
  length = @length()
  if length == 0.0 { self } else { self / length }
}

expect Vector(1.0, 1.0).distance_to(Vector(4.0, 5.0)) == 5.0
expect Vector(2.0, 0.0).rotated(90.0.to_radians()).distance_to(Vector(0.0, 2.0)) < 1e-12
expect Vector {}.direction() == Vector {}
