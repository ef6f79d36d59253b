import ./vector { Vector }

// A part of the floor: a rectangle that reaches `half` from its center, and then `rounding` further
// all the way around. That covers both boxes and circles.
pub data Area { center: Vector, half: Vector, rounding: F64 }

pub fn Area.box(center: Vector, width: F64, depth: F64) -> Area {
  Area { center, half: Vector(width, depth) / 2.0, rounding: 0.0 }
}

pub fn Area.circle(center: Vector, radius: F64) -> Area {
  Area { center, half: Vector {}, rounding: radius }
}

// The way from the nearest point of the rectangle to `point`.
pub fn Area.outward(self, point: Vector) -> Vector {
  offset = point - @center
  offset - Vector(offset.x.clamp(-@half.x, @half.x), offset.y.clamp(-@half.y, @half.y))
}

// How far outside the area a point is. It's zero or less for a point inside.
pub fn Area.gap_to(self, point: Vector) -> F64 { @outward(point).length() - @rounding }

pub fn Area.has(self, point: Vector) -> Bool { @gap_to(point) <= 0.0 }

expect Area.box(Vector(1.0, 1.0), 4.0, 2.0).gap_to(Vector(6.0, 6.0)) == 5.0
expect Area.box(Vector(1.0, 1.0), 4.0, 2.0).has(Vector(-0.9, 1.9))
expect not Area.circle(Vector {}, 1.0).has(Vector(0.8, 0.8))
