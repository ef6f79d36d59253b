import ./vector { Vector, is_indoors }

// A part of the floor, in meters, or of the screen, in CSS pixels. It's a rectangle that reaches
// `half` from its center, and then `rounding` further all the way around. That covers boxes,
// circles and a label's plate.
pub data Area { center: Vector, half: Vector, rounding: F64 }

pub fn Area.box(center: Vector, width: F64, depth: F64) -> Area {
  Area { center, half: Vector(width, depth) / 2.0, rounding: 0.0 }
}

pub fn Area.circle(center: Vector, radius: F64) -> Area {
  Area { center, half: Vector {}, rounding: radius }
}

// The way from the nearest point of the rectangle to `point`.
pub fn Area.outward(self, point: Vector) -> Vector {
  offset = point - @center
  offset - Vector(offset.x.clamp(-@half.x, @half.x), offset.y.clamp(-@half.y, @half.y))
}

// How far outside the area a point is. It's zero or less for a point inside.
pub fn Area.gap_to(self, point: Vector) -> F64 { @outward(point).length() - @rounding }

pub fn Area.has(self, point: Vector) -> Bool { @gap_to(point) <= 0.0 }

// Whether each of `parts` is more than `gap` away from all of `others`. Two areas are as far apart
// as one's middle is from the other, grown by the first.
pub fn are_apart(parts: [Area], others: [Area], gap: F64) -> Bool {
  parts.all(part => others.all(area => {
    grown = Area { ..area, half: area.half + part.half, rounding: area.rounding + part.rounding }
    grown.gap_to(part.center) > gap
  }))
}

// A puddle has just the points within its radius.
pub proof fn circle_has(center: Vector, radius: F64, point: Vector) {
  require is_indoors(center) and is_indoors(point) and 0.0 <= radius <= 100.0

  spec has = Area.circle(center, radius).has(point)
  claim if center.distance_to(point) <= radius - 1e-6 { has }
  claim if center.distance_to(point) >= radius + 1e-6 { not has }
}

// A mat, or a finish, has just the points between its sides.
pub proof fn box_has(center: Vector, width: F64, depth: F64, point: Vector) {
  require is_indoors(center) and is_indoors(point)
  require 0.0 <= width <= 100.0 and 0.0 <= depth <= 100.0

  spec has = Area.box(center, width, depth).has(point)
  spec x = (point.x - center.x).abs()
  spec y = (point.y - center.y).abs()
  claim if x <= width / 2.0 and y <= depth / 2.0 { has }
  claim if x >= width / 2.0 + 1e-6 or y >= depth / 2.0 + 1e-6 { not has }

  spec outward = Area.box(center, width, depth).outward(point)
  prove outward.x.abs() <= 300.0 and outward.y.abs() <= 300.0
  if x >= width / 2.0 + 1e-6 {
    prove outward.x.abs() >= 5e-7
    prove outward.x * outward.x >= 1e-13
    prove outward.length() >= 1e-7
  }

  if y >= depth / 2.0 + 1e-6 {
    prove outward.y.abs() >= 5e-7
    prove outward.y * outward.y >= 1e-13
    prove outward.length() >= 1e-7
  }
}

expect Area.box(Vector(1.0, 1.0), 4.0, 2.0).gap_to(Vector(6.0, 6.0)) == 5.0
expect Area.box(Vector(1.0, 1.0), 4.0, 2.0).has(Vector(-0.9, 1.9))
expect not Area.circle(Vector {}, 1.0).has(Vector(0.8, 0.8))

test "areas are apart only if every pair of them has more than the gap between their edges" {
  box = Area.box(Vector {}, 4.0, 2.0)
  (near, far) = (Area.circle(Vector(5.0, 5.0), 1.0), Area.circle(Vector(50.0, 0.0), 1.0))
  expect are_apart([box], [far, near], 3.9) and not are_apart([box], [far, near], 4.0)
  expect are_apart([box], [], 4.0)
}
