// How the launderette, which has three dimensions, lands on a flat canvas.
import math { pi }
import ../rules/vector { Vector }

// A place or a direction in the room, in meters. z is the height above the floor.
pub data Point { x: F64 = 0.0, y: F64 = 0.0, z: F64 = 0.0 }
pub Point is vector

pub fn Point.new(at: Vector, z: F64) -> Point { Point { x: at.x, y: at.y, z } }

pub fn Point.on_floor(self) -> Vector { Vector(@x, @y) }

pub fn Point.length(self) -> F64 { (@x * @x + @y * @y + @z * @z).sqrt() }

pub const wall_height = 2.1

// `focus` is the place on the floor that's drawn in the middle of the canvas, whose `size` is in
// CSS pixels. `scale` is how many of those there are to a meter.
pub data Camera { size: Vector, focus: Vector, scale: F64, yaw: F64 = 0.7, elevation: F64 = 0.68 }

pub fn Camera.step(self, direction: Point) -> Vector {
  flat = direction.on_floor().rotated(@yaw)
  Vector(flat.x, flat.y * @elevation.sin() - direction.z * @elevation.cos()) * @scale
}

pub fn Camera.project(self, point: Point) -> Vector {
  @size / 2.0 + @step(point - Point(@focus, 0.0))
}

// Nearer things give larger numbers, and are drawn later.
pub fn Camera.nearness(self, at: Vector) -> F64 { at.rotated(@yaw).y }

// The whole room and its walls, from the front.
pub fn Camera.overview(size: Vector, room: Vector) -> Camera {
  unit = Camera { size, focus: room / 2.0, scale: 1.0 }
  width = unit.step(Point { x: room.x, y: -room.y }).x
  height = unit.step(Point(room, -wall_height)).y

  // This is the place on the floor that's hidden by the very middle of the room's air.
  behind = Vector(0.0, -wall_height / 2.0 / unit.elevation.tan()).rotated(-unit.yaw)
  Camera { ..unit, focus: unit.focus + behind, scale: 0.94 * min(size.x / width, size.y / height) }
}

pub fn Camera.close_up(size: Vector, focus: Vector) -> Camera {
  Camera { size, focus, scale: (size.x * size.y).sqrt() / 6.0 }
}

// A plan goes a quarter of a meter past each wall, since an outlet may stand on one.
pub fn plan_extent(room: Vector) -> Vector { room + 0.5 }

// The floor from straight above.
pub fn Camera.plan(size: Vector, room: Vector) -> Camera {
  extent = plan_extent(room)
  scale = min(size.x / extent.x, size.y / extent.y)
  Camera { size, focus: room / 2.0, scale, yaw: 0.0, elevation: pi / 2.0 }
}

pub fn Camera.toward(self, goal: Camera, part: F64) -> Camera {
  focus = @focus + (goal.focus - @focus) * part
  Camera { ..goal, focus, scale: @scale + (goal.scale - @scale) * part }
}

test "the overview has every corner of the room in it, on a wide screen or a tall one" {
  (size, room) = (each(Vector(1200.0, 400.0), Vector(390.0, 700.0)), Vector(10.0, 5.0))
  for corner in [Point { z: wall_height }, Point { x: 10.0 }, Point { y: 5.0 }, Point(room, 0.0)] {
    at = Camera.overview(size, room).project(corner)
    expect 0.0 < at.x < size.x and 0.0 < at.y < size.y
  }
}
