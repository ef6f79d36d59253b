// Boxes and tubs, from which everything that stands in the room is made.
import browser
import math { pi }
import ../rules/vector { Vector }
import ./brush { Brush }
import ./camera { Camera, Point }

// A color that can be shaded.
pub data Enamel { hue: Int, saturation: Int, lightness: Int }

pub fn Enamel.new(hue: Int, saturation: Int, lightness: Int) -> Enamel {
  Enamel { hue, saturation, lightness }
}

pub fn Enamel.darker(self, amount: F64) -> Text {
  "hsl({@hue} {@saturation}% {(F64(@lightness) - amount).round()}%)"
}

// A box that's free to turn and tip. `front`, `right` and `up` each go from its center to a face.
pub data Block { center: Point, front: Point, right: Point, up: Point }

// A box that's square to the room, between two heights.
pub fn Block.upright(at: Vector, width: F64, depth: F64, bottom: F64, top: F64) -> Block {
  Block {
    center: Point(at, (bottom + top) / 2.0),
    front: Point { y: depth / 2.0 },
    right: Point { x: -width / 2.0 },
    up: Point { z: (top - bottom) / 2.0 },
  }
}

pub type Face = front | right | back | left | top

// The way out through a face, and the ways that are right and down to someone who's looking at it.
fn Block.axes(self, face: Face) -> (Point, Point, Point) {
  match face {
    :front => (@front, -@right, -@up)
    :right => (@right, @front, -@up)
    :back => (-@front, @right, -@up)
    :left => (-@right, -@front, -@up)
    :top => (@up, -@right, @front)
  }
}

fn Block.shows(self, face: Face, camera: Camera) -> Bool {
  (_, right, down) = @axes(face)
  camera.step(right).cross(camera.step(down)) > 0.0
}

// Begins a path round the faces that show, which together are all that the block covers.
pub fn Block.trace(self, brush: Brush) {
  brush.pen.begin_path()
  for face in Face.all {
    if not @shows(face, brush.camera) { continue }

    (out, right, down) = @axes(face)
    brush.on_plane(@center + out, right, down)
    brush.pen.rect(-1, -1, 2, 2)
  }
}

pub fn Block.paint(self, brush: Brush, enamel: Enamel) {
  @paint_with(brush, enamel, _ => brush.outline(0.012, enamel.darker(24.0)))
}

// `decorate` is called for each face that shows, just after it's filled. It draws in meters from
// the middle of that face.
pub fn Block.paint_with(self, brush: Brush, enamel: Enamel, decorate: fn(Face)) {
  for face in Face.all {
    (out, right, down) = @axes(face)
    if not @shows(face, brush.camera) { continue }

    (wide, tall) = (right.length(), down.length())
    normal = out / out.length()
    shade = 10.0 - 10.0 * normal.z - 4.0 * normal.y + 3.0 * normal.x
    brush.on_plane(@center + out, right / wide, down / tall)
    brush.rect(-wide, -tall, wide * 2.0, tall * 2.0, enamel.darker(shade))
    decorate(face)
  }
}

// A round thing with sloping sides. It leaves the brush facing the viewer, at the middle of its
// top.
pub fn paint_tub(brush: Brush, base: Point, height: F64, radii: (F64, F64), enamel: Enamel) {
  (bottom, top) = radii
  squash = brush.camera.elevation.sin()
  brush.facing_viewer(base + Point { z: height })
  brush.trace([Vector(-top, 0.0), Vector(top, 0.0)])
  brush.pen.ellipse(0, height * brush.camera.elevation.cos(), bottom, bottom * squash, 0, 0, pi)
  brush.fill(enamel.darker(9.0))
  brush.oval(0.0, 0.0, top, top * squash, enamel.darker(0.0))
}
