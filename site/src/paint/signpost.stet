// The finish's label, and the arrow that stands in for it while it's off the scene. Everything here
// is in CSS pixels.
import ../rules/vector { Vector }
import ./brush { Brush, ink }

const color = "#ffcf4d"

// Half the size of the plate that says "Finish", in a wide font.
const plate = Vector(31.0, 11.0)

// How far the label reaches above the place that it marks.
const label_height = 27.0
const head_length = 30.0
const margin = 4.0

// The middle of an arrow's plate, and the tip of its head.
data Arrow { at: Vector, tip: Vector }

pub fn paint(brush: Brush, finish: Vector) {
  arrow = arrow_to(finish, brush.camera.size)
    else return brush.tag(brush.measure_tag("Finish", finish), color)

  brush.on_screen(arrow.at)
  tip = arrow.tip - arrow.at
  (way, side) = (tip.direction(), tip.direction().turned_right())
  neck = tip - way * 19.0
  (shaft, barb) = (side * 3.5, side * 10.0)
  brush.trace([shaft, neck + shaft, neck + barb, tip, neck - barb, neck - shaft, -shaft])
  brush.fill(color)
  brush.outline(1.5, ink)
  brush.rect(-plate.x, -plate.y, plate.x * 2.0, plate.y * 2.0, color, corner: 6.0)
  brush.outline(1.5, ink)
  brush.caption("Finish", 0.5)
}

// There's no arrow while the whole label is on the scene. Otherwise it lies on the line from the
// middle of the scene to the finish, as far out as it fits.
fn arrow_to(finish: Vector, scene: Vector) -> Arrow? {
  if plate.x <= finish.x <= scene.x - plate.x and label_height <= finish.y <= scene.y {
    return none
  }

  middle = scene / 2.0
  way = (finish - middle).direction()
  length = reach(way, plate) + head_length
  tip_distance = min(reach(way, middle - margin), middle.distance_to(finish))
  at = middle + way * min(tip_distance - length, reach(way, middle - margin - plate))
  Arrow { at, tip: at + way * length }
}

// How far it is from the middle of a box to its edge, in this direction.
fn reach(way: Vector, half: Vector) -> F64 { 1.0 / max(way.x.abs() / half.x, way.y.abs() / half.y) }
