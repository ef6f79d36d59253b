// The finish's label, and the arrow that stands in for it while it's off the scene. Everything here
// is in CSS pixels.
import ../rules/area { Area }
import ../rules/vector { Vector }
import ./brush { Brush, Tag, ink }

const color = "#ffcf4d"

// Half the size of the plate that says "Finish", in a wide font.
const plate = Vector(31.0, 11.0)
const rounding = 6.0
const outline = 1.5

// How far the label reaches above the place that it marks.
const label_height = 27.0
const margin = 4.0

// An arrow's head is a shaft and then a point, which reach this far to either side.
const head_length = 30.0
const point_length = 19.0
const shaft_reach = 3.5
const barb_reach = 10.0

// The middle of an arrow's plate, and the tip of its head.
pub data Arrow { at: Vector, tip: Vector }

pub type Signpost = label(Tag) | arrow(Arrow)

// `label` points at the finish, wherever that is.
pub fn Signpost.new(label: Tag, scene: Vector) -> Signpost {
  if arrow_to(label.tip, scene) is some(arrow) { :arrow(arrow) } else { :label(label) }
}

pub fn Signpost.has(self, point: Vector) -> Bool {
  match self {
    :label(tag) => tag.has(point)
    :arrow(arrow) => arrow.has(point)
  }
}

pub fn Signpost.paint(self, brush: Brush) {
  match self {
    :label(tag) => brush.tag(tag, color)
    :arrow(arrow) => arrow.paint(brush)
  }
}

fn Arrow.paint(self, brush: Brush) {
  brush.on_screen(@at)
  tip = @tip - @at
  (way, side) = (tip.direction(), tip.direction().turned_right())
  neck = tip - way * point_length
  (shaft, barb) = (side * shaft_reach, side * barb_reach)
  brush.trace([shaft, neck + shaft, neck + barb, tip, neck - barb, neck - shaft, -shaft])
  brush.fill(color)
  brush.outline(outline, ink)
  brush.rect(-plate.x, -plate.y, plate.x * 2.0, plate.y * 2.0, color, corner: rounding)
  brush.outline(outline, ink)
  brush.caption("Finish", 0.5)
}

fn Arrow.has(self, point: Vector) -> Bool {
  back = (@at - @tip).direction()
  (behind, aside) = ((point - @tip).dot(back), (point - @tip).cross(back).abs())
  width = if behind <= point_length { barb_reach * behind / point_length } else { shaft_reach }
  @plate_area().has(point) or (behind <= @tip.distance_to(@at) and aside <= width + outline / 2.0)
}

fn Arrow.plate_area(self) -> Area {
  Area { center: @at, half: plate - rounding, rounding: rounding + outline / 2.0 }
}

// There's no arrow while the whole label is on the scene. Otherwise it lies on the line from the
// middle of the scene to the finish, as far out as it fits.
fn arrow_to(finish: Vector, scene: Vector) -> Arrow? {
  if plate.x <= finish.x <= scene.x - plate.x and label_height <= finish.y <= scene.y {
    return none
  }

  middle = scene / 2.0
  way = (finish - middle).direction()
  length = reach(way, plate) + head_length
  tip_distance = min(reach(way, middle - margin), middle.distance_to(finish))
  at = middle + way * min(tip_distance - length, reach(way, middle - margin - plate))
  Arrow { at, tip: at + way * length }
}

// How far it is from the middle of a box to its edge, in this direction.
fn reach(way: Vector, half: Vector) -> F64 { 1.0 / max(way.x.abs() / half.x, way.y.abs() / half.y) }
