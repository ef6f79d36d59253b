// The arrow that stands in for the finish's label. Everything here is in CSS pixels.
import ../rules/area { Area, are_apart }
import ../rules/vector { Vector }
import ./brush { Brush, ink }
import ./label { finish_color, outline, paint_words }

// Half the size of the plate that says "Finish", in a wide font.
const plate = Vector(31.0, 11.0)
const rounding = 6.0

// How far the finish's label reaches above the place that it marks.
const label_height = 27.0
const margin = 4.0

// An arrow's head is a shaft and then a point, which reach this far to either side.
const head_length = 30.0
const point_length = 19.0
const shaft_reach = 3.5
const barb_reach = 10.0

// The ways that an arrow's tip may move to get clear of something, and how far.
const dodges = List.filled_by(8, i => Vector.at_angle((F64(i) * 45.0).to_radians()))
const longest_dodge = 200

// The middle of an arrow's plate, and the tip of its head.
pub data Arrow { at: Vector, tip: Vector }

// There's no arrow while the finish's whole label is on the scene. Otherwise it lies on the line
// from the middle of the scene to the finish, as far out as it fits.
pub fn Arrow.at_edge(finish: Vector, scene: Vector) -> Arrow? {
  if plate.x <= finish.x <= scene.x - plate.x and label_height <= finish.y <= scene.y {
    return none
  }

  middle = scene / 2.0
  way = (finish - middle).direction()
  length = reach(way, plate) + head_length
  tip_distance = min(reach(way, middle - margin), middle.distance_to(finish))
  at = middle + way * min(tip_distance - length, reach(way, middle - margin - plate))
  Arrow { at, tip: at + way * length }
}

// The arrow whose tip is nearest to `place`, of those that are on the scene and clear of all that's
// `taken`.
pub fn Arrow.near(place: Vector, finish: Vector, scene: Vector, taken: [Area]) -> Arrow? {
  for pixels in 1..=longest_dodge {
    for way in dodges {
      arrow = Arrow.aimed(place + way * F64(pixels), finish)
      if arrow.is_within(scene) and are_apart(arrow.parts(), taken, outline) { return arrow }
    }
  }

  none
}

fn Arrow.aimed(tip: Vector, finish: Vector) -> Arrow {
  way = (finish - tip).direction()
  Arrow { at: tip - way * (reach(way, plate) + head_length), tip }
}

// The corners of its head, in order. The shaft begins under the plate.
fn Arrow.head(self) -> [Vector; 7] {
  way = (@tip - @at).direction()
  neck = @tip - way * point_length
  (shaft, barb) = (way.turned_right() * shaft_reach, way.turned_right() * barb_reach)
  [@at + shaft, neck + shaft, neck + barb, @tip, neck - barb, neck - shaft, @at - shaft]
}

pub fn Arrow.paint(self, brush: Brush) {
  brush.on_screen(@at)
  brush.trace(@head().map(corner => corner - @at))
  brush.fill(finish_color)
  brush.outline(outline, ink)
  brush.rect(-plate.x, -plate.y, plate.x * 2.0, plate.y * 2.0, finish_color, corner: rounding)
  brush.outline(outline, ink)
  paint_words(brush, "Finish", 0.5)
}

pub fn Arrow.has(self, point: Vector) -> Bool {
  back = (@at - @tip).direction()
  (behind, aside) = ((point - @tip).dot(back), (point - @tip).cross(back).abs())
  width = if behind <= point_length { barb_reach * behind / point_length } else { shaft_reach }
  @plate_area().has(point) or (behind <= @tip.distance_to(@at) and aside <= width + outline / 2.0)
}

// Areas that cover all of it between them.
pub fn Arrow.parts(self) -> List<Area> {
  middle = @tip + (@at - @tip).direction() * head_length / 2.0
  [@plate_area(), Area.circle(middle, head_length / 2.0 + outline)]
}

fn Arrow.is_within(self, scene: Vector) -> Bool {
  [@at - plate, @at + plate].all(corner => is_on(scene, corner))
    and @head().all(corner => is_on(scene, corner))
}

fn is_on(scene: Vector, point: Vector) -> Bool {
  0.0 <= point.x <= scene.x and 0.0 <= point.y <= scene.y
}

fn Arrow.plate_area(self) -> Area {
  Area { center: @at, half: plate - rounding, rounding: rounding + outline / 2.0 }
}

// How far it is from the middle of a box to its edge, in this direction.
fn reach(way: Vector, half: Vector) -> F64 { 1.0 / max(way.x.abs() / half.x, way.y.abs() / half.y) }
