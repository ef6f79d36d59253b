// All that lies flat on the floor.
import browser
import ../rules/area { Area }
import ../rules/course { Course }
import ../rules/floor { Floor }
import ../rules/trail { Footprint }
import ../rules/vector { Vector }
import ./brush { Brush }
import ./colors

pub fn paint(brush: Brush, course: Course, floor: Floor) {
  size = course.room.size
  brush.on_floor()
  checker(brush, Area.box(size / 2.0, size.x, size.y), 0.5, "#f4ead3", "#cfe3d0")
  checker(brush, course.finish, 0.25, "#ffffff", "#34465a")

  for patch in floor.patches {
    if patch.surface == :mat { paint_mat(brush, patch.area) }
  }

  puddles = floor.patches.filter(patch => patch.surface == :puddle).map(patch => patch.area)
  within_room(brush, size, () => paint_puddles(brush, puddles))
}

// Each print has the color of the gait that made it.
pub fn paint_footprints(brush: Brush, prints: [Footprint], radius: F64, opacity: F64) {
  brush.on_floor()
  brush.pen.global_alpha = opacity
  for print in prints {
    at = print.at()
    brush.disc(at.x, at.y, radius, colors.of_gait(print.gait))
  }

  brush.pen.global_alpha = 1
}

// Paints on the floor, and cuts off whatever goes over its edge.
pub fn within_room(brush: Brush, size: Vector, paint_shapes: fn()) {
  brush.on_floor()
  brush.pen.save()
  brush.pen.begin_path()
  brush.pen.rect(0, 0, size.x, size.y)
  brush.pen.clip()
  paint_shapes()
  brush.pen.restore()
}

fn checker(brush: Brush, area: Area, side: F64, light: Str, dark: Str) {
  brush.area(area, light)
  corner = area.center - area.half
  counts = area.half * 2.0 / side
  brush.pen.fill_style = dark
  for row in 0..counts.y.round().to_int_clamped() {
    for column in row % 2..counts.x.round().to_int_clamped() by 2 {
      brush.pen.fill_rect(corner.x + F64(column) * side, corner.y + F64(row) * side, side, side)
    }
  }
}

fn paint_mat(brush: Brush, area: Area) {
  brush.area(area, "#96562f")
  brush.area(area, "#c98a4b", margin: -0.05)
  brush.area(area, "#d9a262", margin: -0.14)
  brush.pen.set_line_dash([0.06, 0.07])
  brush.outline(0.025, "#96562f")
  brush.pen.set_line_dash(List<F64>())
}

// All the rims go down first, so that puddles that touch run together.
fn paint_puddles(brush: Brush, puddles: [Area]) {
  for area in puddles { brush.area(area, "#5cb4e0") }
  for area in puddles { brush.area(area, "#8fd3f2", margin: -0.035) }
  for area in puddles {
    brush.pen.begin_path()
    brush.pen.arc(area.center.x, area.center.y, area.rounding * 0.6, 3.2, 4.2)
    brush.outline(0.03, "#e4f6ff")
  }
}
