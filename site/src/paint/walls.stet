// The two far walls, and the cut edge of the floor. None of this is in the machine's way.
import browser
import ../rules/vector { Vector }
import ./brush { Brush, ink }
import ./camera { Point, wall_height }
import ./solid { Block, Enamel }

const thickness = 0.14

pub fn paint(brush: Brush, size: Vector, seconds: F64) {
  (outer, middle) = (size + thickness, (size - thickness) / 2.0)
  (plaster, edge) = (Enamel(172, 42, 74), -thickness / 2.0)
  Block.upright(middle, outer.x, outer.y, -0.25, 0.0).paint(brush, Enamel(195, 26, 48))
  Block.upright(Vector(edge, middle.y), thickness, outer.y, 0.0, wall_height).paint(brush, plaster)
  Block.upright(Vector(size.x / 2.0, edge), size.x, thickness, 0.0, wall_height)
    .paint(brush, plaster)

  // Each wall is drawn from its bottom left corner, so heights are negative.
  brush.on_plane(Point { y: size.y }, Point { y: -1.0 }, Point { z: -1.0 })
  paint_trim(brush, size.y)
  paint_window(brush, size.y)

  brush.on_plane(Point {}, Point { x: 1.0 }, Point { z: -1.0 })
  paint_trim(brush, size.x)
  dryers = (size.x - 0.8).to_int_clamped()
  for i in 0..dryers {
    x = (size.x - F64(dryers - 1)) / 2.0 + F64(i)
    paint_dryer(brush, x, if i % 3 == 1 { none } else { seconds * 2.5 + F64(i) })
  }
}

fn paint_trim(brush: Brush, width: F64) {
  brush.rect(0.0, -0.7, width, 0.7, "#2f8f8a")
  brush.rect(0.0, -0.78, width, 0.08, "#f8f2e3")
  brush.rect(0.0, -0.09, width, 0.09, "#22615f")
}

// `tumble` is how far the dryer has turned, or none if it's empty.
fn paint_dryer(brush: Brush, x: F64, tumble: F64?) {
  y = -1.36
  brush.rect(x - 0.44, -1.94, 0.88, 1.02, "#e6edee", corner: 0.06)
  brush.outline(0.015, "#86a3a6")
  brush.rect(x - 0.34, -1.87, 0.4, 0.09, ink, corner: 0.02)
  brush.disc(x + 0.28, -1.825, 0.04, if tumble is none { "#9fb0b5" } else { "#ff7a59" })
  brush.disc(x, y, 0.35, "#9fb4ba")
  brush.disc(x, y, 0.29, "#2e4558")
  angle = tumble else return
  for i in 0..3 {
    turn = angle + F64(i) * 1.7
    at = Vector(x, y) + Vector.at_angle(turn) * 0.16
    brush.oval(at.x, at.y, 0.07, 0.13, "hsl({x * 80.0 + F64(i) * 110.0} 55% 66%)", angle: turn)
  }
}

fn paint_window(brush: Brush, width: F64) {
  middle = width / 2.0
  brush.rect(middle - 1.6, -1.92, 3.2, 1.0, "#22305a", corner: 0.06)
  brush.outline(0.06, "#f8f2e3")

  // Browsers set very small type badly, so the sign is drawn in centimeters.
  brush.pen.translate(middle, 0)
  brush.pen.scale(0.01, 0.01)
  brush.text("LAUNDERETTE", 0.0, -156.0, 34, "#ff9ec7")
  brush.text("OPEN ALL NIGHT", 0.0, -119.0, 19, "#8ff0e4")
}
