import test_tabs { BrowserTab, css }
import ./paint/camera { Camera, Point }
import ./rules/level { Level }
import ./rules/vector { Vector }

pub fn hex_at(tab: BrowserTab, canvas: Str, at: Vector) -> Text {
  color = tab.color_at(canvas, at.x, at.y)
  "#{color.r.hex(2)}{color.g.hex(2)}{color.b.hex(2)}"
}

// The color of a point in the room, while the whole room is in view.
pub fn scene_color(tab: BrowserTab, level: Level, x: F64, y: F64, z: F64 = 0.0) -> Text {
  box = tab.bounding_box(css("#scene"))
  camera = Camera.overview(Vector(box.width, box.height), level.course().room.size)
  hex_at(tab, css("#scene"), camera.project(Point { x, y, z }))
}
