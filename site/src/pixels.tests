// How the page tests read a canvas.
import test_tabs { BrowserTab, css, role, wait }
import ./paint/camera { Camera, Point }
import ./rules/level { Level }
import ./rules/vector { Vector }

pub fn hex_at(tab: BrowserTab, canvas: Str, at: Vector) -> Text {
  color = tab.color_at(canvas, at.x, at.y)
  "#{color.r.hex(2)}{color.g.hex(2)}{color.b.hex(2)}"
}

// Waits until the whole room is in view, and large enough to read small things from. The race has
// to be waiting or paused.
pub fn survey(tab: BrowserTab) {
  tab.set_frame_rate(1)
  tab.resize(1600, 1000)
  wait(6s)
}

// The color of a point in the room, while the whole room is in view.
pub fn scene_color(tab: BrowserTab, level: Level, x: F64, y: F64, z: F64 = 0.0) -> Text {
  box = tab.bounding_box(css("#scene"))
  camera = Camera.overview(Vector(box.width, box.height), level.course().room.size)
  hex_at(tab, css("#scene"), camera.project(Point { x, y, z }))
}

// The colors of some places in the room, on one of the finish's plans, which has a 25 cm border.
pub fn plan_colors(tab: BrowserTab, title: Str, room: Vector, places: [Vector]) -> List<Text> {
  canvas = role(:img, "{title}: footprints")
  scale = tab.bounding_box(canvas).width / (room.x + 0.5)
  places.map(place => hex_at(tab, canvas, (place + 0.25) * scale))
}
