import test_tabs { BrowserTab, css, open_tab, role, wait }
import ./paint/camera { Camera, Point }
import ./rules/level { Level }
import ./rules/vector { Vector }

// Fewer frames make a race quicker to test.
pub fn open_game() -> BrowserTab {
  tab = open_tab("/")
  tab.set_frame_rate(10)
  tab
}

pub fn turn_up(tab: BrowserTab, time: Duration) {
  tab.key_down("up")
  wait(time)
  tab.key_up("up")
}

pub fn number_in(tab: BrowserTab, target: Str) -> F64 {
  tab.texts(target)[0].cut(' ').0.to_float() else panic("that isn't a number")
}

pub fn seconds_shown(tab: BrowserTab) -> F64 { number_in(tab, role(:timer)) }

pub fn gauge(tab: BrowserTab, name: Str) -> F64 {
  reading = tab.texts(css(".gauge", showing: name))[0].replace("{name} ", "")
  reading.cut(' ').0.to_float() else panic("the gauge shows no number")
}

pub fn hex_at(tab: BrowserTab, canvas: Str, at: Vector) -> Text {
  color = tab.color_at(canvas, at.x, at.y)
  "#{color.r.hex(2)}{color.g.hex(2)}{color.b.hex(2)}"
}

// The color of a point in the room, while the whole room is in view.
pub fn scene_color(tab: BrowserTab, level: Level, x: F64, y: F64, z: F64 = 0.0) -> Text {
  box = tab.bounding_box(css("#scene"))
  camera = Camera.overview(Vector(box.width, box.height), level.course().room.size)
  hex_at(tab, css("#scene"), camera.project(Point { x, y, z }))
}
