// How the page tests open the game, play it and read it.
import json { Json }
import test_tabs { BrowserTab, css, open_blank_tab, role, wait }
import ./rules/records { Walk }
import ./rules/trail { Footprint, Snapshot, Trail }
import ./rules/vector { Vector }

// Most tests use the small window, since fewer and smaller frames make a race quicker to test.
pub table Device | width: Int | height: Int | has_touch_screen: Bool {
  small_window   | 820        | 660         | false
  laptop         | 1280       | 800         | false
  phone          | 390        | 800         | true
  small_phone    | 360        | 640         | true
}

pub fn open_game(on: Device = :small_window) -> BrowserTab {
  tab = open_blank_tab()
  if on.has_touch_screen { tab.add_touch_screen() }
  tab.resize(on.width, on.height)
  tab.visit("/")
  tab.set_frame_rate(10)
  tab
}

// Painting takes most of a test's time, so a long race is played in a tiny window.
pub fn shrink(tab: BrowserTab) { tab.resize(200, 200) }

pub fn launderette_button(title: Str) -> Text { css("nav button", showing: title) }

pub fn choose_launderette(tab: BrowserTab, title: Str) { tab.click(launderette_button(title)) }

pub type Pointer = finger | mouse

// `at` is from the target's corner, and may be outside it. On the knob, it's from the hub.
pub fn Pointer.go_down(self, tab: BrowserTab, target: Str, at: Vector = Vector(20.0, 20.0)) {
  if self == :finger { return tab.finger_down(target, at.x, at.y) }
  tab.point_at(target, at.x, at.y)
  tab.pointer_down()
}

pub fn Pointer.come_up(self, tab: BrowserTab) {
  if self == :finger { tab.finger_up() } else { tab.pointer_up() }
}

pub fn Pointer.press(self, tab: BrowserTab, target: Str, at: Vector) {
  @go_down(tab, target, at: at)
  @come_up(tab)
}

// Where a place in the window is, from the target's corner.
pub fn from_corner_of(tab: BrowserTab, target: Str, place: Vector) -> Vector {
  box = tab.bounding_box(target)
  place - Vector(box.x, box.y)
}

// Straight above the hub, where the knob is at 190 rpm.
pub const knob_top = Vector(0.0, -100.0)

pub fn turn_up(tab: BrowserTab, time: Duration) {
  tab.key_down("up")
  wait(time)
  tab.key_up("up")
}

// Holds ↑ for the first second of a race, and returns when the clock shows `time`.
pub fn gallop_until(tab: BrowserTab, time: Duration) {
  turn_up(tab, 1s)
  wait(time - 1s)
}

// Presses each key when the clock shows its time. It shows `from` to begin with.
pub fn press_keys(tab: BrowserTab, from: Duration, keys: [(Duration, Str)]) {
  var now = from
  for (time, key) in keys {
    wait(time - now)
    now = time
    tab.press(key)
  }
}

// These three cross Quick Wash, and return at different moments. This one returns within half a
// second of the line, before there's a finish. It can take over a race whose clock has started.
pub fn race_until_over_line(tab: BrowserTab) {
  turn_up(tab, 1s)
  wait(3s)
  tab.press("left")
  for _ in 0..30 {
    if tab.count(css(".advice")) == 0 { return }
    tab.press("space")
    wait(500ms)
  }

  panic("the machine didn't get across")
}

// The finish appears 1.4 seconds after the line, and takes a press half a second after that.
pub fn race_until_finish_settles(tab: BrowserTab) {
  race_until_over_line(tab)
  wait(2s)
}

// This one takes exactly 8.46, so it can return a tenth of a second before the finish appears. It
// leaves the window at a phone's size.
pub fn race_until_finish_is_due(tab: BrowserTab) {
  shrink(tab)
  turn_up(tab, 1s)
  press_keys(tab, 1s, [(3500ms, "left"), (3500ms, "space"), (7s, "space")])
  wait(2700ms)
  tab.resize(Device.phone.width, Device.phone.height)
  wait(100ms)
}

// The records as the browser keeps them.
pub data Saved is Json { best: Map<Text, Walk> = Map() }

// Saves these records as another tab would.
pub fn Saved.store(self, tab: BrowserTab) { tab.store(:unsent, "records", json.encode(self)) }

pub fn Saved.read(tab: BrowserTab) -> Saved? {
  json.try_decode<Saved>(try tab.stored(:unsent, "records"))
}

// Saves a best run of Quick Wash. It has one footprint, from a pivot.
pub fn save_best(tab: BrowserTab, time_ms: Int) {
  trail = Trail {
    prints: [Footprint { x: 150, y: 350, foot: 0, gait: :pivot }],
    snapshots: [Snapshot { x: 500, y: 250, degrees: 0 }, Snapshot { x: 650, y: 200, degrees: 0 }],
  }

  var saved = Saved {}
  saved.best["quick_wash"] = Walk { time_ms, plug_changes: 7, liters_spun_out: 3.21, trail }
  saved.store(tab)
}

pub fn number_in(tab: BrowserTab, target: Str) -> F64 {
  tab.texts(target)[0].cut(' ').0.to_float() else panic("that isn't a number")
}

pub fn seconds_shown(tab: BrowserTab) -> F64 { number_in(tab, role(:timer)) }

// Where the knob is, to the nearest rpm.
pub fn setting(tab: BrowserTab) -> Text? { tab.attribute("Drum speed", "aria-valuenow") }

// The drum's speed and what the machine is doing, as the middle of the knob shows them.
pub fn readout(tab: BrowserTab) -> List<Text> { tab.texts(css(".rpm, .doing")) }

pub fn gauge(tab: BrowserTab, name: Str) -> F64 {
  reading = tab.texts(css(".gauge", showing: name))[0].replace("{name} ", "")
  reading.cut(' ').0.to_float() else panic("the gauge shows no number")
}
