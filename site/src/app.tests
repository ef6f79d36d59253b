import test_tabs { BoundingBox, BrowserTab, css, wait }
import ./helpers { launderette_button, open_game, turn_up }
import ./rules/level { Level }

with test_tabs

test "the room and every control fit on the screen, from a phone to a laptop" {
  tab = open_game()
  for (width, height) in [(360, 640), (390, 800), (844, 390), (1366, 620), (1280, 720)] {
    tab.resize(width, height)
    expect not tab.overflows_horizontally(css("html, .panel"))
    expect tab.bounding_box(css("#scene")).height > 280.0
    for box in tab.bounding_boxes(css(".dial, .panel button, .gauge, .tool")) {
      expect box.x + box.width <= F64(width) and box.y + box.height <= F64(height) - 6.0
    }
  }
}

// The three ways are named in style.css, and each is checked in both of the sheets that have it.
test "the style sheets agree on which windows are stacked, are compact and have the advice above" {
  set_time_limit(120s)
  (width, height, is_stacked, is_compact, is_advice_above) = each(
    (760, 800, true, true, true),
    (761, 800, false, false, false),
    (760, 600, false, false, true),
    (1280, 520, false, true, true),
    (1280, 521, false, false, false),
  )
  tab = open_game(on: :laptop)
  tab.resize(width, height)
  turn_up(tab, 1s)
  (scene, advice, panel) = (box_of(tab, "#scene"), box_of(tab, ".advice"), box_of(tab, ".panel"))
  expect (is_above(scene, panel), is_left_of(scene, panel)) == (is_stacked, not is_stacked)
  expect is_above(box_of(tab, "h1"), box_of(tab, "nav")) == is_stacked

  expect scene.x == if is_compact { 6.0 } else { 14.0 }
  expect is_left_of(box_of(tab, ".dial"), box_of(tab, ".buttons")) == is_compact

  expect (is_above(advice, scene), advice.overlaps(scene)) == (is_advice_above, not is_advice_above)
  expect (scene.y > box_of(tab, ".stage").y) == is_advice_above
}

fn box_of(tab: BrowserTab, selector: Str) -> BoundingBox { tab.bounding_box(css(selector)) }

fn is_above(a: BoundingBox, b: BoundingBox) -> Bool { a.y + a.height <= b.y }

fn is_left_of(a: BoundingBox, b: BoundingBox) -> Bool { a.x + a.width <= b.x }

test "a right click on any control leaves the race as it was" {
  set_time_limit(120s)
  tab = open_game()
  turn_up(tab, 1s)
  wait(3500ms)
  tab.press(each("left", "right"))
  var controls = Level.all.map(level => launderette_button(level.title))
  controls += ["Pause", "Start over", "Mute", "How to play"]
  controls += ["Everyday", "Towels", "Duvet"]
  controls += ["Drum speed", "Spin left", "Spin right", "Move the plug"]
  expect controls.size == tab.count(css("button, [role=slider]"))

  before = tab.screen()
  for control in controls {
    // The middle of the knob is too near its hub to turn it.
    if control == "Drum speed" { tab.point_at(control, 0.0, -100.0) }
    tab.right_click(control)
    expect (control, tab.screen()) == (control, before)
  }
}

test "nothing that a person does at random breaks the page" {
  set_time_limit(120s)
  tab = open_game()
  tab.set_frame_rate(2)
  tab.run_random_steps(40)
}
