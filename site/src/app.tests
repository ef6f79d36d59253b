import test_tabs { css, wait }
import ./helpers { launderette_button, open_game, turn_up }
import ./rules/level { Level }

with test_tabs

test "the room and every control fit on the screen, from a phone to a laptop" {
  tab = open_game()
  for (width, height) in [(360, 640), (390, 800), (844, 390), (1366, 620), (1280, 720)] {
    tab.resize(width, height)
    expect not tab.overflows_horizontally(css("html, .panel"))
    expect tab.bounding_box(css("#scene")).height > 280.0
    for box in tab.bounding_boxes(css(".dial, .panel button, .gauge, .tool")) {
      expect box.x + box.width <= F64(width) and box.y + box.height <= F64(height) - 6.0
    }
  }
}

test "the window's size says whether the advice is above the scene, and the controls below it" {
  set_time_limit(120s)
  (width, height, is_advice_above, is_panel_below) = each(
    (760, 800, true, true),
    (761, 800, false, false),
    (760, 600, true, false),
    (1280, 520, true, false),
    (1280, 521, false, false),
  )
  tab = open_game(on: :laptop)
  tab.resize(width, height)
  turn_up(tab, 1s)
  (scene, advice) = (tab.bounding_box(css("#scene")), tab.bounding_box(css(".advice")))
  panel = tab.bounding_box(css(".panel"))
  expect (advice.y + advice.height <= scene.y, advice.overlaps(scene))
    == (is_advice_above, not is_advice_above)
  expect (panel.y >= scene.y + scene.height, panel.x >= scene.x + scene.width)
    == (is_panel_below, not is_panel_below)
}

test "a right click on any control leaves the race as it was" {
  set_time_limit(120s)
  tab = open_game()
  turn_up(tab, 1s)
  wait(3500ms)
  tab.press(each("left", "right"))
  var controls = Level.all.map(level => launderette_button(level.title))
  controls += ["Pause", "Start over", "Mute", "How to play"]
  controls += ["Everyday", "Towels", "Duvet"]
  controls += ["Drum speed", "Spin left", "Spin right", "Move the plug"]
  expect controls.size == tab.count(css("button, [role=slider]"))

  before = tab.screen()
  for control in controls {
    // The middle of the knob is too near its hub to turn it.
    if control == "Drum speed" { tab.point_at(control, 0.0, -100.0) }
    tab.right_click(control)
    expect (control, tab.screen()) == (control, before)
  }
}

test "nothing that a person does at random breaks the page" {
  set_time_limit(120s)
  tab = open_game()
  tab.set_frame_rate(2)
  tab.run_random_steps(40)
}
