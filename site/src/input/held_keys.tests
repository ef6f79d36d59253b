import test_tabs { BrowserTab, css, wait }
import ../helpers {
  Pointer, knob_top, open_game, race_until_over_line, readout, seconds_shown, setting, shrink,
  turn_up,
}

with test_tabs

test "a tap turns the knob by 10 rpm" {
  tab = open_game()
  for _ in 0..5 { tab.press("up") }
  expect setting(tab) == "50"
  tab.press("down")
  expect setting(tab) == "40"
}

test "a held key turns the knob by 240 rpm a second, and a tap can't take it past the top" {
  tab = open_game()
  turn_up(tab, 1s)
  expect setting(tab) == "240"
  turn_up(tab, 1s)
  tab.press("up")
  expect setting(tab) == "380"
}

test "the arrow keys turn the knob while they're held, and the later of two wins" {
  tab = open_game()
  tab.press("up")
  wait(300ms)
  tab.key_down("up")
  wait(1s)
  tab.key_down("down")
  wait(500ms)
  expect setting(tab) == "130"
  tab.key_up("down")
  wait(100ms)
  tab.key_up("up")
  tab.press("left")
  wait(1s)
  expect readout(tab) == ["154", "Pivoting left"]
}

test "a tap of down in a pause leaves the knob alone, and the race paused" {
  tab = open_game()
  turn_up(tab, 1s)
  tab.press("p")
  tab.press("down")
  expect setting(tab) == "240" and tab.is_visible("Paused")
}

// Each frame lasts 8 ms, in which a held key turns the knob by 1.92 rpm.
fn open_with_short_frames() -> BrowserTab {
  tab = open_game()
  shrink(tab)
  tab.set_frame_rate(125)
  wait(200ms)
  tab
}

test "a press of any length turns the knob by its time or by 10 rpm, whichever is more" {
  set_time_limit(120s)
  tab = open_with_short_frames()
  tab.press("up")
  var speed = 10.0
  for (key, sign) in [("up", 1.0), ("down", -1.0)] {
    // The long one leaves the last few to run into the end of the knob.
    for ms in [0, 8, 16, 24, 32, 40, 48, 56, 1120, 8, 0, 16, 0] {
      tab.key_down(key)
      wait(Duration.from_ms(ms))
      tab.key_repeat(key)
      tab.key_up(key)
      speed = (speed + sign * max(0.24 * F64(ms), 10.0)).clamp(0.0, 380.0)
      expect (key, ms, setting(tab)) == (key, ms, speed.to_fixed(0))
    }

    expect setting(tab) == if key == "up" { "380" } else { "0" }
  }
}

test "of two presses that overlap, each is made up for what it has turned itself" {
  set_time_limit(120s)
  tab = open_with_short_frames()
  cases = [(0ms, 0ms, "30"), (16ms, 32ms, "30"), (16ms, 96ms, "17"), (96ms, 16ms, "43")]
  for (up_alone, both, speed) in cases {
    for keys in [["up", "down"], ["down", "up"]] {
      for key in ["r", "up", "up", "up"] { tab.press(key) }
      tab.key_down("up")
      wait(up_alone)
      tab.key_down("down")
      wait(both)
      for key in keys { tab.key_up(key) }
      expect setting(tab) == speed
    }
  }
}

test "letting go of one of two held keys doesn't start a race that's waiting" {
  tab = open_game()
  tab.key_down("up")
  wait(500ms)
  tab.key_down("down")
  tab.click(each("Pause", "How to play", "Start over"))
  time = seconds_shown(tab)
  tab.key_up("down")
  wait(500ms)
  expect seconds_shown(tab) == time
}

test "a key that comes up while the race is paused or waiting adds nothing, and starts nothing" {
  set_time_limit(120s)
  (key, (button, speed)) = (each("up", "down"), each(("Pause", "120"), ("Start over", "0")))
  tab = open_game()
  turn_up(tab, 500ms)
  tab.key_down(key)
  tab.click(button)
  tab.key_up(key)
  expect setting(tab) == speed and tab.is_disabled("Pause")
}

test "a tap after the line adds nothing" {
  set_time_limit(120s)
  tab = open_game()
  shrink(tab)
  race_until_over_line(tab)
  for key in ["up", "down"] {
    tab.press(key)
    expect setting(tab) == "240" and tab.count(css("dialog")) == 0
  }
}

test "a key that comes up adds nothing if it wasn't turning this race's knob" {
  tab = open_game()
  tab.key_down("down")
  tab.press("r")
  turn_up(tab, 500ms)
  tab.key_up("down")
  expect setting(tab) == "120"

  tab.press("ctrl+up")
  expect setting(tab) == "120"

  tab.key_down("up")
  tab.hide()
  tab.show()
  tab.press("p")
  tab.key_up("up")
  expect setting(tab) == "120" and tab.is_enabled("Pause")
}

test "a key that's held through starting over turns nothing until the other has been tapped" {
  set_time_limit(120s)
  tab = open_game(on: :laptop)
  tab.key_down("up")
  wait(500ms)
  tab.press("r")
  wait(1s)
  expect tab.is_visible(css(".call")) and (seconds_shown(tab), setting(tab)) == (0.0, "0")

  Pointer.mouse.press(tab, "Drum speed", knob_top)
  wait(1s)
  expect (seconds_shown(tab), setting(tab)) == (1.0, "190")
  tab.press("down")
  expect setting(tab) == "180"
  wait(500ms)
  expect setting(tab) == "300"
}
