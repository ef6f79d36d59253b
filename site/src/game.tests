import test_tabs { BrowserTab, becomes_true, css, role, wait }
import ./helpers {
  Pointer, choose_launderette, gallop_until, gauge, knob_top, open_game, race_until_over_line,
  seconds_shown, setting, shrink, turn_up,
}

with test_tabs

test "crossing the line stops the clock, and the time outlasts a reload" {
  set_time_limit(120s)
  tab = open_game()
  expect tab.texts(css(".targets")) == ["Best – ★★★ 10.00"]
  race_until_over_line(tab)
  time = seconds_shown(tab)
  turn_up(tab, 500ms)
  expect seconds_shown(tab) == time

  tab.reload()
  expect tab.texts(css(".targets")) == ["Best {time.to_fixed(2)} ★★★ 10.00"]
  choose_launderette(tab, "Delicates")
  expect tab.texts(css(".targets")) == ["Best – ★★★ 19.00"]
}

test "no control restarts a finished run, which would then be set beside itself" {
  set_time_limit(120s)
  tab = open_game()
  race_until_over_line(tab)
  (time, slack) = (seconds_shown(tab), gauge(tab, "Cord left"))
  for key in ["p", "p", "up", "space"] { tab.press(key) }
  Pointer.mouse.press(tab, "Drum speed", knob_top)
  wait(2s)
  expect tab.texts(css("figcaption")) == ["This run {time.to_fixed(2)}"]
  expect gauge(tab, "Cord left") == slack
}

test "the clock keeps time at any frame rate, but a stall counts for only 0.12 seconds" {
  (frames_a_second, seconds) = each((10, 2.0), (25, 2.0), (100, 2.0), (2, 0.48))
  tab = open_game()
  shrink(tab)
  tab.set_frame_rate(frames_a_second)
  turn_up(tab, 1s)
  before = seconds_shown(tab)
  wait(2s)
  expect (seconds_shown(tab) - before).round_to(2) == seconds
}

test "the knob carries on with a paused race, and choosing the same load or launderette starts over" {
  set_time_limit(120s)
  tab = open_game(on: :laptop)
  gallop_until(tab, 2s)
  tab.press("p")
  Pointer.mouse.press(tab, "Drum speed", knob_top)
  expect tab.is_enabled("Pause") and setting(tab) == "190"
  wait(1s)
  expect seconds_shown(tab) == 3.0

  tab.click("Everyday")
  expect tab.is_visible(css(".call"))
  expect (seconds_shown(tab), setting(tab), gauge(tab, "Water")) == (0.0, "0", 8.0)

  turn_up(tab, 1s)
  expect seconds_shown(tab) == 1.0
  choose_launderette(tab, "Quick Wash")
  expect tab.is_visible(css(".call")) and seconds_shown(tab) == 0.0
}

test "starting over stays in the same launderette" {
  tab = open_game()
  choose_launderette(tab, "Burst Pipe")
  tab.press("up")
  tab.press("r")
  expect tab.texts(css(".notice h2")) == ["Burst Pipe"]
}

// Waits for the coach to say "Move the plug!", and then for the player to react.
fn react_to_coach(tab: BrowserTab, reaction: Duration) {
  expect becomes_true(10s, () => tab.has_text(role(:status), "Move the plug!"))
  wait(reaction)
}

test "the first race in README.md finishes as it says, for a quick player or a slow one" {
  set_time_limit(120s)
  (held, reaction) = each((1s, 200ms), (900ms, 1s), (1100ms, 600ms))
  tab = open_game()
  shrink(tab)
  turn_up(tab, held)
  react_to_coach(tab, reaction)
  for key in ["left", "space"] { tab.press(key) }
  react_to_coach(tab, reaction)
  tab.press("space")
  wait(3s)
  expect tab.texts(css("dialog h2")) == ["Across the floor!"]
  expect tab.has_text(css("figure"), " 2 plug changes")
}
