import test_tabs { css, wait }
import ../helpers { gauge, open_game, seconds_shown, turn_up }

with test_tabs

test "the clock starts only when the drum is turned up" {
  tab = open_game()
  for key in ["left", "down", "space", "p"] { tab.press(key) }
  wait(1s)
  expect seconds_shown(tab) == 0.0
  expect tab.texts(css(".gauge")) == ["Water 8.0 L", "Cord left 1.1 m"]
  turn_up(tab, 1s)
  expect 0.8 <= seconds_shown(tab) <= 1.0
}

test "a gallop spins water out and runs out of cord, and Space moves the plug" {
  tab = open_game()
  turn_up(tab, 1s)
  wait(4s)

  // At 240 rpm, the water left is 8 × exp(-0.14 × (240 / 380)² × 4⅓).
  expect gauge(tab, "Water") == 6.3 and gauge(tab, "Cord left") <= 0.1
  tab.press("space")
  expect gauge(tab, "Cord left") > 1.0
}

test "P pauses and resumes, the plug can't be moved meanwhile, and R starts over" {
  tab = open_game()
  turn_up(tab, 1s)
  wait(3s)
  tab.press("p")
  (time, slack) = (seconds_shown(tab), gauge(tab, "Cord left"))
  tab.click("Move the plug")
  wait(1s)
  expect seconds_shown(tab) == time and gauge(tab, "Cord left") == slack
  tab.press("p")
  wait(1s)
  expect seconds_shown(tab) > time

  tab.press("r")
  wait(1s)
  expect seconds_shown(tab) == 0.0 and gauge(tab, "Water") == 8.0
}

test "leaving the tab with a key held pauses the race and lets the key go" {
  tab = open_game()
  tab.key_down("up")
  wait(200ms)
  tab.hide()
  tab.show()
  wait(1s)
  expect seconds_shown(tab) <= 0.2
  tab.press("p")
  wait(2s)
  expect seconds_shown(tab) > 1.5 and gauge(tab, "Water") == 8.0
}

test "pressing up carries on with a paused race" {
  tab = open_game()
  turn_up(tab, 500ms)
  tab.press("p")
  turn_up(tab, 500ms)
  expect seconds_shown(tab) > 0.5
}

test "letting go of a Space that was held into a pause doesn't carry on" {
  tab = open_game()
  turn_up(tab, 500ms)
  tab.key_down("space")
  tab.click("Pause")
  tab.key_repeat("space")
  tab.key_up("space")
  expect tab.is_visible("Paused")
}

test "no key that was down before a pause ends it, by repeating or by being let go" {
  set_time_limit(120s)
  tab = open_game()
  for key in ["up", "down", "left", "right", "space", "enter", "p"] {
    turn_up(tab, 100ms)

    // Enter and P pause the race by themselves.
    tab.focus("Pause")
    tab.key_down(key)
    if tab.is_enabled("Pause") { tab.click("Pause") }
    tab.key_repeat(key)
    tab.key_up(key)
    expect tab.is_visible("Paused")
  }

  tab.press(each("space", "enter"))
  expect not tab.is_visible("Paused")
}

test "during a race, Space doesn't press the button that was last clicked" {
  tab = open_game()
  tab.click("Start over")
  turn_up(tab, 1s)
  tab.key_down("space")
  tab.key_repeat("space")
  tab.key_up("space")
  expect seconds_shown(tab) > 0.8
}
