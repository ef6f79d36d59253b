import test_tabs
import ./helpers { open_game, seconds_shown, turn_up }

with test_tabs

test "muting outlasts a reload, and the race goes on either way" {
  tab = open_game()
  tab.click("Mute")
  tab.reload()
  turn_up(tab, 500ms)
  tab.click("Unmute")
  turn_up(tab, 500ms)
  expect tab.is_visible("Mute") and seconds_shown(tab) >= 0.8
}
