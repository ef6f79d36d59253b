import test_tabs { role, wait }
import ../helpers { open_game }

with test_tabs

test "the arrow that starts over says so when the keyboard reaches it" {
  tab = open_game()
  tab.press_in("Mute", "shift+tab")
  wait(500ms)
  expect tab.is_focused(role(:button, "Start over"))
  expect tab.texts(role(:tooltip)) == ["Start over"]
}
