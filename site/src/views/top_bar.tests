import test_tabs { css, role, wait }
import ../helpers { open_game, save_best, turn_up }

with test_tabs

test "the arrow that starts over says so when the keyboard reaches it" {
  tab = open_game()
  tab.press_in("Mute", "shift+tab")
  wait(500ms)
  expect tab.is_focused(role(:button, "Start over"))
  expect tab.texts(role(:tooltip)) == ["Start over"]
}

test "every tip on the page is shown by Tab, or is in the help" {
  tab = open_game()
  turn_up(tab, 100ms)

  // A browser shows a title only to a mouse.
  expect tab.count(css("main [title]")) == 0

  var tips = List<Text>()
  tab.focus(css("nav button:last-child"))
  for _ in 0..tab.count(css(".tool")) {
    tab.press("tab")
    wait(500ms)
    tips += tab.texts(role(:tooltip))
  }

  expect tips == ["Pause", "Start over", "Mute", "How to play"]
  other = tab.attribute(css("[data-tip]:not(.tool)"), "data-tip") else panic("it has no tip")
  tab.press("enter")
  expect tab.has_text(css("dialog"), other)
}

test "a launderette's stars can be counted without their colors" {
  (best_ms, stars) =
    each<(Int?, Text)>((none, "☆☆☆"), (15_010, "★☆☆"), (15_000, "★★☆"), (10_000, "★★★"))
  tab = open_game()
  if best_ms is some(time_ms) { save_best(tab, time_ms) }
  expect tab.texts(css("nav .stars")) == [stars, "☆☆☆", "☆☆☆", "☆☆☆", "☆☆☆"]
}
