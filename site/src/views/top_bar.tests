import test_tabs { css, role, wait }
import ../helpers { open_game, save_best, seconds_shown, turn_up }

with test_tabs

test "the arrow that starts over says so when the keyboard reaches it" {
  tab = open_game()
  tab.press_in("Mute", "shift+tab")
  wait(500ms)
  expect tab.is_focused(role(:button, "Start over"))
  expect tab.texts(role(:tooltip)) == ["Start over"]
}

test "every tip on the page is shown by Tab, or is in the help" {
  tab = open_game()
  turn_up(tab, 100ms)

  // A browser shows a title only to a mouse.
  expect tab.count(css("main [title]")) == 0

  var tips = List<Text>()
  tab.focus(css("nav button:last-child"))
  for _ in 0..tab.count(css(".tool")) {
    tab.press("tab")
    wait(500ms)
    tips += tab.texts(role(:tooltip))
  }

  expect tips == ["Pause", "Start over", "Mute", "How to play"]
  other = tab.attribute(css("[data-tip]:not(.tool)"), "data-tip") else panic("it has no tip")
  tab.press("enter")
  expect tab.has_text(css("dialog"), other)
}

test "a launderette's stars can be counted without their colors" {
  (best_ms, stars) =
    each<(Int?, Text)>((none, "☆☆☆"), (15_010, "★☆☆"), (15_000, "★★☆"), (10_000, "★★★"))
  tab = open_game()
  if best_ms is some(time_ms) { save_best(tab, time_ms) }
  expect tab.texts(css("nav .stars")) == [stars, "☆☆☆", "☆☆☆", "☆☆☆", "☆☆☆"]
}

test "each launderette shows the stars that its best time has earned" {
  tab = open_game()
  save_best(tab, 12_000)
  expect tab.name_of(css("nav button:nth-child(1) .stars")) == "2 of 3 stars"
  expect tab.name_of(css("nav button:nth-child(2) .stars")) == "0 of 3 stars"
}

test "the buttons in the top bar pause the race and start it over" {
  tab = open_game()
  expect tab.is_disabled("Pause")
  turn_up(tab, 1s)
  tab.click("Pause")
  wait(2s)
  tab.click("Carry on")
  wait(1s)
  expect 1.8 <= seconds_shown(tab) <= 2.0
  tab.click("Start over")
  expect seconds_shown(tab) == 0.0 and tab.is_visible(role(:heading, "Quick Wash"))
}
