import test_tabs { css }
import ../helpers {
  Pointer, from_corner_of, gallop_until, gauge, open_game, seconds_shown, turn_up,
}
import ../rules/vector { Vector }

with test_tabs

test "opening the help pauses the race, and the keys that it lists do nothing while it's open" {
  tab = open_game()
  turn_up(tab, 500ms)
  tab.click("How to play")
  time = seconds_shown(tab)
  expect tab.has_text(css("dialog"), "Speed the drum up")
  turn_up(tab, 500ms)
  tab.press("r")
  tab.click("Got it")
  expect seconds_shown(tab) == time and tab.is_visible("Paused")
}

test "a click on the scene around the help closes it, and leaves the race paused" {
  set_time_limit(120s)
  tab = open_game(on: :laptop)
  gallop_until(tab, 4500ms)
  tab.click("How to play")
  Pointer.mouse.press(tab, css("dialog"), from_corner_of(tab, css("dialog"), Vector(100.0, 400.0)))
  expect tab.count(css("dialog")) == 0 and tab.is_visible("Paused")
  expect (seconds_shown(tab), gauge(tab, "Cord left")) == (4.5, 0.0)
}

test "the help says which key moves the plug on a laptop that's zoomed to 200%" {
  tab = open_game()
  tab.resize(640, 400)
  tab.press_in("How to play", "enter")
  expect tab.has_text(css("dialog"), "Space")
}

test "at every size, the help lists every key and fits the window" {
  tab = open_game()
  tab.press_in("How to play", "enter")
  for (width, height) in [(320, 256), (360, 640), (640, 400), (844, 390), (1280, 720)] {
    tab.resize(width, height)
    expect keyboard.commands.all(command => tab.has_text(css("dialog"), command.label))
    expect tab.texts(css("dialog kbd.shortcut")) == ["↑", "↓", "←", "→", "Space", "L", "P", "R"]
    expect not tab.overflows_horizontally(css("dialog"))
  }
}

test "on a phone, the help leaves the keys out" {
  tab = open_game(on: :phone)
  tab.tap("How to play")
  expect tab.has_text(css("dialog"), "The load lightens")
    and tab.texts(css("dialog kbd")).is_empty()
}

test "the help says that an outlet can be pressed, and which one" {
  tab = open_game()
  tab.click("How to play")
  expect tab.has_text(css("dialog"), "takes the nearest free outlet")
  expect tab.has_text(css("dialog"), "You can also tap or click that outlet to plug into it.")
}
