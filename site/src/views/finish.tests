import test_tabs { BrowserTab, css, role, wait }
import ../helpers {
  Pointer, Saved, from_corner_of, gauge, open_game, press_keys, race_until_finish_is_due,
  race_until_finish_settles, race_until_over_line, save_best, seconds_shown, shrink, turn_up,
}
import ../input/keyboard
import ../palette
import ../pixels { plan_colors }
import ../rules/trail { Footprint }
import ../rules/vector { Vector }

with test_tabs

// The color of a place in Quick Wash, which is 8.5 meters by 4, on one of the two plans.
fn plan_color(tab: BrowserTab, title: Str, x: F64, y: F64) -> Text {
  plan_colors(tab, title, Vector(8.5, 4.0), [Vector(x, y)])[0]
}

test "a first run has nothing beside it, and leads on to the next launderette" {
  set_time_limit(120s)
  tab = open_game()
  race_until_finish_settles(tab)
  tab.press("space")
  expect tab.texts(css("dialog h2")) == ["Across the floor!"]
  expect tab.texts(css("figcaption")) == ["This run {seconds_shown(tab).to_fixed(2)}"]
  expect tab.name_of(css("dialog .stars")) == "3 of 3 stars"
  spun_out = (8.0 - gauge(tab, "Water")).to_fixed(1)
  expect tab.texts(css("figure p"))[0].ends_with(" · 2 plug changes · {spun_out} L spun out")

  tab.click("On to Delicates")
  expect tab.is_visible(role(:heading, "Delicates")) and seconds_shown(tab) == 0.0
}

test "the finish names the race, and gives its stars, its time and its tally" {
  set_time_limit(120s)
  tab = open_game(on: :laptop)
  tab.click("Duvet")
  turn_up(tab, 1s)
  press_keys(tab, 1s, [
    (1500ms, "left"),
    (3500ms, "right"),
    (3500ms, "space"),
    (6s, "left"),
    (7500ms, "space"),
  ])
  wait(3s)
  expect tab.texts(css("dialog .race, dialog .stars")) == ["Quick Wash · Duvet", "★★★"]
  expect tab.texts(css("figure > :not(canvas)"))
    == ["This run 8.87", "113 footprints · 2 plug changes · 1.8 L spun out"]
}

test "a new best is shown beside the run that it beat, each with its own footprints" {
  set_time_limit(120s)
  tab = open_game()
  save_best(tab, 12_000)
  race_until_finish_settles(tab)
  time = seconds_shown(tab)
  expect tab.texts(css("dialog h2")) == ["A new best, by {(12.0 - time).to_fixed(2)} s!"]
  expect tab.texts(css("figcaption")) == ["This run {time.to_fixed(2)}", "Best earlier run 12.00"]
  expect tab.texts(css("figure p"))[1] == "1 footprint · 7 plug changes · 3.2 L spun out"

  // The saved run has one print, from a pivot. This one's back left foot stood at (0.69, 2.02).
  expect plan_color(tab, "Best earlier run", 1.5, 3.5) == palette.footprint(:pivot)
  expect plan_color(tab, "This run", 1.5, 3.5) != palette.footprint(:pivot)
  expect plan_color(tab, "This run", 0.68, 2.02) == palette.footprint(:idle)
  expect plan_color(tab, "Best earlier run", 0.68, 2.02) != palette.footprint(:idle)

  tab.press("r")
  expect tab.texts(css(".targets")) == ["Best {time.to_fixed(2)} ★★★ 10.00"]
  expect seconds_shown(tab) == 0.0
}

test "a slower run leaves the best alone, and a key that was held over the line doesn't stick" {
  set_time_limit(120s)
  tab = open_game()
  save_best(tab, 5000)
  race_until_over_line(tab)
  tab.key_down("down")
  wait(1500ms)
  tab.key_up("down")
  behind = (seconds_shown(tab) - 5.0).to_fixed(2)
  expect tab.texts(css("dialog h2")) == ["{behind} s behind your best"]

  tab.press("escape")
  expect tab.texts(css(".targets")) == ["Best 5.00 ★★★ 10.00"]
  turn_up(tab, 1s)
  wait(1s)
  expect tab.texts(css(".doing")) == ["Galloping"]
}

test "starting over just after the line keeps the record, and no finish opens on the new race" {
  set_time_limit(120s)
  tab = open_game()
  race_until_over_line(tab)
  time = seconds_shown(tab).to_fixed(2)
  tab.press("r")
  wait(2s)
  expect tab.count(css("dialog")) == 0 and tab.texts(css(".targets")) == ["Best {time} ★★★ 10.00"]
}

test "the finish is shown even if the browser has no room to save it" {
  set_time_limit(120s)
  tab = open_game()
  tab.set_storage_full(true)
  race_until_finish_settles(tab)
  expect tab.texts(css("dialog h2")) == ["Across the floor!"]
}

test "a run whose coins run out gets a warning, and then no star, no praise and no record" {
  set_time_limit(5m)
  tab = open_game()
  save_best(tab, 12_000)
  before = Saved.read(tab)
  shrink(tab)
  turn_up(tab, 100ms)
  wait(279_800ms)
  expect not tab.has_text(role(:status), "The coins are running out")
  wait(100ms)
  expect tab.has_text(role(:status), "The coins are running out")
  wait(22s)

  expect tab.texts(css("dialog header > *"))
    == ["The coins ran out", "They last five minutes, so this run doesn't count."]
  expect tab.count(css("dialog .stars")) == 0
  expect tab.texts(css("figcaption")) == ["This run 5:00.00", "Best earlier run 12.00"]
  expect before is not none and Saved.read(tab) == before
}

test "a slow finish gets the stars for its own time, and not for the record's" {
  set_time_limit(120s)
  (delay, stars, goal) =
    each((3s, 2, "Finish in 10.00 for three stars."), (8s, 1, "Finish in 15.00 for two stars."))
  tab = open_game()
  save_best(tab, 5000)
  shrink(tab)

  // The first tap starts the clock, and the second turns the knob back.
  for key in ["up", "down"] { tab.press(key) }
  wait(delay)
  race_until_finish_settles(tab)
  expect tab.name_of(css("dialog .stars")) == "{stars} of 3 stars"
  expect tab.texts(css("dialog .stars")) == ["★".repeat(stars) + "☆".repeat(3 - stars)]
  expect tab.count(css("dialog .earned")) == stars and tab.texts(css("dialog header p")) == [goal]
}

test "a late press on the knob doesn't throw the finish away" {
  set_time_limit(120s)
  tab = open_game()
  shrink(tab)
  race_until_over_line(tab)
  tab.resize(1280, 800)
  tab.point_at("Drum speed", 70.0, -70.0)
  wait(1500ms)
  tab.pointer_down()
  tab.pointer_up()
  expect tab.texts(css("dialog h2")) == ["Across the floor!"]
}

test "the finish outlasts a press anywhere around it, and every key that isn't a way out" {
  set_time_limit(120s)
  tab = open_game()
  shrink(tab)
  race_until_finish_settles(tab)
  for command in keyboard.commands {
    for modifier in ["", "shift+", "alt+", "ctrl+"] {
      keys = "{modifier}{command.keys}"
      if keys != "r" { tab.press(keys) }
      expect (keys, tab.count(css("dialog"))) == (keys, 1)
    }
  }

  tab.resize(1280, 800)
  box = tab.bounding_box(css("dialog"))
  for x in [-20.0, box.width / 2.0, box.width + 20.0] {
    for y in [-20.0, box.height / 2.0, box.height + 20.0] {
      for pointer in [Pointer.mouse, :finger] { pointer.press(tab, css("dialog"), Vector(x, y)) }
      expect tab.count(css("dialog")) == 1
    }
  }

  tab.click("Run it again")
  expect tab.count(css("dialog")) == 0 and seconds_shown(tab) == 0.0
}

test "a three-star run that's behind the best is told to catch its ghost" {
  set_time_limit(120s)
  tab = open_game()
  save_best(tab, 8460)
  shrink(tab)
  race_until_finish_settles(tab)
  expect tab.texts(css("dialog header :is(h2, p)"))
    == ["0.32 s behind your best", "Three stars. Now catch your ghost."]
}

test "the line under three stars agrees with every kind of verdict" {
  set_time_limit(120s)
  praise = "That's as fine a walk as any appliance has taken."
  (best_ms, verdict, line) = each<(Int?, Text, Text)>(
    (8770, "0.01 s behind your best", "Three stars. Now catch your ghost."),
    (8780, "A dead heat with your best", praise),
    (8790, "A new best, by 0.01 s!", praise),
    (none, "Across the floor!", praise),
  )
  tab = open_game()
  if best_ms is some(time_ms) { save_best(tab, time_ms) }
  shrink(tab)
  race_until_finish_settles(tab)
  expect tab.texts(css("dialog header :is(h2, p)")) == [verdict, line]
}

test "both plans show the far half of an outlet that's on the room's edge" {
  set_time_limit(120s)
  tab = open_game()
  save_best(tab, 8460)
  race_until_finish_settles(tab)
  for title in ["This run", "Best earlier run"] {
    expect [3.9, 7.0].map(x => plan_color(tab, title, x, 4.06))
      == [palette.outlet_middle, palette.outlet_middle]
  }
}

test "an outlet shows on top of the footprints around it" {
  set_time_limit(120s)
  tab = open_game()
  save_best(tab, 8460)
  var saved = Saved.read(tab) else panic("it wasn't saved")
  for _, edit walk in saved.best {
    walk.trail.prints = [400, 390, 380].map(y => Footprint { x: 390, y, foot: 0, gait: :pivot })
  }

  saved.store(tab)
  shrink(tab)
  race_until_finish_settles(tab)
  tab.resize(1280, 800)
  expect [4.0, 3.93, 3.78].map(y => plan_color(tab, "Best earlier run", 3.9, y))
    == [palette.outlet_middle, palette.outlet_middle, palette.footprint(:pivot)]
}

fn let_finish_appear(tab: BrowserTab) {
  wait(99ms)
  expect tab.count(css("dialog")) == 0
  wait(1ms)
  expect tab.count(css("dialog")) == 1
}

test "late taps where Right and the knob were leave the finish alone, and a later one leads on" {
  set_time_limit(120s)
  tab = open_game(on: :phone)
  race_until_finish_is_due(tab)
  let_finish_appear(tab)
  for place in [Vector(315.0, 625.0), Vector(130.0, 630.0)] {
    wait(100ms)
    Pointer.finger.press(tab, css("dialog"), from_corner_of(tab, css("dialog"), place))
    expect tab.texts(css("figure > :not(canvas)"))
      == ["This run 8.46", "116 footprints · 2 plug changes · 2.7 L spun out"]
  }

  wait(800ms)
  tab.tap("On to Delicates")
  expect tab.is_visible(role(:heading, "Delicates"))
}

test "a finger that goes down as the finish appears presses nothing when it lifts a second later" {
  set_time_limit(120s)
  tab = open_game(on: :phone)
  race_until_finish_is_due(tab)
  let_finish_appear(tab)
  wait(100ms)
  Pointer.finger.go_down(tab, "Run it again")
  wait(1s)
  Pointer.finger.come_up(tab)
  expect tab.count(css("dialog")) == 1
}

test "the keys work as soon as the finish appears" {
  set_time_limit(120s)
  tab = open_game(on: :phone)
  race_until_finish_is_due(tab)
  let_finish_appear(tab)
  wait(100ms)
  for key in each<List<Text>>(["r"], ["escape"], ["tab", "enter"], ["tab", "space"]) {
    tab.press(key)
  }

  expect tab.is_visible(role(:heading, "Quick Wash")) and seconds_shown(tab) == 0.0
}

test "no press that goes down before the finish is half a second old works any of its buttons" {
  set_time_limit(120s)
  (pointer, other) = each((Pointer.finger, Pointer.mouse), (Pointer.mouse, Pointer.finger))
  tab = open_game(on: :phone)
  race_until_finish_is_due(tab)

  // "On to Delicates" appears under this one.
  pointer.go_down(tab, "Spin right")
  let_finish_appear(tab)
  pointer.come_up(tab)
  buttons = tab.texts(css("dialog button"))
  expect buttons == ["Run it again", "On to Delicates"]

  // Nor does one give a button the focus, for a late Space to press.
  for button in buttons {
    pointer.go_down(tab, button)
    wait(200ms)
    pointer.come_up(tab)
    tab.press("space")
    expect (button, tab.count(css("dialog"))) == (button, 1)
  }

  // The last one outlasts another that's in good time, and is on no button.
  wait(99ms)
  pointer.go_down(tab, "Run it again")
  wait(1s)
  other.go_down(tab, css("dialog canvas"))
  other.come_up(tab)
  pointer.come_up(tab)
  expect tab.count(css("dialog")) == 1
}

test "a press that goes down once the finish is half a second old works, in each race afresh" {
  set_time_limit(120s)
  (pointer, button, title) = each(
    (Pointer.finger, "Run it again", "Quick Wash"),
    (Pointer.mouse, "On to Delicates", "Delicates"),
  )
  tab = open_game(on: :phone)
  race_until_finish_is_due(tab)
  let_finish_appear(tab)
  wait(500ms)
  pointer.go_down(tab, button)
  pointer.come_up(tab)
  expect tab.is_visible(role(:heading, title))
  if title != "Quick Wash" { return }

  race_until_finish_is_due(tab)
  let_finish_appear(tab)
  tab.tap(button)
  expect tab.count(css("dialog")) == 1
}
