import json
import test_tabs { BrowserTab, css, wait }
import ./helpers {
  Pointer, Saved, choose_launderette, gallop_until, gauge, knob_top, open_game,
  race_until_over_line, save_best, scene_color, seconds_shown, setting, shrink, turn_up,
}
import ./rules/level { Level }

with test_tabs

test "crossing the line stops the clock, and the time outlasts a reload" {
  set_time_limit(120s)
  tab = open_game()
  expect tab.texts(css(".targets")) == ["Best – ★★★ 10.00"]
  race_until_over_line(tab)
  time = seconds_shown(tab)
  turn_up(tab, 500ms)
  expect seconds_shown(tab) == time

  tab.reload()
  expect tab.texts(css(".targets")) == ["Best {time.to_fixed(2)} ★★★ 10.00"]
  choose_launderette(tab, "Delicates")
  expect tab.texts(css(".targets")) == ["Best – ★★★ 19.00"]
}

// A test can't kill the browser, so this undoes the save that a crash would.
test "a new record doesn't depend on plain local storage, which a crash can roll back" {
  set_time_limit(120s)
  tab = open_game()
  shrink(tab)
  race_until_over_line(tab)
  time = seconds_shown(tab)
  tab.store(:local, "records", none, is_heard: false)
  tab.reload()
  expect tab.texts(css(".targets")) == ["Best {time.to_fixed(2)} ★★★ 10.00"]
}

test "the records that an older page saved are shown, raced against and kept" {
  set_time_limit(120s)
  tab = open_game()
  shrink(tab)
  text = `{"best":{"quick_wash":` + walk_json(12_000) + `,"delicates":` + walk_json(18_000) + "}}"
  tab.store(:local, "records", text)
  if each(true, false) { tab.reload() }
  tab.set_frame_rate(10)
  expect tab.count(css("nav .earned")) == 5

  race_until_over_line(tab)
  wait(1500ms)
  expect tab.texts(css("figcaption"))[1] == "Best earlier run 12.00"
  tab.reload()
  expect tab.count(css("nav .earned")) == 6 and tab.stored(:local, "records") == text
}

test "each launderette shows the stars that its best time has earned" {
  tab = open_game()
  save_best(tab, 12_000)
  expect tab.name_of(css("nav button:nth-child(1) .stars")) == "2 of 3 stars"
  expect tab.name_of(css("nav button:nth-child(2) .stars")) == "0 of 3 stars"
}

test "a ghost keeps pace with the best run, and the machine leaves prints where it stood" {
  set_time_limit(120s)
  tab = open_game()
  tab.resize(1280, 800)
  tab.reload()
  wait(200ms)
  bare = ghost_spots(tab)
  save_best(tab, 12_000)
  wait(200ms)
  expect ghost_spots(tab).0 != bare.0 and ghost_spots(tab).1 == bare.1

  // A pause brings the whole room back into view.
  turn_up(tab, 1s)
  wait(2s)
  tab.press("p")
  tab.set_frame_rate(1)
  wait(6s)
  expect ghost_spots(tab).0 == bare.0 and ghost_spots(tab).1 != bare.1

  // The back right foot stood on a green tile, which a gray print covers by 55%.
  expect scene_color(tab, :quick_wash, 0.82, 2.515) == "#a9bab9"
}

// The colors where the saved run's lid is at first, and where it ends up.
fn ghost_spots(tab: BrowserTab) -> (Text, Text) {
  (
    scene_color(tab, :quick_wash, 4.9, 2.5, z: 0.85),
    scene_color(tab, :quick_wash, 6.4, 2.0, z: 0.85),
  )
}

test "saved records that can't be read don't stop a race" {
  set_time_limit(120s)
  tab = open_game()
  tab.store(:unsent, "records", "not JSON")
  tab.reload()
  race_until_over_line(tab)
  expect tab.texts(css(".targets")) == ["Best {seconds_shown(tab).to_fixed(2)} ★★★ 10.00"]
}

test "a damaged record costs only itself, and its text is set aside" {
  set_time_limit(120s)
  tab = open_game()
  shrink(tab)
  damaged = each(`{}`, walk_json(-Int.max_value()))
  text = `{"best":{"quick_wash":` + damaged + `,"delicates":` + walk_json(18_000) + "}}"
  tab.store(:unsent, "records", text)
  race_until_over_line(tab)
  wait(1500ms)
  expect tab.texts(css("dialog h2")) == ["Across the floor!"]
  expect Saved.read(tab)?.best.keys().sorted() == ["delicates", "quick_wash"]
  expect tab.stored_keys(:unsent).any(key => tab.stored(:unsent, key) == text)
}

test "whichever record is damaged, and however, the others keep their stars" {
  set_time_limit(120s)
  tab = open_game()
  good = walk_json(9000)
  strange_gait = good.replace("\{}", `{"prints":[{"x":1,"y":1,"foot":0,"gait":"trot"}]}`)
  for damaged in [
    "null",
    "[]",
    `{}`,
    good.replace("9000", `"9000"`),
    walk_json(-10),
    strange_gait,
  ] {
    for victim in Level.all {
      entries = Level.all.map(level => {
        "{json.quote(level.name)}:{if level == victim { damaged } else { good }}"
      })

      tab.store(:unsent, "records", `{"best":{` + entries.join(",") + "}}")
      expect tab.count(css("nav .earned")) == 12
      expect tab.count(css("nav button:nth-child({Int(victim) + 1}) .earned")) == 0
    }
  }
}

fn walk_json(time_ms: Int) -> Text {
  json.fill(`{"time_ms":?,"plug_changes":1,"liters_spun_out":1,"trail":{}}`, time_ms)
}

test "no control restarts a finished run, which would then be set beside itself" {
  set_time_limit(120s)
  tab = open_game()
  race_until_over_line(tab)
  (time, slack) = (seconds_shown(tab), gauge(tab, "Cord left"))
  for key in ["p", "p", "up", "space"] { tab.press(key) }
  Pointer.mouse.press(tab, "Drum speed", knob_top)
  wait(2s)
  expect tab.texts(css("figcaption")) == ["This run {time.to_fixed(2)}"]
  expect gauge(tab, "Cord left") == slack
}

test "of two tabs that race at once, the later to finish is set beside the other and keeps its record" {
  set_time_limit(120s)
  (quick, slow) = (open_game(), open_game())
  shrink(quick)
  shrink(slow)
  slow.press("up")
  race_until_over_line(quick)
  expect seconds_shown(slow) >= seconds_shown(quick)
  record = Saved.read(quick)
  race_until_over_line(slow)
  wait(1500ms)
  expect slow.texts(css("figcaption"))[1] == "Best earlier run {seconds_shown(quick).to_fixed(2)}"
  expect record is not none and Saved.read(slow) == record
}

test "a tab that slept through another's record is still set beside it, and keeps it" {
  set_time_limit(120s)
  tab = open_game()
  shrink(tab)
  tab.store(:unsent, "records", `{"best":{"quick_wash":` + walk_json(5000) + "}}", is_heard: false)
  race_until_over_line(tab)
  wait(1500ms)
  expect tab.texts(css("figcaption"))[1] == "Best earlier run 5.00"
  expect Saved.read(tab)?.best.get("quick_wash")?.time_ms == 5000
}

test "the clock keeps time at any frame rate, but a stall counts for only 0.12 seconds" {
  (frames_a_second, seconds) = each((10, 2.0), (25, 2.0), (100, 2.0), (2, 0.48))
  tab = open_game()
  shrink(tab)
  tab.set_frame_rate(frames_a_second)
  turn_up(tab, 1s)
  before = seconds_shown(tab)
  wait(2s)
  expect (seconds_shown(tab) - before).round_to(2) == seconds
}

test "the knob carries on with a paused race, and choosing the same load or launderette starts over" {
  set_time_limit(120s)
  tab = open_game(on: :laptop)
  gallop_until(tab, 2s)
  tab.press("p")
  Pointer.mouse.press(tab, "Drum speed", knob_top)
  expect tab.is_enabled("Pause") and setting(tab) == "190"
  wait(1s)
  expect seconds_shown(tab) == 3.0

  tab.click("Everyday")
  expect tab.is_visible(css(".call"))
  expect (seconds_shown(tab), setting(tab), gauge(tab, "Water")) == (0.0, "0", 8.0)

  turn_up(tab, 1s)
  expect seconds_shown(tab) == 1.0
  choose_launderette(tab, "Quick Wash")
  expect tab.is_visible(css(".call")) and seconds_shown(tab) == 0.0
}
