// The best runs that the browser keeps, whatever has happened to them there.
import json
import test_tabs { css, wait }
import ./helpers { Saved, open_game, race_until_over_line, seconds_shown, shrink }
import ./rules/level { Level }

with test_tabs

// A test can't kill the browser, so this undoes the save that a crash would.
test "a new record doesn't depend on plain local storage, which a crash can roll back" {
  set_time_limit(120s)
  tab = open_game()
  shrink(tab)
  race_until_over_line(tab)
  time = seconds_shown(tab)
  tab.store(:local, "records", none, is_heard: false)
  tab.reload()
  expect tab.texts(css(".targets")) == ["Best {time.to_fixed(2)} ★★★ 10.00"]
}

test "the records that an older page saved are shown, raced against and kept" {
  set_time_limit(120s)
  tab = open_game()
  shrink(tab)
  text = `{"best":{"quick_wash":` + walk_json(12_000) + `,"delicates":` + walk_json(18_000) + "}}"
  tab.store(:local, "records", text)
  if each(true, false) { tab.reload() }
  tab.set_frame_rate(10)
  expect tab.count(css("nav .earned")) == 5

  race_until_over_line(tab)
  wait(1500ms)
  expect tab.texts(css("figcaption"))[1] == "Best earlier run 12.00"
  tab.reload()
  expect tab.count(css("nav .earned")) == 6 and tab.stored(:local, "records") == text
}

test "saved records that can't be read don't stop a race" {
  set_time_limit(120s)
  tab = open_game()
  tab.store(:unsent, "records", "not JSON")
  tab.reload()
  race_until_over_line(tab)
  expect tab.texts(css(".targets")) == ["Best {seconds_shown(tab).to_fixed(2)} ★★★ 10.00"]
}

test "a damaged record costs only itself, and its text is set aside" {
  set_time_limit(120s)
  tab = open_game()
  shrink(tab)
  damaged = each(`{}`, walk_json(-Int.max_value()))
  text = `{"best":{"quick_wash":` + damaged + `,"delicates":` + walk_json(18_000) + "}}"
  tab.store(:unsent, "records", text)
  race_until_over_line(tab)
  wait(1500ms)
  expect tab.texts(css("dialog h2")) == ["Across the floor!"]
  expect Saved.read(tab)?.best.keys().sorted() == ["delicates", "quick_wash"]
  expect tab.stored_keys(:unsent).any(key => tab.stored(:unsent, key) == text)
}

test "whichever record is damaged, and however, the others keep their stars" {
  set_time_limit(120s)
  tab = open_game()
  good = walk_json(9000)
  strange_gait = good.replace("\{}", `{"prints":[{"x":1,"y":1,"foot":0,"gait":"trot"}]}`)
  for damaged in [
    "null",
    "[]",
    `{}`,
    good.replace("9000", `"9000"`),
    walk_json(-10),
    strange_gait,
  ] {
    for victim in Level.all {
      entries = Level.all.map(level => {
        "{json.quote(level.name)}:{if level == victim { damaged } else { good }}"
      })

      tab.store(:unsent, "records", `{"best":{` + entries.join(",") + "}}")
      expect tab.count(css("nav .earned")) == 12
      expect tab.count(css("nav button:nth-child({Int(victim) + 1}) .earned")) == 0
    }
  }
}

fn walk_json(time_ms: Int) -> Text {
  json.fill(`{"time_ms":?,"plug_changes":1,"liters_spun_out":1,"trail":{}}`, time_ms)
}

test "of two tabs that race at once, the later to finish is set beside the other and keeps its record" {
  set_time_limit(120s)
  (quick, slow) = (open_game(), open_game())
  shrink(quick)
  shrink(slow)
  slow.press("up")
  race_until_over_line(quick)
  expect seconds_shown(slow) >= seconds_shown(quick)
  record = Saved.read(quick)
  race_until_over_line(slow)
  wait(1500ms)
  expect slow.texts(css("figcaption"))[1] == "Best earlier run {seconds_shown(quick).to_fixed(2)}"
  expect record is not none and Saved.read(slow) == record
}

test "a tab that slept through another's record is still set beside it, and keeps it" {
  set_time_limit(120s)
  tab = open_game()
  shrink(tab)
  tab.store(:unsent, "records", `{"best":{"quick_wash":` + walk_json(5000) + "}}", is_heard: false)
  race_until_over_line(tab)
  wait(1500ms)
  expect tab.texts(css("figcaption"))[1] == "Best earlier run 5.00"
  expect Saved.read(tab)?.best.get("quick_wash")?.time_ms == 5000
}
