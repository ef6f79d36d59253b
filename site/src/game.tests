import test_tabs { css, wait }
import ./helpers { cross_quick_wash, open_game, save_best, scene_color, seconds_shown, turn_up }

with test_tabs

test "crossing the line stops the clock, and the time outlasts a reload" {
  set_time_limit(120s)
  tab = open_game()
  expect tab.texts(css(".targets")) == ["Best – ★★★ 10.00"]
  cross_quick_wash(tab)
  time = seconds_shown(tab)
  turn_up(tab, 500ms)
  expect seconds_shown(tab) == time

  tab.reload()
  expect tab.texts(css(".targets")) == ["Best {time.to_fixed(2)} ★★★ 10.00"]
  tab.click(css("nav button", showing: "Delicates"))
  expect tab.texts(css(".targets")) == ["Best – ★★★ 19.00"]
}

test "each launderette shows the stars that its best time has earned" {
  tab = open_game()
  save_best(tab, 12_000)
  expect tab.name_of(css("nav button:nth-child(1) .stars")) == "2 of 3 stars"
  expect tab.name_of(css("nav button:nth-child(2) .stars")) == "0 of 3 stars"
}

test "a ghost stands where the best run had got to" {
  tab = open_game()
  wait(200ms)
  bare = scene_color(tab, :quick_wash, 4.9, 2.5, z: 0.85)
  save_best(tab, 12_000)
  wait(200ms)
  expect scene_color(tab, :quick_wash, 4.9, 2.5, z: 0.85) != bare
}

test "saved records that can't be read don't stop a race" {
  set_time_limit(120s)
  tab = open_game()
  tab.store(:local, "records", "not JSON")
  tab.reload()
  cross_quick_wash(tab)
  expect tab.texts(css(".targets")) == ["Best {seconds_shown(tab).to_fixed(2)} ★★★ 10.00"]
}
