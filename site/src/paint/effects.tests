import test_tabs { BrowserTab, css, wait }
import ../helpers { open_game, race_until_over_line, shrink }
import ../pixels { hex_at }
import ../sound { FakeSpeaker, Speaker, pitches_of }

with test_tabs

// The colors of a grid over the middle of the scene, where the camera keeps the machine.
fn middle_colors(tab: BrowserTab) -> List<Text> {
  box = tab.bounding_box(css("#scene"))
  parts = [0.35, 0.4, 0.45, 0.5, 0.55, 0.6]
  parts.flat_map(
    x => parts.map(y => hex_at(tab, css("#scene"), Vector(x * box.width, y * box.height)))
  )
}

// Once a run is over and the camera has settled, nothing near the machine moves but the bubbles.
fn has_bubbles(tab: BrowserTab) -> Bool {
  tab.set_frame_rate(1)
  tab.resize(820, 660)
  wait(20s)
  before = middle_colors(tab)
  wait(1s)
  middle_colors(tab) != before
}

test "crossing the line earns the tune and the bubbles" with Speaker = FakeSpeaker {} {
  set_time_limit(120s)
  tab = open_game()
  shrink(tab)
  race_until_over_line(tab)
  expect has_bubbles(tab)
  expect pitches_of(:tune).size == 7
}

test "running out of coins earns neither" with Speaker = FakeSpeaker {} {
  set_time_limit(5m)
  tab = open_game()
  shrink(tab)

  // A short hum shows that the page could have played the tune.
  tab.press("up")
  wait(5s)
  tab.press("down")
  wait(297s)
  expect tab.texts(css("dialog h2")) == ["The coins ran out"] and pitches_of(:hum).has(70.0 + 10.0)
  expect not has_bubbles(tab)
  expect pitches_of(:tune).is_empty()
}
