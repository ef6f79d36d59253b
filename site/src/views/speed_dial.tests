import test_tabs { css, wait }
import ../helpers {
  Pointer, gauge, knob_top, open_game, readout, seconds_shown, setting, shrink, turn_up,
}

with test_tabs

test "dragging the knob starts the race and sets the speed, until it's let go" {
  tab = open_game()
  tab.point_at("Drum speed", -100.0, 0.0)
  expect readout(tab) == ["0", "Standing"]
  tab.pointer_down()
  wait(600ms)
  expect readout(tab) == ["63", "Creeping"]
  tab.point_at("Drum speed", 70.0, -70.0)
  tab.pointer_up()
  tab.point_at("Drum speed", -70.0, -70.0)
  wait(600ms)
  expect readout(tab) == ["253", "Galloping"]
}

test "the knob stops at its ends, and ignores its hub and the gap at the bottom" {
  tab = open_game()
  Pointer.mouse.go_down(tab, "Drum speed", at: knob_top)
  tab.point_at("Drum speed", 5.0, 0.0)
  tab.point_at("Drum speed", 5.0, 90.0)
  expect setting(tab) == "190"
  tab.point_at("Drum speed", 50.0, 90.0)
  expect setting(tab) == "380"
  tab.point_at("Drum speed", -50.0, 90.0)
  expect setting(tab) == "0"
}

test "starting over in the middle of a drag leaves the new race waiting" {
  tab = open_game()
  Pointer.mouse.go_down(tab, "Drum speed", at: knob_top)
  wait(500ms)
  tab.press("r")
  tab.point_at("Drum speed", 10.0, -100.0)
  wait(500ms)
  expect setting(tab) == "0" and seconds_shown(tab) == 0.0
}

test "as the load dries, the bands climb and the same speed gives another gait" {
  tab = open_game()

  // Straight up is 190 rpm. With a soaking load, the gallop starts at 180, a little to its left.
  expect (tab.attribute(css(".band-gallop path"), "d") else "").starts_with("M -13.8")
  Pointer.mouse.go_down(tab, "Drum speed", at: knob_top)
  wait(1s)
  expect readout(tab) == ["190", "Galloping"] and tab.texts(css(".chosen")) == ["Gallop"]
  wait(11s)
  expect readout(tab) == ["190", "Pivoting right"] and tab.texts(css(".chosen")) == ["Pivot"]
  expect (tab.attribute(css(".band-gallop path"), "d") else "").starts_with("M 5.")
}

test "a thumb keeps the knob after another finger has brushed it" {
  tab = open_game()
  tab.finger_down("Drum speed", -100.0, 0.0)
  tab.finger_down("Drum speed", 0.0, -100.0, finger: 2)
  tab.finger_up(finger: 2)
  tab.finger_move("Drum speed", 70.0, -70.0)
  expect setting(tab) == "253"
}

test "in whatever order fingers lift, the latest that's still on the knob turns it, and no other" {
  set_time_limit(120s)
  tab = open_game()
  var down: List<Int> = [1, 2, 3]
  for finger in down { tab.finger_down("Drum speed", -100.0, 0.0, finger: finger) }
  for (x, y, speed) in [(0.0, -100.0, "190"), (70.0, -70.0, "253")] {
    tab.finger_up(finger: down.remove(each(0..down.size)))
    tab.finger_move("Drum speed", x, y, finger: down[down.size - 1])
    for finger in down[..down.size - 1] {
      tab.finger_move("Drum speed", -70.0, -70.0, finger: finger)
    }

    expect setting(tab) == speed
  }
}

test "as towels dry, the whirl loses its name and then its band, off the end of the knob" {
  set_time_limit(120s)
  tab = open_game()
  tab.click("Towels")
  shrink(tab)
  turn_up(tab, 2s)

  // The whirl starts at about 335 rpm after 6 seconds, at 365 after 10, and at 382 in the end.
  for (time, last_name, bands) in [(4s, "Whirl", 5), (4s, "Gallop", 5), (20s, "Gallop", 4)] {
    wait(time)
    expect tab.texts(css(".band text")).last() == last_name and tab.count(css(".band")) == bands
  }

  // The gallop's band stops where the knob does, 135° round.
  expect tab.count(css(".band-whirl")) == 0 and readout(tab) == ["380", "Galloping"]
  end = place_for(380.0)
  expect (tab.attribute(css(".band-gallop path"), "d") else "").ends_with(" {end.x} {end.y}")
}

test "the everyday load keeps every name, even when it's dry" {
  set_time_limit(120s)
  tab = open_game()
  shrink(tab)
  turn_up(tab, 2s)
  wait(40s)
  expect gauge(tab, "Water") == 0.0
  expect tab.texts(css(".band text")) == ["Off", "Creep", "Pivot", "Gallop", "Whirl"]
}
