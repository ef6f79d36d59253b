import test_tabs { css, wait }
import ../helpers { choose_launderette, gauge, open_game, seconds_shown, turn_up }

with test_tabs

test "the spin buttons reverse the drum" {
  tab = open_game()
  tab.click("Spin left")
  expect tab.attribute("Spin left", "aria-pressed") == "true"
  turn_up(tab, 400ms)
  expect tab.texts(css(".doing")) == ["Backing up"]
  tab.click("Spin right")
  wait(500ms)
  expect tab.texts(css(".doing")) == ["Creeping"]
}

test "the plug button lights up once another outlet is nearer, and a second press changes nothing" {
  tab = open_game()
  turn_up(tab, 1s)
  expect tab.count(css(".plug.lit")) == 0
  wait(4s)
  expect tab.count(css(".plug.lit")) == 1
  tab.click("Move the plug")
  slack = gauge(tab, "Cord left")
  tab.click("Move the plug")
  expect 1.0 < slack == gauge(tab, "Cord left") and tab.count(css(".plug.lit")) == 0
}

test "a second finger can reverse the drum while the first is on the knob" {
  tab = open_game()
  tab.finger_down("Drum speed", -60.0, -80.0)
  tab.finger_down("Spin left", 20.0, 20.0, finger: 2)
  tab.finger_up(finger: 2)
  wait(1s)
  expect tab.texts(css(".doing")) == ["Pivoting left"]
}

test "each gauge's bar is as full as its figure says" {
  tab = open_game()
  [water, cord] = tab.bounding_boxes(css(".track div")) else panic("there should be two bars")
  whole = tab.bounding_boxes(css(".track"))[0].width

  // The machine starts 1.92 meters from its outlet, which leaves 36% of the cord.
  expect water.width == whole and (cord.width / whole).is_near(0.36, 0.005)
}

test "a right click neither moves the plug nor reverses the drum" {
  tab = open_game()
  turn_up(tab, 1s)
  wait(3500ms)
  tab.right_click("Move the plug")
  tab.right_click("Spin left")
  expect seconds_shown(tab) == 4.5
  expect (gauge(tab, "Cord left"), tab.attribute("Spin right", "aria-pressed")) == (0.0, "true")
  tab.click("Move the plug")
  expect gauge(tab, "Cord left") == 1.4
}

test "a second finger or Enter works the plug and spin buttons too" {
  is_finger = each(true, false)
  tab = open_game()
  turn_up(tab, 1s)
  wait(3500ms)
  tab.finger_down("Drum speed", 70.0, -70.0)
  for button in ["Move the plug", "Spin left"] {
    if is_finger {
      tab.finger_down(button, 20.0, 20.0, finger: 2)
      tab.finger_up(finger: 2)
    } else {
      tab.press_in(button, "enter")
    }
  }

  expect (gauge(tab, "Cord left"), tab.attribute("Spin left", "aria-pressed")) == (1.4, "true")
}

test "the plug button isn't lit while the coach says to wait for an iron, but it still works" {
  tab = open_game()
  choose_launderette(tab, "Ironing Day")
  turn_up(tab, 1s)
  wait(3500ms)
  expect tab.has_text(css(".advice"), "An iron has") and tab.count(css(".plug.lit")) == 0
  if each(true, false) {
    wait(700ms)
    expect tab.count(css(".plug.lit")) == 1
  } else {
    expect gauge(tab, "Cord left") <= 0.1
    tab.click("Move the plug")
    expect gauge(tab, "Cord left") == 0.4
  }
}

test "on a laptop, each load's name has room on both sides" {
  tab = open_game()
  tab.resize(1280, each(800, 720))

  // In a wide font, the three names take 71, 53 and 47 pixels.
  widths = tab.bounding_boxes(css(".segmented button")).map(box => box.width)
  for i, name_width in [71.0, 53.0, 47.0] { expect widths[i] - name_width >= 20.0 }
}
