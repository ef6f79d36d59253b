// The places here are in pixels from the scene's corner, and were read from pictures of the page.
import test_tabs { BrowserTab, css, role, wait }
import ../helpers {
  Pointer, choose_launderette, from_corner_of, gallop_until, gauge, open_game, press_keys,
  seconds_shown, setting, shrink, turn_up,
}
import ../palette
import ../pixels { hex_at, scene_color, survey }
import ../sound { FakeSpeaker, Speaker, pitches_of }

with test_tabs

// The socket under "Plug in here", at 4.50 in Quick Wash.
const invited = Vector(316.5, 349.0)
const invited_on_phone = Vector(119.0, 185.0)

// Checks that a laptop shows a socket of this color there, just above its holes.
fn click_socket(tab: BrowserTab, at: Vector, color: Str) {
  expect hex_at(tab, css("#scene"), at - Vector(0.0, 10.0)) == color
  Pointer.mouse.press(tab, css("#scene"), at)
}

fn cord_left(tab: BrowserTab) -> F64 { gauge(tab, "Cord left") }

test "a click on the socket under \"Plug in here\", or on those words, moves the plug and no more"
    with Speaker = FakeSpeaker {} {
  set_time_limit(120s)
  tab = open_game(on: :laptop)
  gallop_until(tab, 4500ms)
  expect (seconds_shown(tab), cord_left(tab)) == (4.5, 0.0)
  if each(true, false) {
    click_socket(tab, invited, palette.free_socket)
  } else {
    Pointer.mouse.press(tab, css("#scene"), Vector(285.0, 310.0))
  }

  expect (cord_left(tab), setting(tab)) == (1.4, "240")
  expect tab.attribute("Spin right", "aria-pressed") == "true" and pitches_of(:click).size == 1
  tab.press("p")
  survey(tab)
  expect scene_color(tab, :quick_wash, 3.9, 4.0, z: 0.98) == palette.own_socket
  expect scene_color(tab, :quick_wash, 1.5, 0.35, z: 0.98) == palette.free_socket
}

test "a second finger within 22 pixels of a socket moves the plug as it goes down" {
  set_time_limit(120s)
  tab = open_game(on: :phone)
  gallop_until(tab, 4500ms)
  expect hex_at(tab, css("#scene"), invited_on_phone - Vector(0.0, 6.0)) == palette.free_socket
  tab.finger_down("Drum speed", 58.2, -81.3)
  tab.finger_down(css("#scene"), invited_on_phone.x - 24.0, invited_on_phone.y, finger: 2)
  tab.finger_up(finger: 2)
  expect cord_left(tab) == 0.0
  tab.finger_down(css("#scene"), invited_on_phone.x - 20.0, invited_on_phone.y, finger: 2)
  expect (cord_left(tab), setting(tab)) == (1.4, "240")

  // The first finger keeps the knob, wherever the second one slides.
  tab.finger_move(css("#scene"), 60.0, 60.0, finger: 2)
  tab.finger_move("Drum speed", 0.0, -100.0)
  expect setting(tab) == "190"
}

test "a press that goes down elsewhere does nothing by sliding onto an outlet, or lifting there" {
  set_time_limit(120s)
  tab = open_game(on: :phone)
  gallop_until(tab, 4500ms)
  Pointer.mouse.go_down(tab, css("#scene"), at: Vector(60.0, 300.0))
  tab.point_at(css("#scene"), invited_on_phone.x, invited_on_phone.y)
  tab.pointer_up()
  expect cord_left(tab) == 0.0
  tab.pointer_down()
  expect cord_left(tab) == 1.4
}

test "a press that slides off the scene works no control, and a key works one after a press there" {
  set_time_limit(120s)
  tab = open_game(on: :laptop)
  gallop_until(tab, 4500ms)

  nowhere = from_corner_of(tab, css("#scene"), Vector(614.0, 673.0))
  Pointer.mouse.go_down(tab, css("#scene"), at: nowhere)
  tab.point_at("Start over", 19.0, 19.0)
  tab.pointer_up()
  expect tab.is_enabled("Pause") and (seconds_shown(tab), cord_left(tab)) == (4.5, 0.0)

  Pointer.mouse.press(tab, css("#scene"), nowhere)
  tab.press_in("Pause", "enter")
  expect tab.is_visible("Paused")
}

type Style = spaces | clicks | clicks_and_strays

test "clicks on the outlets finish just as Space does, and clicks that move nothing cost nothing" {
  set_time_limit(120s)
  style = each(Style.all)
  tab = open_game(on: :laptop)
  gallop_until(tab, 1s)
  if style == :clicks_and_strays { click_socket(tab, Vector(495.5, 127.0), palette.own_socket) }
  wait(2s)
  if style == :clicks_and_strays {
    expect hex_at(tab, css("#scene"), Vector(600.0, 290.0)) == palette.mat
    Pointer.mouse.press(tab, css("#scene"), Vector(600.0, 290.0))
  }

  wait(500ms)
  tab.press("left")
  if style == :spaces {
    tab.press("space")
  } else {
    click_socket(tab, Vector(337.0, 362.0), palette.free_socket)
  }

  wait(3500ms)
  if style == :spaces {
    tab.press("space")
  } else {
    click_socket(tab, Vector(491.5, 416.0), palette.free_socket)
  }

  wait(3s)
  expect tab.has_text(css("figure"), "8.46")
  expect tab.has_text(css("figure"), "116 footprints · 2 plug changes · 2.7 L spun out")
}

test "a right click does nothing, and nor does a click while the race is paused or waiting" {
  set_time_limit(120s)
  tab = open_game(on: :laptop)
  gallop_until(tab, 4500ms)
  tab.point_at(css("#scene"), invited.x, invited.y)
  tab.right_click(css("#scene"))
  expect cord_left(tab) == 0.0

  tab.press("p")
  wait(3s)
  click_socket(tab, Vector(319.0, 450.0), palette.free_socket)
  wait(200ms)
  expect tab.is_visible("Paused") and (seconds_shown(tab), cord_left(tab)) == (4.5, 0.0)

  tab.press("r")
  wait(100ms)
  click_socket(tab, Vector(368.5, 189.0), palette.own_socket)
  wait(200ms)
  expect tab.has_text(css(".call"), "Turn the knob to start") and seconds_shown(tab) == 0.0
}

test "a click takes an iron's outlet once the iron rests" {
  set_time_limit(120s)
  tab = open_game(on: :laptop)
  choose_launderette(tab, "Ironing Day")
  gallop_until(tab, 5200ms)
  expect cord_left(tab) == 0.0
  click_socket(tab, Vector(392.0, 301.0), palette.free_socket)
  expect cord_left(tab) == 1.9
}

test "while an iron heats, a click takes the nearest free outlet and no other" {
  set_time_limit(120s)
  tab = open_game(on: :laptop)
  choose_launderette(tab, "Ironing Day")
  gallop_until(tab, 4500ms)

  // These are the iron's, a free one that the cord would reach, and one that it wouldn't.
  click_socket(tab, Vector(392.0, 312.0), palette.taken_socket)
  click_socket(tab, Vector(806.5, 195.5), palette.free_socket)
  click_socket(tab, Vector(259.5, 577.0), palette.free_socket)
  expect cord_left(tab) == 0.0
  click_socket(tab, Vector(101.0, 157.5), palette.free_socket)
  expect cord_left(tab) == 0.4
}

test "a pause leaves the irons' labels as they were, and the plug button unlit" {
  set_time_limit(120s)
  tab = open_game(on: :laptop)
  choose_launderette(tab, "Ironing Day")
  gallop_until(tab, 4500ms)

  // These are on the labels of the nearer iron and the other, while the whole room is in view.
  labels = [Vector(435.0, 326.0), Vector(583.0, 393.0)]
  for nearer in [palette.neighbor_label, palette.invitation] {
    tab.press("p")
    wait(3s)
    expect labels.map(at => hex_at(tab, css("#scene"), at)) == [nearer, palette.neighbor_label]
    expect tab.count(css(".plug.lit")) == 0
    tab.press("p")
    wait(700ms)
  }
}

test "a click moves the plug with the duvet too" {
  set_time_limit(120s)
  tab = open_game(on: :laptop)
  tab.click(role(:button, "Duvet"))
  gallop_until(tab, 3s)
  expect cord_left(tab) == 0.1
  click_socket(tab, Vector(472.0, 368.5), palette.free_socket)
  expect cord_left(tab) == 1.4
}

test "the advice doesn't keep a press from the scene beneath it" {
  tab = open_game(on: :laptop)
  gallop_until(tab, 1s)
  (advice, scene) = (tab.bounding_box(css(".advice")), tab.bounding_box(css("#scene")))
  under = Vector(advice.x - scene.x, advice.y - scene.y) + 20.0
  expect 0.0 < under.x < scene.width and 0.0 < under.y < scene.height

  // This step fails if anything but the scene would take the press.
  Pointer.mouse.press(tab, css("#scene"), under)
}

test "the machine shows through the part of a label that covers it, and the rest stays solid" {
  set_time_limit(120s)
  tab = open_game(on: :phone)
  gallop_until(tab, 3s)

  // These run along the top of "Plug in here", over the floor, the machine's side and its door's
  // dark glass. Those two have 45% of the label's green.
  (over_side, over_glass) = ("#9ee2c8", "#398979")
  colors = [110.0, 146.0, 172.0].map(x => hex_at(tab, css("#scene"), Vector(x, 171.0)))
  expect colors == [palette.invitation, over_side, over_glass]
}

test "the finish's arrow leaves all of \"Plug in here\" showing, and a tap on it moves no plug" {
  set_time_limit(120s)
  tab = open_game(on: :phone)
  choose_launderette(tab, "Ironing Day")
  shrink(tab)
  turn_up(tab, 1s)
  press_keys(tab, 1s, [
    (3500ms, "left"), (5s, "space"), (7s, "up"), (8s, "right"), (12s, "left"), (13s, "up"),
    (13500ms, "right"), (14500ms, "space"), (16500ms, "left"),
  ])
  tab.resize(390, 800)
  press_keys(tab, 16500ms, [(19s, "up"), (20500ms, "right"), (21500ms, "left")])
  wait(1s)
  expect (seconds_shown(tab), cord_left(tab)) == (22.5, 0.1)

  // These run along the top and the bottom of the label.
  for y in [86.0, 101.0] {
    for x in 42..=114 by 8 {
      expect hex_at(tab, css("#scene"), Vector(F64(x), y)) == palette.invitation
    }
  }

  // The arrow's head and its plate are both in view, near the left edge.
  places = List.filled_by(12 * 20, i => Vector(F64(i % 12), F64(i / 12)) * 8.0)
  arrow = places.filter(at => hex_at(tab, css("#scene"), at) == palette.finish_arrow)
  expect arrow.any(at => at.x <= 16.0) and arrow.any(at => at.x >= 64.0)
  for at in arrow {
    if at.distance_to(Vector(78.0, 120.0)) <= 22.0 { continue }
    Pointer.finger.press(tab, css("#scene"), at)
    expect cord_left(tab) == 0.1
  }

  Pointer.finger.go_down(tab, css("#scene"), at: Vector(49.0, 96.0))
  expect cord_left(tab) == 0.4
}

test "the advice moves to the bottom of the scene while \"Plug in here\" would be under it" {
  set_time_limit(120s)
  tab = open_game(on: :laptop)
  tab.resize(1280, 530)
  choose_launderette(tab, "Delicates")
  gallop_until(tab, 2s)
  top = tab.bounding_box(css(".advice")).y
  wait(4s)

  // This is the top of the label, which is level with the advice's usual place.
  label = Vector(668.0, 37.0)
  (advice, scene) = (tab.bounding_box(css(".advice")), tab.bounding_box(css("#scene")))
  expect hex_at(tab, css("#scene"), label) == palette.invitation
  expect advice.y + advice.height == scene.y + scene.height - 14.0

  before = cord_left(tab)
  Pointer.mouse.press(tab, css("#scene"), label)
  wait(200ms)
  expect cord_left(tab) > before and tab.bounding_box(css(".advice")).y == top
}

test "advice that was at the bottom of the scene is back at the top in the next race" {
  set_time_limit(120s)
  tab = open_game(on: :laptop)
  tab.resize(1280, 530)
  choose_launderette(tab, "Delicates")
  gallop_until(tab, 6s)
  (advice, scene) = (tab.bounding_box(css(".advice")), tab.bounding_box(css("#scene")))
  expect advice.y + advice.height == scene.y + scene.height - 14.0

  tab.press("r")
  wait(3s)
  turn_up(tab, 1s)
  expect tab.bounding_box(css(".advice")).y == scene.y + 14.0
}
