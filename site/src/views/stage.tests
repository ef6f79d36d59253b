import test_tabs { BrowserTab, css, role, wait }
import ../helpers {
  Pointer, choose_launderette, from_corner_of, gallop_until, gauge, knob_top, open_game, press_keys,
  seconds_shown, setting, shrink, turn_up,
}
import ../palette
import ../pixels { hex_at, scene_color, survey }
import ../sound { FakeSpeaker, Speaker, pitches_of }

with test_tabs

// Places on the scene, in pixels from its corner. They were read from pictures of the page, so that
// they don't depend on the code that lays it out. The camera follows the machine, so each is for
// one moment. They're on a laptop with Everyday, unless they say otherwise.
table Place                           | x: F64 | y: F64 {
  // In Quick Wash the machine starts in the first outlet, on the counter. The second and the last
  // are on the room's front edge.
  first_socket_while_waiting          | 368.5  | 189.0
  first_socket_at_1_00                | 495.5  | 127.0
  mat_at_3_00                         | 600.0  | 290.0
  second_socket_at_3_00_with_duvet    | 472.0  | 368.5
  second_socket_at_3_50               | 337.0  | 362.0
  second_socket_at_4_50               | 316.5  | 349.0
  second_label_at_4_50                | 285.0  | 310.0
  second_socket_while_paused          | 319.0  | 450.0
  second_socket_at_4_50_on_phone      | 119.0  | 185.0
  outside_room_at_4_50_on_phone       | 60.0   | 300.0
  last_socket_at_7_00                 | 491.5  | 416.0

  // In Ironing Day, the counter has an outlet at the end behind the machine, and then the two
  // irons'. There's one on the wall past the chairs, and one on the room's front edge.
  counter_end_socket_at_4_50          | 101.0  | 157.5
  near_iron_socket_at_4_50            | 392.0  | 312.0
  chairs_socket_at_4_50               | 806.5  | 195.5
  front_socket_at_4_50                | 259.5  | 577.0
  near_iron_socket_at_5_20            | 392.0  | 301.0
  near_iron_label_while_paused        | 435.0  | 326.0
  far_iron_label_while_paused         | 583.0  | 393.0
  front_socket_at_22_50_on_phone      | 78.0   | 120.0
  front_label_at_22_50_on_phone       | 49.0   | 96.0

  // In Delicates, this is the top of the label over the first counter, in a window 530 high.
  counter_label_at_6_00_in_low_window | 668.0  | 37.0
}

fn Place.at(self) -> Vector { Vector(@x, @y) }

// A socket's own color is `above` its holes. The place is in the message if this fails.
fn expect_color(tab: BrowserTab, place: Place, color: Str, above: F64 = 0.0) {
  found = hex_at(tab, css("#scene"), place.at() - Vector(0.0, above))
  expect (place, found[..]) == (place, color)
}

fn click(tab: BrowserTab, place: Place) { Pointer.mouse.press(tab, css("#scene"), place.at()) }

// Checks first that a laptop shows a socket of this color there.
fn click_socket(tab: BrowserTab, place: Place, color: Str) {
  expect_color(tab, place, color, above: 10.0)
  click(tab, place)
}

fn cord_left(tab: BrowserTab) -> F64 { gauge(tab, "Cord left") }

test "a click on the socket under \"Plug in here\", or on those words, moves the plug and no more"
    with Speaker = FakeSpeaker {} {
  set_time_limit(120s)
  tab = open_game(on: :laptop)
  gallop_until(tab, 4500ms)
  expect (seconds_shown(tab), cord_left(tab)) == (4.5, 0.0)
  if each(true, false) {
    click_socket(tab, :second_socket_at_4_50, palette.free_socket)
  } else {
    click(tab, :second_label_at_4_50)
  }

  expect (cord_left(tab), setting(tab)) == (1.4, "240")
  expect tab.attribute("Spin right", "aria-pressed") == "true" and pitches_of(:click).size == 1
  tab.press("p")
  survey(tab)
  expect scene_color(tab, :quick_wash, 3.9, 4.0, z: 0.98) == palette.own_socket
  expect scene_color(tab, :quick_wash, 1.5, 0.35, z: 0.98) == palette.free_socket
}

test "a second finger within 22 pixels of a socket moves the plug as it goes down" {
  set_time_limit(120s)
  tab = open_game(on: :phone)
  gallop_until(tab, 4500ms)
  socket = Place.second_socket_at_4_50_on_phone
  expect_color(tab, socket, palette.free_socket, above: 6.0)

  // The first finger holds the knob where it is already.
  tab.finger_down("Drum speed", 58.2, -81.3)
  tab.finger_down(css("#scene"), socket.x - 24.0, socket.y, finger: 2)
  tab.finger_up(finger: 2)
  expect cord_left(tab) == 0.0
  tab.finger_down(css("#scene"), socket.x - 20.0, socket.y, finger: 2)
  expect (cord_left(tab), setting(tab)) == (1.4, "240")

  // The first finger keeps the knob, wherever the second one slides.
  tab.finger_move(css("#scene"), 60.0, 60.0, finger: 2)
  tab.finger_move("Drum speed", knob_top.x, knob_top.y)
  expect setting(tab) == "190"
}

test "a press that goes down elsewhere does nothing by sliding onto an outlet, or lifting there" {
  set_time_limit(120s)
  tab = open_game(on: :phone)
  gallop_until(tab, 4500ms)
  socket = Place.second_socket_at_4_50_on_phone
  Pointer.mouse.go_down(tab, css("#scene"), at: Place.outside_room_at_4_50_on_phone.at())
  tab.point_at(css("#scene"), socket.x, socket.y)
  tab.pointer_up()
  expect cord_left(tab) == 0.0
  tab.pointer_down()
  expect cord_left(tab) == 1.4
}

test "a press that slides off the scene works no control, and a key works one after a press there" {
  set_time_limit(120s)
  tab = open_game(on: :laptop)
  gallop_until(tab, 4500ms)
  outside_room = from_corner_of(tab, css("#scene"), Vector(614.0, 673.0))
  Pointer.mouse.go_down(tab, css("#scene"), at: outside_room)
  tab.point_at("Start over", 19.0, 19.0)
  tab.pointer_up()
  expect tab.is_enabled("Pause") and (seconds_shown(tab), cord_left(tab)) == (4.5, 0.0)

  Pointer.mouse.press(tab, css("#scene"), outside_room)
  tab.press_in("Pause", "enter")
  expect tab.is_visible("Paused")
}

type Style = spaces | clicks | clicks_and_strays

test "clicks on the outlets finish just as Space does, and clicks that move nothing cost nothing" {
  set_time_limit(120s)
  style = each(Style.all)
  tab = open_game(on: :laptop)
  gallop_until(tab, 1s)
  if style == :clicks_and_strays { click_socket(tab, :first_socket_at_1_00, palette.own_socket) }
  wait(2s)
  if style == :clicks_and_strays {
    expect_color(tab, :mat_at_3_00, palette.mat)
    click(tab, :mat_at_3_00)
  }

  wait(500ms)
  tab.press("left")
  if style == :spaces {
    tab.press("space")
  } else {
    click_socket(tab, :second_socket_at_3_50, palette.free_socket)
  }

  wait(3500ms)
  if style == :spaces {
    tab.press("space")
  } else {
    click_socket(tab, :last_socket_at_7_00, palette.free_socket)
  }

  wait(3s)
  expect tab.has_text(css("figure"), "8.46")
  expect tab.has_text(css("figure"), "116 footprints · 2 plug changes · 2.7 L spun out")
}

test "a right click does nothing, and nor does a click while the race is paused or waiting" {
  set_time_limit(120s)
  tab = open_game(on: :laptop)
  gallop_until(tab, 4500ms)
  socket = Place.second_socket_at_4_50
  tab.point_at(css("#scene"), socket.x, socket.y)
  tab.right_click(css("#scene"))
  expect cord_left(tab) == 0.0

  tab.press("p")
  wait(3s)
  click_socket(tab, :second_socket_while_paused, palette.free_socket)
  wait(200ms)
  expect tab.is_visible("Paused") and (seconds_shown(tab), cord_left(tab)) == (4.5, 0.0)

  tab.press("r")
  wait(100ms)
  click_socket(tab, :first_socket_while_waiting, palette.own_socket)
  wait(200ms)
  expect tab.has_text(css(".call"), "Turn the knob to start") and seconds_shown(tab) == 0.0
}

test "a click takes an iron's outlet once the iron rests" {
  set_time_limit(120s)
  tab = open_game(on: :laptop)
  choose_launderette(tab, "Ironing Day")
  gallop_until(tab, 5200ms)
  expect cord_left(tab) == 0.0
  click_socket(tab, :near_iron_socket_at_5_20, palette.free_socket)
  expect cord_left(tab) == 1.9
}

test "while an iron heats, a click takes the nearest free outlet and no other" {
  set_time_limit(120s)
  tab = open_game(on: :laptop)
  choose_launderette(tab, "Ironing Day")
  gallop_until(tab, 4500ms)

  // The cord would reach the one past the chairs, but not the one at the front.
  click_socket(tab, :near_iron_socket_at_4_50, palette.taken_socket)
  click_socket(tab, :chairs_socket_at_4_50, palette.free_socket)
  click_socket(tab, :front_socket_at_4_50, palette.free_socket)
  expect cord_left(tab) == 0.0
  click_socket(tab, :counter_end_socket_at_4_50, palette.free_socket)
  expect cord_left(tab) == 0.4
}

test "a pause leaves the irons' labels as they were, and the plug button unlit" {
  set_time_limit(120s)
  tab = open_game(on: :laptop)
  choose_launderette(tab, "Ironing Day")
  gallop_until(tab, 4500ms)
  for (time, near_label) in [(4.5, palette.neighbor_label), (5.2, palette.invitation)] {
    tab.press("p")
    wait(3s)
    expect seconds_shown(tab) == time
    expect_color(tab, :near_iron_label_while_paused, near_label)
    expect_color(tab, :far_iron_label_while_paused, palette.neighbor_label)
    expect tab.count(css(".plug.lit")) == 0
    tab.press("p")
    wait(700ms)
  }
}

test "a click moves the plug with the duvet too" {
  set_time_limit(120s)
  tab = open_game(on: :laptop)
  tab.click(role(:button, "Duvet"))
  gallop_until(tab, 3s)
  expect cord_left(tab) == 0.1
  click_socket(tab, :second_socket_at_3_00_with_duvet, palette.free_socket)
  expect cord_left(tab) == 1.4
}

test "the advice doesn't keep a press from the scene beneath it" {
  tab = open_game(on: :laptop)
  gallop_until(tab, 1s)
  (advice, scene) = (tab.bounding_box(css(".advice")), tab.bounding_box(css("#scene")))
  under = Vector(advice.x - scene.x, advice.y - scene.y) + 20.0
  expect 0.0 < under.x < scene.width and 0.0 < under.y < scene.height

  // This step fails if anything but the scene would take the press.
  Pointer.mouse.press(tab, css("#scene"), under)
}

test "the finish's arrow leaves all of \"Plug in here\" showing, and a tap on it moves no plug" {
  set_time_limit(120s)
  tab = open_game(on: :phone)
  choose_launderette(tab, "Ironing Day")
  shrink(tab)
  turn_up(tab, 1s)
  press_keys(tab, 1s, [
    (3500ms, "left"), (5s, "space"), (7s, "up"), (8s, "right"), (12s, "left"), (13s, "up"),
    (13500ms, "right"), (14500ms, "space"), (16500ms, "left"),
  ])
  tab.resize(390, 800)
  press_keys(tab, 16500ms, [(19s, "up"), (20500ms, "right"), (21500ms, "left")])
  wait(1s)
  expect (seconds_shown(tab), cord_left(tab)) == (22.5, 0.1)

  // These run along the top and the bottom of the label.
  for y in [86.0, 101.0] {
    for x in 42..=114 by 8 {
      expect hex_at(tab, css("#scene"), Vector(F64(x), y)) == palette.invitation
    }
  }

  // The arrow's head and its plate are both in view, near the left edge.
  places = List.filled_by(12 * 20, i => Vector(F64(i % 12), F64(i / 12)) * 8.0)
  arrow = places.filter(at => hex_at(tab, css("#scene"), at) == palette.finish_arrow)
  expect arrow.any(at => at.x <= 16.0) and arrow.any(at => at.x >= 64.0)
  for at in arrow {
    if at.distance_to(Place.front_socket_at_22_50_on_phone.at()) <= 22.0 { continue }
    Pointer.finger.press(tab, css("#scene"), at)
    expect cord_left(tab) == 0.1
  }

  Pointer.finger.go_down(tab, css("#scene"), at: Place.front_label_at_22_50_on_phone.at())
  expect cord_left(tab) == 0.4
}

test "the advice moves to the bottom of the scene while \"Plug in here\" would be under it" {
  set_time_limit(120s)
  tab = open_game(on: :laptop)
  tab.resize(1280, 530)
  choose_launderette(tab, "Delicates")
  gallop_until(tab, 2s)
  top = tab.bounding_box(css(".advice")).y
  wait(4s)

  // This is level with the advice's usual place.
  label = Place.counter_label_at_6_00_in_low_window
  (advice, scene) = (tab.bounding_box(css(".advice")), tab.bounding_box(css("#scene")))
  expect_color(tab, label, palette.invitation)
  expect advice.y + advice.height == scene.y + scene.height - 14.0

  before = cord_left(tab)
  click(tab, label)
  wait(200ms)
  expect cord_left(tab) > before and tab.bounding_box(css(".advice")).y == top
}

test "advice that was at the bottom of the scene is back at the top in the next race" {
  set_time_limit(120s)
  tab = open_game(on: :laptop)
  tab.resize(1280, 530)
  choose_launderette(tab, "Delicates")
  gallop_until(tab, 6s)
  (advice, scene) = (tab.bounding_box(css(".advice")), tab.bounding_box(css("#scene")))
  expect advice.y + advice.height == scene.y + scene.height - 14.0

  tab.press("r")
  wait(3s)
  turn_up(tab, 1s)
  expect tab.bounding_box(css(".advice")).y == scene.y + 14.0
}
