import test_tabs { BrowserTab, wait }
import ../helpers { choose_launderette, open_game, save_best, shrink, turn_up }
import ../palette
import ../pixels { scene_color, survey }
import ../twin { Twin }

with test_tabs

// Quick Wash, paused after two spills and then a plug change.
fn pause_halfway() -> Twin {
  var twin = Twin(open_game(), :quick_wash)
  twin.play(:faster, 1s)
  twin.play(:resting, 3s)
  twin.change_plug()
  twin.play(:resting, 4s)
  twin.change_plug()
  twin.tab.press("p")
  survey(twin.tab)
  twin
}

fn color_at(tab: BrowserTab, at: Vector, z: F64 = 0.0) -> Text {
  scene_color(tab, :quick_wash, at.x, at.y, z: z)
}

fn is_bare(tab: BrowserTab, at: Vector) -> Bool {
  color_at(tab, at) is palette.cream_tile | palette.green_tile
}

test "every spilled puddle is drawn, until the race starts over" {
  set_time_limit(120s)
  Twin { tab, run, .. } = pause_halfway()
  spills = run.floor.patches[run.course.floor.patches.size..].map(patch => patch.area.center)
  expect spills.map(at => color_at(tab, at)) == [palette.puddle, palette.puddle]

  tab.press("r")
  wait(2s)
  expect spills.all(at => is_bare(tab, at))
}

test "the machine, its one outlet, the cord and its reach are drawn where they now are" {
  set_time_limit(120s)
  Twin { tab, run, .. } = pause_halfway()
  expect color_at(tab, run.washer.pose.place(Vector(-0.15, 0.0)), z: 0.85) == palette.machine_lid
  expect run.cord.outlets.map(outlet => color_at(tab, outlet.at, z: 0.98))
    == [palette.free_socket, palette.free_socket, palette.free_socket, palette.own_socket]

  // Halfway from the lid to the outlet, the cord has sagged by 15 cm, give or take a coil's 2 cm.
  middle = (machine.cord_end(run.washer) + Point(Vector(7.0, 4.0), 0.85)) / 2.0
  expect [0.13, 0.14, 0.15, 0.16, 0.17].any(
    sag => color_at(tab, middle.on_floor(), z: middle.z - sag) == palette.cord
  )

  // The ring is dashed, so only some of its points are painted.
  expect [230.0, 232.0, 234.0].any(degrees => {
    color_at(tab, Vector(7.0, 4.0) + Vector.at_angle(degrees.to_radians()) * 3.0) == palette.cord
  })
}

test "the room has the prints that the machine made on its way" {
  set_time_limit(120s)
  Twin { tab, run, .. } = pause_halfway()
  places = run.trail.prints
    .filter(print => print.gait == :gallop and print.foot == 2 and print.x < 400)
    .map(print => print.at())
  expect places.size > 10 and not places.any(at => is_bare(tab, at))
}

test "a foot has a white scuff round it only while it slides" {
  set_time_limit(120s)
  (shaded_tile, scuff) = ("#acbfb3", "#efeee9")
  (time, slides, color) = each((0s, false, shaded_tile), (1s, true, scuff))
  var twin = Twin(open_game(), :quick_wash)
  twin.play(:faster, time)
  twin.tab.press("p")
  survey(twin.tab)

  // This is just to the left of the back right foot, on a tile in the machine's shadow.
  foot = twin.run.washer.feet[2]
  expect foot.is_sliding == slides
  expect color_at(twin.tab, foot.at + Vector(-0.065, 0.055)) == color
}

test "an iron's outlet is drawn as free only while the iron rests" {
  set_time_limit(120s)
  (time, color) =
    each((4900ms, palette.taken_socket), (5s, palette.free_socket), (9s, palette.taken_socket))
  tab = open_game()
  choose_launderette(tab, "Ironing Day")
  shrink(tab)
  tab.press("up")
  wait(time)
  tab.press("p")
  survey(tab)
  expect scene_color(tab, :ironing_day, 4.55, 3.0, z: 0.98) == color
}

test "the finish's checks begin at the line that the rules have" {
  tab = open_game()
  survey(tab)
  expect is_bare(tab, Vector(6.95, 3.1))
  expect color_at(tab, Vector(7.05, 3.1)) is palette.white_check | palette.dark_check
}

test "there's spray behind the machine only while water is spinning out" {
  set_time_limit(120s)
  (time, sprays) = each((0s, false), (2s, true))
  var twin = Twin(open_game(), :quick_wash)
  twin.play(:faster, time)
  twin.tab.press("p")
  survey(twin.tab)

  // The drops are scattered, so this looks all over a patch of the air.
  behind = List.filled_by(10, i => twin.run.washer.pose.place(Vector(-0.5 - F64(i) / 50.0, 0.0)))
  heights = [0.1, 0.15, 0.2, 0.25, 0.3]
  expect behind.any(at => heights.any(z => color_at(twin.tab, at, z: z) == palette.spray)) == sprays
}

test "each load has its own look in the porthole, and starts with water up to the middle" {
  set_time_limit(120s)
  var twin = Twin(open_game(), :delicates)
  survey(twin.tab)
  door = twin.run.washer.pose.place(Vector(0.29, 0.0))

  // The middle of the door is 37 cm up. Below it, the water tints the glass, a towel or the duvet.
  (glass, wet_glass) = ("#27425a", "#3b82ac")
  (orange_towel, wet_white_towel) = ("#ff8a2a", "#9dd8f7")
  (duvet, wet_duvet) = ("#d9b8ff", "#8cb8f7")
  for (above, below) in [(glass, wet_glass), (orange_towel, wet_white_towel), (duvet, wet_duvet)] {
    expect [0.405, 0.35].map(z => scene_color(twin.tab, :delicates, door.x, door.y, z: z))
      == [above, below]
    twin.tab.press("l")
    wait(1s)
  }
}

test "each launderette's mats and puddles are drawn where its rules have them" {
  tab = open_game()
  wait(200ms)
  expect scene_color(tab, :quick_wash, 3.7, 1.4) == palette.mat
  expect scene_color(tab, :quick_wash, 5.6, 3.4) == palette.puddle
  expect scene_color(tab, :quick_wash, 4.75, 2.25) == palette.cream_tile

  choose_launderette(tab, "Burst Pipe")
  wait(3s)
  expect scene_color(tab, :burst_pipe, 3.7, 1.4) == palette.puddle
}

test "the furniture and the machine stand where the rules have them" {
  tab = open_game()
  choose_launderette(tab, "Delicates")
  wait(3s)
  expect scene_color(tab, :delicates, 3.2, 1.05, z: 0.66) == palette.top_loader_glass
  expect scene_color(tab, :delicates, 0.88, 0.9, z: 0.85) == palette.machine_lid
}

test "an outlet's color says who holds it, and the cord runs to the machine's own" {
  tab = open_game()
  tab.set_frame_rate(2)
  tab.resize(1600, 1000)
  choose_launderette(tab, "Burst Pipe")
  wait(5s)
  expect scene_color(tab, :burst_pipe, 0.0, 2.9, z: 0.98) == palette.own_socket
  expect scene_color(tab, :burst_pipe, 3.2, 5.0, z: 0.98) == palette.free_socket
  expect scene_color(tab, :burst_pipe, 6.0, 5.0, z: 0.98) == palette.taken_socket

  // Halfway from the lid to the outlet, the cord has sagged by 15 cm, give or take a coil's 2 cm.
  expect [0.68, 0.69, 0.7, 0.71, 0.72].any(
    z => scene_color(tab, :burst_pipe, 0.5, 2.55, z: z) == palette.cord
  )
}

test "a ghost keeps pace with the best run, and the machine leaves prints where it stood" {
  set_time_limit(120s)
  tab = open_game()
  tab.resize(1280, 800)
  tab.reload()
  wait(200ms)
  bare = ghost_spots(tab)
  save_best(tab, 12_000)
  wait(200ms)
  expect ghost_spots(tab).0 != bare.0 and ghost_spots(tab).1 == bare.1

  // A pause brings the whole room back into view.
  turn_up(tab, 1s)
  wait(2s)
  tab.press("p")
  tab.set_frame_rate(1)
  wait(6s)
  expect ghost_spots(tab).0 == bare.0 and ghost_spots(tab).1 != bare.1

  // The back right foot stood on a green tile, which a gray print covers by 55%.
  print_on_tile = "#a9bab9"
  expect scene_color(tab, :quick_wash, 0.82, 2.515) == print_on_tile
}

// The colors where the saved run's lid is at first, and where it ends up.
fn ghost_spots(tab: BrowserTab) -> (Text, Text) {
  (
    scene_color(tab, :quick_wash, 4.9, 2.5, z: 0.85),
    scene_color(tab, :quick_wash, 6.4, 2.0, z: 0.85),
  )
}
