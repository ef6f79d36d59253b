// Each load drives in its own way, and has its own records.
import test_tabs { BrowserTab, css, role, wait }
import ./helpers {
  Saved, choose_launderette, gauge, open_game, readout, save_best, seconds_shown, shrink,
}
import ./palette
import ./pixels { scene_color, survey }
import ./rules/load { Load }
import ./twin { Twin }

with test_tabs

fn chosen(tab: BrowserTab) -> List<Text> { tab.texts(css(".loads [aria-pressed=true]")) }

fn spills(twin: Twin) -> Int {
  twin.run.floor.patches.size - twin.run.course.floor.patches.size
}

fn is_gauge_full(tab: BrowserTab) -> Bool {
  tab.bounding_boxes(css(".track div"))[0].width == tab.bounding_boxes(css(".track"))[0].width
}

test "L goes round the loads, each of which starts with a full gauge, and a reload goes back" {
  tab = open_game()
  for (title, liters) in [("Everyday", 8.0), ("Towels", 16.0), ("Duvet", 10.0), ("Everyday", 8.0)] {
    expect chosen(tab) == [title] and gauge(tab, "Water") == liters and is_gauge_full(tab)
    tab.key_down("l")
    tab.key_repeat("l")
    tab.key_up("l")
  }

  tab.reload()
  expect chosen(tab) == ["Everyday"]
}

test "a finger chooses the load on a phone" {
  tab = open_game(on: :small_phone)
  for (title, liters) in [("Duvet", 10.0), ("Towels", 16.0), ("Everyday", 8.0)] {
    tab.tap(title)
    expect chosen(tab) == [title] and gauge(tab, "Water") == liters
  }
}

test "the load outlasts a change of launderette and starting over, and the other way round" {
  tab = open_game()
  tab.click("Towels")
  choose_launderette(tab, "Burst Pipe")
  tab.press("up")
  tab.press("r")
  expect chosen(tab) == ["Towels"] and gauge(tab, "Water") == 16.0
  tab.click("Duvet")
  expect tab.texts(css(".notice h2")) == ["Burst Pipe"]
  expect tab.texts(css(".targets")) == ["Best – ★★★ 18.00"]
}

test "towels shed their water sooner, and each liter is a puddle" {
  (load, liters, puddles) = each((Load.everyday, 6.5, 1), (Load.towels, 10.4, 5))
  var twin = Twin(open_game(), :quick_wash, load: load)
  shrink(twin.tab)
  twin.play(:faster, 1s)
  twin.play(:resting, 3500ms)
  expect (seconds_shown(twin.tab), gauge(twin.tab, "Water"), spills(twin)) == (4.5, liters, puddles)
}

test "the duvet veers furthest, and towels least" {
  (load, degrees) = each((Load.everyday, 35.0), (Load.towels, 24.0), (Load.duvet, 81.0))
  var twin = Twin(open_game(), :quick_wash, load: load)
  shrink(twin.tab)
  twin.play(:faster, 1s)
  twin.play(:resting, 2s)
  expect (twin.run.washer.pose.heading - twin.run.course.start.heading).to_degrees()
    .is_near(degrees, 2.0)
  if load == :duvet { expect gauge(twin.tab, "Water") == 9.4 }
}

test "towels at top speed dry out, and are then still galloping" {
  set_time_limit(120s)
  var twin = Twin(open_game(), :quick_wash, load: :towels)
  shrink(twin.tab)
  twin.play(:faster, 2s)
  twin.play(:resting, 8s)
  expect (gauge(twin.tab, "Water"), spills(twin)) == (1.3, 14)
  twin.play(:resting, 20s)
  expect (gauge(twin.tab, "Water"), spills(twin)) == (0.0, 16)
  expect readout(twin.tab) == ["380", "Galloping"]
}

test "six taps barely budge the towels, and set the others creeping" {
  creeping = "Spin right to creep forward, or left to back up."
  (title, sentence) = each(
    ("Everyday", creeping),
    ("Towels", "Barely budging. Turn the knob up a little."),
    ("Duvet", creeping),
  )
  tab = open_game()
  tab.click(title)
  shrink(tab)
  for _ in 0..6 { tab.press("up") }
  wait(2s)
  expect tab.texts(role(:status)) == [sentence]
}

test "choosing a load in the middle of a race starts it over, and saves nothing" {
  set_time_limit(120s)
  var twin = Twin(open_game(), :quick_wash, load: :towels)
  tab = twin.tab
  twin.play(:faster, 1s)
  twin.play(:resting, 2s)
  tab.click("Duvet")
  survey(tab)
  expect (seconds_shown(tab), gauge(tab, "Water")) == (0.0, 10.0)
  expect tab.is_visible(role(:heading, "Quick Wash")) and Saved.read(tab) is none
  places = twin.run.floor.patches[2..].map(patch => patch.area.center)
  expect places.size == 3
    and places.all(at => scene_color(tab, :quick_wash, at.x, at.y) != palette.puddle)
}

test "choosing a load just after the line keeps the record for the load that crossed it" {
  set_time_limit(120s)
  var twin = Twin(open_game(), :quick_wash, load: :towels)
  tab = twin.tab
  shrink(tab)
  twin.cross(:quick_wash)
  expect seconds_shown(tab) == 9.73 and tab.count(css("dialog")) == 0
  tab.resize(820, 660)
  tab.click("Duvet")
  wait(2s)
  expect tab.count(css("dialog")) == 0 and tab.texts(css(".targets")) == ["Best – ★★★ 11.00"]
  expect Saved.read(tab)?.best.keys() == ["quick_wash/towels"]
}

// The color where the lid of `save_best`'s ghost is, while the race is waiting.
fn ghost_spot(tab: BrowserTab) -> Text {
  survey(tab)
  scene_color(tab, :quick_wash, 4.9, 2.5, z: 0.85)
}

test "a record from before there were loads is Everyday's, and the others start with none" {
  set_time_limit(5m)
  tab = open_game()
  bare = ghost_spot(tab)
  save_best(tab, 8460)
  before = Saved.read(tab)?.best.get("quick_wash") else panic("it wasn't saved")
  tab.reload()
  expect tab.texts(css(".targets")) == ["Best 8.46 ★★★ 10.00"]
  expect ghost_spot(tab) != bare and tab.count(css("nav .earned")) == 3
  tab.press("l")
  expect tab.texts(css(".targets")) == ["Best – ★★★ 11.00"]
  expect ghost_spot(tab) == bare and tab.count(css("nav .earned")) == 0

  // The drive takes 9.736 seconds, so the machine stands for the rest of the twelve.
  var twin = Twin(tab, :quick_wash, load: :towels)
  shrink(tab)
  tab.set_frame_rate(125)
  for key in ["up", "down"] { tab.press(key) }
  wait(2264ms)
  tab.set_frame_rate(10)
  twin.cross(:quick_wash)
  wait(1500ms)
  expect tab.texts(css("figcaption")) == ["This run 12.00"]
  expect tab.name_of(css("dialog .stars")) == "2 of 3 stars"
  expect tab.texts(css("dialog header p")) == ["Finish in 11.00 for three stars."]

  tab.reload()
  for targets in ["Best 8.46 ★★★ 10.00", "Best 12.00 ★★★ 11.00", "Best – ★★★ 11.00"] {
    expect tab.texts(css(".targets")) == [targets]
    tab.press("l")
  }

  expect Saved.read(tab)?.best.get("quick_wash") == before
}
