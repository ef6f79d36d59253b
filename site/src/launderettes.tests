// Each launderette has a record, a ghost and a finish of its own.
import test_tabs { BrowserTab, css, wait }
import ./helpers { Saved, open_game, plan_colors, scene_color, shrink, survey }
import ./paint/colors
import ./rules/level { Level }
import ./rules/records { Walk }
import ./rules/trail { Footprint, Snapshot, Trail }
import ./rules/vector { Vector }
import ./twin { Twin }

with test_tabs

// A place for each launderette's saved run. They're all clear of the furniture in every room.
fn spot(level: Level) -> Vector { Vector(3.9 + F64(Int(level)), 1.5) }

// Each launderette's best is a minute and as many seconds as its place in the list, from zero.
fn slow_records() -> Saved {
  var saved = Saved {}
  for i, level in Level.all {
    (x, y) = (390 + 100 * i, 150)
    trail = Trail {
      prints: [Footprint { x, y, foot: 0, gait: :whirl }],
      snapshots: [Snapshot { x, y, degrees: 0 }],
    }

    saved.best[level.name] = Walk {
      time_ms: 60_000 + 1000 * i,
      plug_changes: i,
      liters_spun_out: 0.0,
      trail,
    }
  }

  saved
}

// Whether a plan has this outlet's white middle, and its dark ring on all four sides. On a phone
// the ring is a pixel wide, so it's blended with what's beside it.
fn is_whole(tab: BrowserTab, title: Str, room: Vector, outlet: Vector) -> Bool {
  sides = [Vector(1.0, 0.0), Vector(0.0, 1.0), Vector(-1.0, 0.0), Vector(0.0, -1.0)]
  plan_colors(tab, title, room, [outlet]) == ["#ffffff"] and sides.all(side => {
    across = [0.12, 0.14, 0.16].map(meters => outlet + side * meters)
    plan_colors(tab, title, room, across).any(color => "#21303f" <= color < "#909090")
  })
}

// The launderettes whose saved print is on one of the finish's plans.
fn printed_on(tab: BrowserTab, title: Str, room: Vector) -> List<Level> {
  found = plan_colors(tab, title, room, Level.all.map(spot))
  Level.all.filter(level => found[Int(level)] == "#2b8fd6")
}

// One print in 25, from end to end. No later print reaches the middle of any of them, since its
// soft edge would change the color there.
fn sample(prints: [Footprint]) -> List<Footprint> {
  var clear = List<Footprint>()
  for i, print in prints {
    if prints[i + 1..].all(later => later.at().distance_to(print.at()) > 0.12) { clear.push(print) }
  }

  clear.chunks(25).map(chunk => chunk[chunk.size - 1])
}

test "a finish is set beside its own launderette's best, and replaces that record alone" {
  set_time_limit(5m)
  level = each(Level.all)
  tab = open_game()
  var saved = slow_records()
  saved.store(tab)
  var twin = Twin(tab, level)
  shrink(tab)
  twin.cross(level)
  tab.resize(1280, 800)
  wait(1500ms)

  run = twin.run
  time_ms = run.elapsed_ms / 10 * 10
  time = (F64(time_ms) / 1000.0).to_fixed(2)
  expect tab.texts(css("figcaption")) == ["This run {time}", "Best earlier run 1:0{Int(level)}.00"]
  expect tab.name_of(css("dialog .stars")) == "3 of 3 stars"
  expect tab.texts(css("dialog header p")) == ["That's as fine a walk as any appliance has taken."]
  expect printed_on(tab, "Best earlier run", run.course.room.size) == [level]
  expect printed_on(tab, "This run", run.course.room.size).is_empty()
  prints = sample(run.trail.prints)
  expect plan_colors(tab, "This run", run.course.room.size, prints.map(print => print.at()))
    == prints.map(print => "{colors.of_gait(print.gait)}")
  onward = [
    "On to Delicates",
    "On to Burst Pipe",
    "On to Ironing Day",
    "On to Saturday Rush",
    "On to Towels",
  ]
  expect tab.texts(css("dialog .primary")) == [onward[Int(level)]]

  saved.best[level.name] = Walk {
    time_ms,
    plug_changes: run.plug_changes,
    liters_spun_out: 8.0 - run.washer.drum.liters,
    trail: run.trail,
  }

  expect Saved.read(tab) == saved

  for width in [1280, 360] {
    tab.resize(width, 800)
    for title in ["This run", "Best earlier run"] {
      places = run.course.outlets.map(outlet => outlet.at)
      expect places.filter(at => is_whole(tab, title, run.course.room.size, at)) == places
    }
  }
}

fn lid_colors(tab: BrowserTab, room: Level) -> List<Text> {
  Level.all.map(level => scene_color(tab, room, spot(level).x, spot(level).y, z: 0.85))
}

test "each launderette shows its own best time and ghost, and no other's" {
  set_time_limit(120s)
  level = each(Level.all)
  tab = open_game()
  tab.click(css("nav button", showing: level.title))
  survey(tab)
  bare = lid_colors(tab, level)

  slow_records().store(tab)
  wait(1s)
  haunted = lid_colors(tab, level)
  expect Level.all.filter(other => haunted[Int(other)] != bare[Int(other)]) == [level]
  expect tab.texts(css(".targets"))[0].starts_with("Best 1:0{Int(level)}.00 ")
}

test "each launderette's stars go by its own target" {
  tab = open_game()
  var saved = slow_records()
  for _, edit walk in saved.best { walk.time_ms = 25_000 }
  saved.store(tab)
  expect [1, 2, 3, 4, 5].map(n => tab.count(css("nav button:nth-child({n}) .earned")))
    == [1, 2, 1, 3, 3]
}

test "starting over stays in the same launderette" {
  tab = open_game()
  tab.click(css("nav button", showing: "Burst Pipe"))
  tab.press("up")
  tab.press("r")
  expect tab.texts(css(".notice h2")) == ["Burst Pipe"]
}
