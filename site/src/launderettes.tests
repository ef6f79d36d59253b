// Each launderette has a record, a ghost and a finish of its own, for each load.
import test_tabs { BrowserTab, css, wait }
import ./helpers { Saved, choose_launderette, gauge, open_game, shrink }
import ./palette
import ./pixels { plan_colors, scene_color, survey }
import ./rules/level { Level }
import ./rules/load { Load }
import ./rules/race { Race }
import ./rules/records { Walk }
import ./rules/trail { Footprint, Snapshot, Trail }
import ./rules/vector { Vector }
import ./twin { Twin }

with test_tabs

// A place for each launderette's saved run. They're all clear of the furniture in every room.
fn spot(level: Level) -> Vector { Vector(3.9 + F64(Int(level)), 1.5) }

// Whose spot a race's saved run is on. It's one further along for each load.
fn spot_owner(race: Race) -> Level { Level.all[(Int(race.level) + Int(race.load)) % 5] }

// Each best has a minute for each load up to its own, and as many seconds as its launderette's
// place in the list, from zero.
fn slow_records() -> Saved {
  var saved = Saved {}
  for race in Load.all.flat_map(load => Level.all.map(level => Race { level, load })) {
    i = Int(race.level)
    (x, y) = (390 + 100 * Int(spot_owner(race)), 150)
    trail = Trail {
      prints: [Footprint { x, y, foot: 0, gait: :whirl }],
      snapshots: [Snapshot { x, y, degrees: 0 }],
    }

    saved.best[race.key()] = Walk {
      time_ms: 60_000 * (Int(race.load) + 1) + 1000 * i,
      plug_changes: i,
      liters_spun_out: 0.0,
      trail,
    }
  }

  saved
}

// Whether a plan has this outlet's white middle, and its dark ring on all four sides. On a phone
// the ring is a pixel wide, so it's blended with what's beside it.
fn is_whole(tab: BrowserTab, title: Str, room: Vector, outlet: Vector) -> Bool {
  middle_gray = "#909090"
  sides = [Vector(1.0, 0.0), Vector(0.0, 1.0), Vector(-1.0, 0.0), Vector(0.0, -1.0)]
  plan_colors(tab, title, room, [outlet]) == [palette.outlet_middle] and sides.all(side => {
    across = [0.12, 0.14, 0.16].map(meters => outlet + side * meters)
    plan_colors(tab, title, room, across).any(color => palette.outlet_ring <= color < middle_gray)
  })
}

// The launderettes whose saved print is on one of the finish's plans.
fn printed_on(tab: BrowserTab, title: Str, room: Vector) -> List<Level> {
  found = plan_colors(tab, title, room, Level.all.map(spot))
  Level.all.filter(level => found[Int(level)] == palette.footprint(:whirl))
}

// One print in 25, from end to end. No later print reaches the middle of any of them, since its
// soft edge would change the color there.
fn sample(prints: [Footprint]) -> List<Footprint> {
  var clear = List<Footprint>()
  for i, print in prints {
    if prints[i + 1..].all(later => later.at().distance_to(print.at()) > 0.12) { clear.push(print) }
  }

  clear.chunks(25).map(chunk => chunk[chunk.size - 1])
}

test "a finish is set beside its own race's best, and replaces that record alone" {
  set_time_limit(5m)
  (level, load, onward) = each<(Level, Load, Text?)>(
    (:quick_wash, :everyday, "On to Delicates"),
    (:delicates, :everyday, "On to Burst Pipe"),
    (:burst_pipe, :everyday, "On to Ironing Day"),
    (:ironing_day, :everyday, "On to Saturday Rush"),
    (:saturday_rush, :everyday, "On to Towels"),
    (:quick_wash, :towels, "On to Delicates"),
    (:saturday_rush, :towels, "On to Duvet"),
    (:saturday_rush, :duvet, none),
  )
  race = Race { level, load }
  tab = open_game()
  var saved = slow_records()
  saved.store(tab)
  var twin = Twin(tab, level, load: load)
  shrink(tab)
  twin.cross(level)
  tab.resize(1280, 800)
  wait(1500ms)

  run = twin.run
  time_ms = run.elapsed_ms / 10 * 10
  time = (F64(time_ms) / 1000.0).to_fixed(2)
  expect tab.texts(css("figcaption"))
    == ["This run {time}", "Best earlier run {Int(load) + 1}:0{Int(level)}.00"]
  expect tab.name_of(css("dialog .stars")) == "3 of 3 stars"
  expect tab.texts(css("dialog header p")) == ["That's as fine a walk as any appliance has taken."]
  expect printed_on(tab, "Best earlier run", run.course.room.size) == [spot_owner(race)]
  expect printed_on(tab, "This run", run.course.room.size).is_empty()
  prints = sample(run.trail.prints)
  expect plan_colors(tab, "This run", run.course.room.size, prints.map(print => print.at()))
    == prints.map(print => palette.footprint(print.gait))
  expect tab.texts(css("dialog .race")) == ["{level.title} · {load.title}"]
  expect tab.texts(css("dialog button")) == ["Run it again"] + [onward].filter_map(it => it)

  saved.best[race.key()] = Walk {
    time_ms,
    plug_changes: run.plug_changes,
    liters_spun_out: load.liters - run.washer.drum.liters,
    trail: run.trail,
  }

  expect Saved.read(tab) == saved

  for width in [1280, 360] {
    tab.resize(width, 800)
    for title in ["This run", "Best earlier run"] {
      places = run.course.outlets.map(outlet => outlet.at)
      expect places.filter(at => is_whole(tab, title, run.course.room.size, at)) == places
    }
  }

  button = onward else return
  wait(500ms)
  tab.click(button)
  (title, liters) = match button {
    "On to Towels" => ("Quick Wash", 16.0)
    "On to Duvet" => ("Quick Wash", 10.0)
    else => (button["On to ".size..], load.liters)
  }

  expect tab.texts(css(".notice h2")) == [title] and gauge(tab, "Water") == liters
}

fn lid_colors(tab: BrowserTab, room: Level) -> List<Text> {
  Level.all.map(level => scene_color(tab, room, spot(level).x, spot(level).y, z: 0.85))
}

test "each race shows its own best time and ghost, and no other's" {
  set_time_limit(120s)
  level = each(Level.all)
  tab = open_game()
  choose_launderette(tab, level.title)
  survey(tab)
  bare = lid_colors(tab, level)

  slow_records().store(tab)
  for load in Load.all {
    wait(1s)
    haunted = lid_colors(tab, level)
    expect Level.all.filter(other => haunted[Int(other)] != bare[Int(other)])
      == [spot_owner(Race { level, load })]
    expect tab.texts(css(".targets"))[0].starts_with("Best {Int(load) + 1}:0{Int(level)}.00 ")
    tab.press("l")
  }
}

test "each race's stars go by its own target" {
  tab = open_game()
  var saved = slow_records()
  for _, edit walk in saved.best { walk.time_ms = 25_000 }
  saved.store(tab)
  for stars in [[1, 2, 1, 3, 3], [1, 2, 2, 3, 3], [1, 2, 2, 3, 3]] {
    expect [1, 2, 3, 4, 5].map(n => tab.count(css("nav button:nth-child({n}) .earned"))) == stars
    tab.press("l")
  }
}
