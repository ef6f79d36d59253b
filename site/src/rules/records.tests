import ./area { Area }
import ./course { Course }
import ./drum { Dial }
import ./load { Load }
import ./vector { Vector }

// A gallop to a line that's two meters from the left wall, after standing for some ticks.
fn dash(delay: Int, until_ms: Int = 60_000, load: Load = :everyday) -> Run {
  finish = Area.box(Vector(3.0, 2.0), 2.0, 4.0)
  var run = Run(Course { ..Level.quick_wash.course(), finish }, load)
  for _ in 0..delay { run.tick(Dial {}) }
  while not run.is_over() and run.elapsed_ms < until_ms { run.tick(Dial { speed: 225.0 }) }
  run
}

test "the ghost of a finished run gets to the line" {
  ghost = Walk.of(dash(22)).pose_at(60_000) else panic("the trail is empty")
  expect ghost.at.x >= 2.0
}

test "whenever a run ends, its ghost is where the machine was, at each tenth and at the recorded time" {
  delay = each(0..25)
  run = dash(delay)
  walk = Walk.of(run)
  for time_ms in [0, 700, walk.time_ms.round_down(100), walk.time_ms, 60_000] {
    ghost = walk.pose_at(time_ms) else panic("the trail is empty")
    then = if time_ms >= walk.time_ms { run } else { dash(delay, until_ms: time_ms) }
    expect ghost.at.distance_to(then.washer.pose.at) < 0.008
  }
}

test "the ghost glides to the line, and neither jumps there nor gets there early" {
  walk = Walk.of(dash(22))
  xs = [1400, 1445, 1490].map(time_ms => walk.pose_at(time_ms)?.at.x.round_to(3))
  expect walk.time_ms == 1490 and xs == [1.82, 1.915, 2.01]
}

test "records read back as they were saved, even with fields that a later page has added" {
  var records = Records()
  for delay, level in Level.all { _ = records.conclude(level, dash(delay)) }
  text = json.encode(records)
  name = each(`"best"`, `"time_ms"`, `"gait"`)
  expect records.best.size == 5 and Records.read(text) == records
  expect Records.read(text.replace(name, `"later":1,` + name)) == records
}

test "a run is set beside its own load's record, and replaces no other" {
  var records = Records()
  for load in Load.all {
    expect records.conclude(:delicates, dash(500, load: load)).earlier is none
  }

  load = each(Load.all)
  expect records.conclude(:delicates, dash(0, load: load)).earlier == Walk.of(dash(500, load: load))
  for other in Load.all {
    expect records.of(Race { level: :delicates, load: other })
      == Walk.of(dash(if other == load { 0 } else { 500 }, load: other))
  }

  expect records.best.size == 3 and Records.read(json.encode(records)) == records
}
