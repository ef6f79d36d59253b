import ./driver { route, steer }
import ./drum { Dial }
import ./load { Load }
import ./race { Race }
import ./run { Run }
import ./vector { Vector }

// Drives like a careful player with the arrow keys, who looks ten times a second, and who can't
// turn the dial any faster than the keys do.
fn drive(level: Level, load: Load) -> Run {
  var run = Run(level.course(), load), dial = Dial {}
  for (x, y) in route(level) {
    goal = Vector(x, y)
    while run.washer.pose.at.distance_to(goal) > 0.55 and not run.is_over() {
      steer(edit dial, run, goal)
      if run.slack() < 0.3 { _ = run.change_plug() }
      for _ in 0..25 { run.tick(dial) }
    }
  }

  run
}

test "every launderette can be crossed in time for three stars, with every load" {
  (level, load) = (each(Level.all), each(Load.all))
  run = drive(level, load)
  expect run.has_arrived() and Race { level, load }.stars(run.elapsed_ms) == 3
}

test "each launderette has a room of its own" {
  size = each(Level.all).course().room.size
  expect Level.all.count(level => level.course().room.size == size) == 1
}

test "no finish can be reached without a plug change" {
  course = each(Level.all).course()
  expect course.finish.gap_to(course.outlets[0].at) > 3.0
}

test "every outlet stands on a counter or at the edge of the room" {
  course = each(Level.all).course()
  for outlet in course.outlets {
    (at, size) = (outlet.at, course.room.size)
    is_at_edge = at.x == 0.0 or at.y == 0.0 or at.x == size.x or at.y == size.y
    expect is_at_edge
      or course.room.pieces.any(piece => piece.kind == :counter and piece.at.distance_to(at) < 0.01)
  }
}

// The scene paints every puddle over every mat, so such a mat would grip where it looks wet.
test "no mat is laid over a puddle" {
  patches = each(Level.all).course().floor.patches
  for i, puddle in patches {
    if puddle.surface != :puddle { continue }
    mats = patches[i..].filter(patch => patch.surface == :mat)
    expect mats.all(mat => mat.area.gap_to(puddle.area.center) >= puddle.area.rounding)
  }
}

expect Level.quick_wash.next() == :delicates and Level.saturday_rush.next() is none

test "every race starts with the plug in the nearest free outlet" {
  expect Run(each(Level.all).course(), :everyday).next_outlet() is none
}

// These figures were taken before there was any other load.
test "Everyday walks as it always has" {
  (level, time_ms, prints, at, liters) = each(
    (Level.quick_wash, 8000, 105, Vector(7.038547458, 2.061855411), 5.681550496),
    (Level.delicates, 17_500, 223, Vector(8.128539635, 3.634295442), 3.808437362),
    (Level.burst_pipe, 14_700, 189, Vector(9.512525063, 1.000905980), 4.253282616),
    (Level.ironing_day, 27_300, 309, Vector(1.418945408, 4.610862532), 2.478540511),
    (Level.saturday_rush, 31_600, 420, Vector(8.589661291, 6.844838923), 1.764698285),
  )
  run = drive(level, :everyday)
  expect (run.elapsed_ms, run.trail.prints.size) == (time_ms, prints)
  expect run.washer.pose.at.distance_to(at) < 1e-9 and run.washer.drum.liters.is_near(liters, 1e-9)
}
