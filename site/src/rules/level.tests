import ./driver { route, steer }
import ./drum { Dial }
import ./run { Run }
import ./vector { Vector }

// Drives like a careful player with the arrow keys, who looks ten times a second, and who can't
// turn the dial any faster than the keys do.
fn drive(level: Level) -> Run {
  var run = Run(level.course()), dial = Dial {}
  for (x, y) in route(level) {
    goal = Vector(x, y)
    while run.washer.pose.at.distance_to(goal) > 0.55 and not run.is_over() {
      steer(edit dial, run, goal)
      if run.slack() < 0.3 { _ = run.change_plug() }
      for _ in 0..25 { run.tick(dial) }
    }
  }

  run
}

test "every launderette can be crossed in time for three stars" {
  level = each(Level.all)
  run = drive(level)
  expect run.has_arrived() and level.stars(run.elapsed_ms) == 3
}

test "each launderette has a room of its own" {
  size = each(Level.all).course().room.size
  expect Level.all.count(level => level.course().room.size == size) == 1
}

test "no finish can be reached without a plug change" {
  course = each(Level.all).course()
  expect course.finish.gap_to(course.outlets[0].at) > 3.0
}

test "every outlet stands on a counter or at the edge of the room" {
  course = each(Level.all).course()
  for outlet in course.outlets {
    (at, size) = (outlet.at, course.room.size)
    is_at_edge = at.x == 0.0 or at.y == 0.0 or at.x == size.x or at.y == size.y
    expect is_at_edge
      or course.room.pieces.any(piece => piece.kind == :counter and piece.at.distance_to(at) < 0.01)
  }
}

// The scene paints every puddle over every mat, so such a mat would grip where it looks wet.
test "no mat is laid over a puddle" {
  patches = each(Level.all).course().floor.patches
  for i, puddle in patches {
    if puddle.surface != :puddle { continue }
    mats = patches[i..].filter(patch => patch.surface == :mat)
    expect mats.all(mat => mat.area.gap_to(puddle.area.center) >= puddle.area.rounding)
  }
}

expect [10_000, 10_004, 15_000, 15_004].map(time => Level.quick_wash.stars(time)) == [3, 2, 2, 1]
expect Level.quick_wash.next() == :delicates and Level.saturday_rush.next() is none

test "every race starts with the plug in the nearest free outlet" {
  expect Run(each(Level.all).course()).next_outlet() is none
}
