import math { pi, tau }
import ./drum { Dial }
import ./gait { Gait }
import ./run { Run }
import ./vector { Vector }

fn route(level: Level) -> List<(F64, F64)> {
  match level {
    :quick_wash => [(8.0, 2.4)]
    :delicates => [(2.5, 3.5), (4.0, 3.4), (6.0, 1.5), (7.7, 1.6), (8.2, 4.2)]
    :burst_pipe => [(3.4, 3.4), (4.8, 3.1), (7.2, 1.4), (10.4, 1.4)]
    :ironing_day => [(6.8, 1.4), (7.8, 2.6), (7.5, 4.2), (4.6, 4.6), (0.6, 4.2)]
    :saturday_rush => [
      (7.5, 1.6), (7.7, 3.8), (5.0, 4.4), (2.3, 4.6), (2.5, 6.9), (5.0, 7.3), (9.4, 7.1),
    ]
  }
}

// Drives like a careful player with the arrow keys, who looks ten times a second, and who can't
// turn the dial any faster than the keys do.
fn drive(level: Level) -> Run {
  var run = Run(level.course()), dial = Dial {}
  for (x, y) in route(level) {
    goal = Vector(x, y)
    while run.washer.pose.at.distance_to(goal) > 0.55 and not run.is_over() {
      steer(edit dial, run, goal)
      if run.slack() < 0.3 { _ = run.change_plug() }
      for _ in 0..25 { run.tick(dial) }
    }
  }

  run
}

fn steer(edit dial: Dial, run: Run, goal: Vector) {
  pose = run.washer.pose
  error = ((goal - pose.at).angle() - pose.heading + pi).floor_mod(tau) - pi
  if error.abs() > 0.2 {
    dial.spin = if error > 0.0 { :clockwise } else { :counterclockwise }
  }

  gait: Gait = if error.abs() > 0.45 { :pivot } else { :gallop }
  dial.speed += (run.washer.drum.best_speed_for(gait) - dial.speed).clamp(-24.0, 24.0)
}

test "every launderette can be crossed in time for three stars" {
  level = each(Level.all)
  run = drive(level)
  expect run.has_arrived() and level.stars(run.elapsed_ms) == 3
}

test "no finish can be reached without a plug change" {
  course = each(Level.all).course()
  expect course.finish.gap_to(course.outlets[0].at) > 3.0
}

test "every outlet stands on a counter or at the edge of the room" {
  course = each(Level.all).course()
  for outlet in course.outlets {
    (at, size) = (outlet.at, course.room.size)
    is_at_edge = at.x == 0.0 or at.y == 0.0 or at.x == size.x or at.y == size.y
    expect is_at_edge
      or course.room.pieces.any(piece => piece.kind == :counter and piece.at.distance_to(at) < 0.01)
  }
}

expect [10_000, 10_004, 15_000, 15_004].map(time => Level.quick_wash.stars(time)) == [3, 2, 2, 1]
expect Level.quick_wash.next() == :delicates and Level.saturday_rush.next() is none

test "every race starts with the plug in the nearest free outlet" {
  expect Run(each(Level.all).course()).next_outlet() is none
}
