import ./area { Area }
import ./course { Course }
import ./drum { Dial }
import ./level { Level }
import ./vector { Vector }

// A gallop to a line that's two meters from the left wall, after standing for some ticks.
fn dash(delay: Int) -> Run {
  finish = Area.box(Vector(3.0, 2.0), 2.0, 4.0)
  var run = Run(Course { ..Level.quick_wash.course(), finish })
  for _ in 0..delay { run.tick(Dial {}) }
  while not run.is_over() { run.tick(Dial { speed: 225.0 }) }
  run
}

test "the ghost of a finished run gets to the line" {
  ghost = Walk.of(dash(22)).trail.pose_at(60_000) else panic("the trail is empty")
  expect ghost.at.x >= 2.0
}
