// A way across each launderette, and how to steer along it.
import math { pi, tau }
import ./drum { Dial }
import ./gait { Gait }
import ./level { Level }
import ./run { Run }
import ./vector { Vector }

pub fn route(level: Level) -> List<(F64, F64)> {
  match level {
    :quick_wash => [(8.0, 2.4)]
    :delicates => [(2.5, 3.5), (4.0, 3.4), (6.0, 1.5), (7.7, 1.6), (8.2, 4.2)]
    :burst_pipe => [(3.4, 3.4), (4.8, 3.1), (7.2, 1.4), (10.4, 1.4)]
    :ironing_day => [(6.8, 1.4), (7.8, 2.6), (7.5, 4.2), (4.6, 4.6), (0.6, 4.2)]
    :saturday_rush => [
      (7.5, 1.6), (7.7, 3.8), (5.0, 4.4), (2.3, 4.6), (2.5, 6.9), (5.0, 7.3), (9.4, 7.1),
    ]
  }
}

pub fn steer(edit dial: Dial, run: Run, goal: Vector) {
  pose = run.washer.pose
  error = ((goal - pose.at).angle() - pose.heading + pi).floor_mod(tau) - pi
  if error.abs() > 0.2 {
    dial.spin = if error > 0.0 { :clockwise } else { :counterclockwise }
  }

  gait: Gait = if error.abs() > 0.45 { :pivot } else { :gallop }
  dial.speed += (run.washer.drum.best_speed_for(gait) - dial.speed).clamp(-24.0, 24.0)
}
