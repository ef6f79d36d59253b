import ./area { Area }
import ./drum { Dial, Spin }
import ./floor { Patch, Surface }
import ./gait { Gait }

// How far the machine went forward in a second, and how far it turned to the right.
data Pace { meters: F64, degrees: F64 }

// Runs the drum at one speed on an endless floor, with a load that never dries.
fn pace_at(speed: F64, spin: Spin, surface: Surface, liters: F64) -> Pace {
  floor = Floor { patches: [Patch { surface, area: Area.circle(Vector {}, 100.0) }] }
  var washer = Washer(Pose { at: Vector {}, heading: 0.0 })
  var meters = 0.0
  for _ in 0..1000 {
    washer.drum.turn(Dial { speed, spin }, true, tick_seconds)
    washer.drum.liters = liters
    washer.shuffle(floor)
    washer.pose.at += washer.velocity * tick_seconds
    washer.pose.heading += washer.turning * tick_seconds
    meters += washer.velocity.dot(Vector.at_angle(washer.pose.heading)) * tick_seconds
  }

  Pace { meters: meters / 4.0, degrees: washer.pose.heading.to_degrees() / 4.0 }
}

fn pace(gait: Gait, spin: Spin, surface: Surface, liters: F64 = 8.0) -> Pace {
  pace_at(Drum { liters }.best_speed_for(gait), spin, surface, liters)
}

test "a machine whose drum is still stays exactly where it is" {
  expect pace_at(0.0, :clockwise, each(Surface.all), 8.0) == Pace { meters: 0.0, degrees: 0.0 }
}

test "it creeps forward when the drum turns clockwise, and backward when it's reversed" {
  liters = each(8.0, 0.0)
  forward = pace(:creep, :clockwise, :tile, liters: liters)
  expect 0.15 < forward.meters < 0.6 and forward.degrees.abs() < 2.0
  expect -0.6 < pace(:creep, :counterclockwise, :tile, liters: liters).meters < -0.15
}

test "it pivots on the spot, the way that the drum turns" {
  spin = each(Spin.all)
  pivot = pace(:pivot, spin, :tile, liters: each(8.0, 0.0))
  expect pivot.degrees * spin.sign > 50.0 and pivot.meters.abs() < 0.1
}

test "it gallops forward whichever way the drum turns, and veers that way" {
  spin = each(Spin.all)
  gallop = pace(:gallop, spin, :tile, liters: each(8.0, 0.0))
  expect gallop.meters > 0.75 and 5.0 < gallop.degrees * spin.sign < 20.0
}

test "past the gallop it only hums" {
  expect pace(:whirl, each(Spin.all), :tile).meters.abs() < 0.05
}

test "a mat drags at a gallop, and a puddle gives it little to push on" {
  on_tile = pace(:gallop, :clockwise, :tile).meters
  expect 0.4 * on_tile < pace(:gallop, :clockwise, :mat).meters < 0.7 * on_tile
  expect 0.0 < pace(:gallop, :clockwise, :puddle).meters < 0.4 * on_tile
}

test "no surface can strand it, since it can still turn and back away" {
  (surface, liters) = (each(Surface.all), each(8.0, 0.0))
  expect pace(:pivot, :clockwise, surface, liters: liters).degrees > 15.0
  expect pace(:creep, :counterclockwise, surface, liters: liters).meters < -0.04
}
