import ./area { Area }
import ./drum { Dial, Spin }
import ./floor { Patch, Surface }
import ./gait { Gait }

// How far the machine went forward in a second, and how far it turned to the right.
pub data Pace { meters: F64, degrees: F64 }

// Runs the drum at one speed on an endless floor, with a load that never dries. The pace leaves
// out the first `run_up` ticks.
pub fn pace_at(
  speed: F64,
  spin: Spin,
  surface: Surface,
  load: Load,
  liters: F64,
  run_up: Int = 0,
) -> Pace {
  floor = Floor { patches: [Patch { surface, area: Area.circle(Vector {}, 100.0) }] }
  var washer = Washer(Pose { at: Vector {}, heading: 0.0 }, load)
  var meters = 0.0, heading = 0.0
  for tick in 0..run_up + 1000 {
    if tick == run_up { (meters, heading) = (0.0, washer.pose.heading) }
    washer.drum.turn(Dial { speed, spin }, true, tick_seconds)
    washer.drum.liters = liters
    washer.shuffle(floor)
    washer.pose.at += washer.velocity * tick_seconds
    washer.pose.heading += washer.turning * tick_seconds
    meters += washer.velocity.dot(Vector.at_angle(washer.pose.heading)) * tick_seconds
  }

  Pace { meters: meters / 4.0, degrees: (washer.pose.heading - heading).to_degrees() / 4.0 }
}

fn pace(
  gait: Gait,
  spin: Spin,
  surface: Surface,
  liters: F64 = 8.0,
  load: Load = :everyday,
) -> Pace {
  pace_at(Drum { load, liters }.best_speed_for(gait), spin, surface, load, liters)
}

test "a machine whose drum is still stays exactly where it is" {
  expect pace_at(0.0, :clockwise, each(Surface.all), each(Load.all), 8.0)
    == Pace { meters: 0.0, degrees: 0.0 }
}

test "it creeps forward when the drum turns clockwise, and backward when it's reversed" {
  liters = each(8.0, 0.0)
  forward = pace(:creep, :clockwise, :tile, liters: liters)
  expect 0.15 < forward.meters < 0.6 and forward.degrees.abs() < 2.0
  expect -0.6 < pace(:creep, :counterclockwise, :tile, liters: liters).meters < -0.15
}

test "it pivots on the spot, the way that the drum turns" {
  spin = each(Spin.all)
  pivot = pace(:pivot, spin, :tile, liters: each(8.0, 0.0))
  expect pivot.degrees * spin.sign > 50.0 and pivot.meters.abs() < 0.1
}

test "it gallops forward whichever way the drum turns, and veers that way" {
  spin = each(Spin.all)
  gallop = pace(:gallop, spin, :tile, liters: each(8.0, 0.0))
  expect gallop.meters > 0.75 and 5.0 < gallop.degrees * spin.sign < 20.0
}

test "past the gallop it only hums" {
  expect pace(:whirl, each(Spin.all), :tile).meters.abs() < 0.05
}

test "a mat drags at a gallop, and a puddle gives it little to push on" {
  on_tile = pace(:gallop, :clockwise, :tile).meters
  expect 0.4 * on_tile < pace(:gallop, :clockwise, :mat).meters < 0.7 * on_tile
  expect 0.0 < pace(:gallop, :clockwise, :puddle).meters < 0.4 * on_tile
}

test "no surface can strand it, since it can still turn and back away" {
  (surface, load) = (each(Surface.all), each(Load.all))
  liters = each(load.liters, 0.0)

  // Towels shake less, so soaking ones turn only 9° a second on a mat.
  least_degrees = if load == :towels and surface == :mat { 8.0 } else { 15.0 }
  expect pace(:pivot, :clockwise, surface, liters: liters, load: load).degrees > least_degrees
  expect pace(:creep, :counterclockwise, surface, liters: liters, load: load).meters < -0.04
}

fn standing(drum: Drum = Drum(:everyday), degrees: F64 = 0.0) -> Washer {
  Washer { ..Washer(Pose { at: Vector {}, heading: degrees.to_radians() }, :everyday), drum }
}

test "at rest, each foot bears a quarter of the machine and of the water that's left in it" {
  (load, liters, newtons) = each<(Load, F64, F64)>(
    (:everyday, 8.0, 142.1),
    (:everyday, 3.0, 129.85),
    (:everyday, 0.0, 122.5),
    (:towels, 16.0, 171.5),
    (:towels, 0.0, 132.3),
    (:duvet, 10.0, 142.1),
    (:duvet, 0.0, 117.6),
  )
  expect standing(drum: Drum { load, liters })
    .strains()
    .all(strain => strain.weight.is_near(newtons, 1e-9))
}

test "a push that a soaking machine's feet hold slides those of a dry one" {
  (liters, slides) = each((8.0, false), (0.0, true))
  var washer = standing(drum: Drum { ..Drum(:everyday), liters })

  // Each leg then pushes with 105 N. Tile grips with 113.7 N, or with 98 N once the load is dry.
  washer.pose.at.x = 0.000525
  washer.shuffle(Floor {})
  expect washer.feet.all(foot => foot.is_sliding == slides)
}

test "the same pull from its legs does more to a lighter machine" {
  (liters, kilograms) = each((8.0, 58.0), (0.0, 50.0))
  var washer = Washer {
    ..standing(drum: Drum { ..Drum(:everyday), liters }),
    velocity: Vector(0.01, 0.0),
    turning: 0.01,
  }

  washer.shuffle(Floor {})

  // The four legs resist with 96 N and 12 N m in all, for 4 ms.
  expect washer.velocity.x.is_near(0.01 - 96.0 * 0.004 / kilograms, 1e-9)
  expect washer.turning.is_near(0.01 - 12.0 * 0.004 / (kilograms * 0.06), 1e-9)
}

test "each leg pushes its own foot toward its own corner of the cabinet" {
  (moved, degrees) = (each(0..4), each(0.0, 130.0))
  var washer = standing(degrees: degrees)
  washer.feet[moved] = Foot(washer.feet[moved].at + Vector(0.001, -0.002))
  for i, strain in washer.strains() {
    expect strain.push.distance_to(if i == moved { Vector(-200.0, 400.0) } else { Vector {} })
      < 1e-6
  }
}

// The weights on the feet, clockwise from the front left, as shares of their weight at rest.
fn shares(gait: Gait, lump_degrees: F64) -> List<F64> {
  washer =
    standing(drum: Drum { ..Drum(:everyday), rpm: gait.middle(), angle: lump_degrees.to_radians() })
  washer.strains().map(strain => (strain.weight / 142.1).round_to(2))
}

test "the lump lifts the feet from above, presses them from below, and leans on those beside it" {
  expect shares(:creep, 180.0) == [0.1, 0.1, 0.1, 0.1]
  expect shares(:creep, 0.0) == [1.9, 1.9, 1.9, 1.9]
  expect shares(:pivot, 90.0) == [0.7, 1.3, 1.3, 0.7]
}

test "a gallop rocks the machine onto its back feet, and takes it right off the floor" {
  expect shares(:gallop, 90.0) == [0.75, 0.75, 1.25, 1.25]
  expect shares(:gallop, 180.0) == [0.0, 0.0, 0.0, 0.0]
}

test "towels throw and twist less, the duvet twists more in a gallop, and neither shifts more weight" {
  (rpm, duvet_twist) = each((75.0, 1.0), (-145.0, 1.0), (225.0, 4.0), (180.0, 3.9 / 3.3))
  shakes = Load.all.map(load => Shudder.of(Drum { ..Drum(load), rpm, angle: 1.0 }))
  [everyday, towels, duvet] = shakes else panic("there should be three loads")
  expect towels == Shudder { ..everyday, throw: everyday.throw * 0.7, twist: everyday.twist * 0.7 }
  expect duvet == Shudder { ..everyday, twist: duvet.twist }
  expect duvet.twist.is_near(everyday.twist * duvet_twist, 1e-9)
}
