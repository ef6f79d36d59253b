import ./advice { Advice }
import ./area { Area }
import ./drum { Drum, Spin }
import ./gait { Gait }
import ./outlet { Outlet }
import ./room { Piece, Room }
import ./washer { Pose }

// A hall with outlets 4 meters apart, and a finish that only the second can reach.
fn hall(pieces: List<Piece> = [], degrees: F64 = 0.0, load: Load = :everyday) -> Run {
  Run(
    Course {
      room: Room { size: Vector(9.0, 4.0), pieces },
      floor: Floor {},
      outlets: [Outlet { at: Vector(1.0, 2.0) }, Outlet { at: Vector(5.0, 2.0) }],
      start: Pose { at: Vector(1.0, 1.0), heading: degrees.to_radians() },
      finish: Area.box(Vector(8.0, 2.0), 2.0, 4.0),
    },
    load,
  )
}

fn Run.hold(edit self, gait: Gait, ms: Int, spin: Spin = :clockwise) {
  var dial = Dial { spin }
  for _ in 0..ms / tick_ms {
    dial.turn_to(@washer.drum.best_speed_for(gait))
    @tick(dial)
  }
}

test "the cord stops a gallop short, and a plug change lets it go on to the finish" {
  var run = hall()
  run.hold(:gallop, 6000)
  expect 0.0 <= run.slack() < 0.2 and run.is_recent(run.tugged_ms, 500)
  expect not run.is_over()

  expect run.next_outlet() == 1 and run.change_plug()
  run.hold(:gallop, 900, spin: :counterclockwise)
  run.hold(:pivot, 700, spin: :counterclockwise)
  run.hold(:gallop, 7000, spin: :counterclockwise)
  expect run.has_arrived() and run.plug_changes == 1
}

test "a plug change cuts the power for a moment, and one that moves nothing doesn't" {
  var run = hall()
  expect run.next_outlet() is none and not run.change_plug()
  expect run.has_power() and run.plug_changes == 0

  run.hold(:gallop, 4000)
  rpm = run.washer.drum.rpm
  expect run.change_plug() and not run.change_plug()
  run.hold(:gallop, 400)
  expect run.washer.drum.rpm.is_near(rpm - 24.0, 1e-6) and run.has_power()
}

test "no knock, tug or spill disturbs the drum" {
  var run = hall(degrees: -40.0), alone = Drum(:everyday)
  for _ in 0..2500 {
    run.tick(Dial { speed: 240.0 })
    alone.turn(Dial { speed: 240.0 }, true, 0.004)
    expect run.washer.drum == alone
  }

  expect run.bumped_ms is not none and run.tugged_ms is not none and run.floor.patches.size == 3
}

test "furniture stops the machine, which can back away from it" {
  var run = hall(pieces: [Piece { kind: :counter, at: Vector(2.2, 1.0) }])
  run.hold(:creep, 5000)
  expect 1.2 < run.washer.pose.at.x <= 1.45 and run.bumped_ms is not none
  run.hold(:creep, 3000, spin: :counterclockwise)
  expect run.washer.pose.at.x < 1.0
}

test "a machine that has galloped into a corner can back out" {
  var run = hall(degrees: -170.0)
  run.hold(:gallop, 3000)
  expect run.washer.pose.at.length() < 0.8
  run.hold(:creep, 4000, spin: :counterclockwise)
  expect run.washer.pose.at.length() > 1.1
}

test "a wall, or the end of the cord, turns back a quarter of the speed toward it and leaves the rest" {
  (at, velocity, after) = each(
    (Vector(0.401, 2.0), Vector(-1.0, 0.5), Vector(0.25, 0.5)),
    (Vector(3.999, 2.0), Vector(1.0, 0.5), Vector(-0.25, 0.5)),
  )
  var run = Run {
    ..hall(),
    washer: Washer { ..Washer(Pose { at, heading: 0.0 }, :everyday), velocity },
  }

  run.rebound()
  expect run.washer.velocity.distance_to(after) < 0.01
}

test "the run is over just as the middle of the machine crosses the line" {
  var run = Run(Course { ..hall().course, finish: Area.box(Vector(3.0, 2.0), 2.0, 4.0) }, :everyday)
  for _ in 0..500 {
    run.hold(:gallop, tick_ms)
    expect run.is_over() == (run.washer.pose.at.x >= 2.0)
  }

  expect run.has_arrived()
}

test "the run is over when five minutes are up" {
  var run = Run { ..hall(), elapsed_ms: 299_992 }
  run.tick(Dial {})
  expect not run.is_over()
  run.tick(Dial {})
  expect run.is_over() and not run.has_arrived()
}

test "each liter that spins out becomes a puddle behind the machine" {
  var run = hall()
  run.hold(:gallop, 2000)
  expect run.liters_spun_out() < 1.0 and run.floor.patches.is_empty()
  while run.liters_spun_out() < 1.0 { run.hold(:gallop, tick_ms) }
  expect run.floor.patches.size == 1
  expect run.floor.surface_at(run.washer.pose.place(Vector(-0.7, 0.0))) == :puddle
}

test "there's a puddle for every whole liter, each where the machine's back then was" {
  (load, full) = each((Load.everyday, 8), (Load.towels, 16), (Load.duvet, 10))
  var run = hall(load: load), backs = List<Vector>()
  while run.washer.drum.liters > 0.5 {
    run.hold(:pivot, tick_ms)
    if run.washer.drum.liters <= F64(full - 1 - backs.size) {
      pose = run.washer.pose
      backs.push(pose.at - Vector(pose.heading.cos(), pose.heading.sin()) * 0.75)
    }

    expect run.floor.patches.size == backs.size
  }

  expect backs.size == full - 1
  for i, patch in run.floor.patches {
    expect patch.surface == :puddle and patch.area.center.distance_to(backs[i]) < 1e-9
    expect patch.area.has(backs[i] + Vector(0.23, 0.0))
    expect not patch.area.has(backs[i] + Vector(0.25, 0.0))
  }
}

test "a liter that spins out with the machine's back to a wall wets the floor there" {
  var run = hall()
  while run.liters_spun_out() < 1.0 { run.hold(:creep, tick_ms, spin: :counterclockwise) }
  expect run.washer.pose.at.x < 0.51
  expect run.floor.surface_at(Vector(0.1, 1.0)) == :puddle
}

test "by the time that the gauge shows no water, every liter is on the floor" {
  (load, full) = each((Load.everyday, 8), (Load.towels, 16), (Load.duvet, 10))
  var run = hall(load: load)
  while run.washer.drum.liters.to_fixed(1) != "0.0" { run.tick(Dial { speed: 380.0 }) }
  expect run.floor.patches.size == full
}

// It's here because only this module can put the spills where it likes.
test "the coach speaks of a puddle once three feet are in the machine's own spills" {
  (wet_feet, expected) = each((2, Advice.about(:idle)), (3, Advice.in_puddle))
  var run = hall()
  while run.floor.patches.size < wet_feet { run.tick(Dial { speed: 380.0 }) }

  var floor = run.floor
  for i in 0..wet_feet { floor.patches[i].area.center = run.washer.feet[i].at }
  expect Advice.on(Run { ..run, floor }, Dial {}) == expected
}

test "the feet come down once for each turn of the drum, and the prints show the gait" {
  var run = hall()
  run.hold(:creep, 4400)
  expect run.stomps == 5 and run.trail.snapshots.size == 45
  expect run.trail.prints.size == 24 and run.trail.prints[4..].all(print => print.gait == :creep)
}

test "a run's trail replays where the machine was at each tenth of a second" {
  var run = hall(), poses = List<Pose>()
  for _ in 0..20 {
    poses.push(run.washer.pose)
    run.hold(:gallop, 100)
  }

  for i, pose in poses {
    ghost = run.trail.pose_at(i * 100) else panic("the trail is empty")
    expect ghost.at.distance_to(pose.at) < 0.008 and ghost.heading.is_near(pose.heading, 0.009)
  }
}

test "once the drum has stopped, every foot takes hold again" {
  var run = hall(load: each(Load.all))
  run.hold(:gallop, 1500)
  for _ in 0..400 { run.tick(Dial {}) }
  expect run.washer.feet.all(foot => not foot.is_sliding) and run.washer.velocity.length() < 1e-6
}

type Whim = walk(Gait, Spin) | jerk(Gait, Spin) | replug

test "however it's driven, the machine stays on its feet and at a walking pace" (
  whims: [Whim; 8],
  load: Load,
) {
  var run = hall(pieces: [Piece { kind: :basket, at: Vector(2.0, 1.2) }], load: load)
  for whim in whims {
    match whim {
      :walk(gait, spin) => run.hold(gait, 1000, spin: spin)
      :jerk(gait, spin) => run.hold(gait, 120, spin: spin)
      :replug => _ = run.change_plug()
    }

    expect run.washer.velocity.length() < 4.0 and run.washer.turning.abs() < 8.0
    for i, foot in run.washer.feet {
      expect foot.at.distance_to(run.washer.pose.place(washer.legs[i])) < 0.03
    }
  }
}
