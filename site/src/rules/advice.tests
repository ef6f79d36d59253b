import ./course { Course }
import ./drum { Spin }
import ./level { Level }
import ./load { Load }
import ./outlet { Appliance, Outlet }
import ./vector { Vector }
import ./washer { Pose, pace_at }

// The advice after some time at one speed, in Quick Wash, from another start.
fn advice_after(ms: Int, speed: F64, x: F64, y: F64, degrees: F64, outlets: Size = 4) -> Advice {
  course = Level.quick_wash.course()
  start = Pose { at: Vector(x, y), heading: degrees.to_radians() }
  var run = Run(Course { ..course, start, outlets: course.outlets[..outlets] }, :everyday)
  while run.elapsed_ms < ms { run.tick(Dial { speed }) }
  Advice.on(run, Dial { speed })
}

test "at the end of the cord, it says to move the plug only if that would help" {
  expect advice_after(5000, 230.0, 1.0, 2.2, -15.0) == :move_plug
  expect advice_after(5000, 230.0, 1.0, 2.2, -15.0, outlets: 1) == :find_outlet
}

// The advice once a gallop across Quick Wash has run out of cord, near (3.8, 2.3). The other
// outlets are in a row ahead of it, and each is given by its x.
fn advice_among(others: [(F64, Appliance?)], ms: Int = 4996) -> Advice {
  course = Level.quick_wash.course()
  row = others.map(((x, neighbor)) => Outlet { at: Vector(x, 2.3), neighbor })
  var run = Run(Course { ..course, outlets: course.outlets[..1] + row }, :everyday)
  while run.elapsed_ms < ms { run.tick(Dial { speed: 230.0 }) }
  Advice.on(run, Dial { speed: 230.0 })
}

test "it says to wait only while an iron has an outlet that's nearer than every free one" {
  expect advice_among([(5.0, :iron)]) == :wait_for_iron
  expect advice_among([(6.0, none), (4.5, :radio), (5.0, :iron)]) == :wait_for_iron
  expect advice_among([(5.0, :iron)], ms: 5000) == :move_plug
  expect advice_among([(5.0, :iron)], ms: 9000) == :wait_for_iron
  expect advice_among([(2.5, :iron)], ms: 2000) == :about(:gallop)

  expect advice_among([(5.0, :iron), (5.0, none)]) == :move_plug
  expect advice_among([(8.0, :iron), (8.5, none)]) == :find_outlet
  expect advice_among([(5.0, :radio)]) == :find_outlet
  expect advice_among([(5.0, :radio), (5.5, none), (6.0, :iron)]) == :move_plug
}

test "it tells of a wall or a mat, and otherwise of the gait" {
  expect advice_after(2000, 230.0, 1.0, 2.0, 180.0) == :back_off
  expect advice_after(0, 230.0, 3.9, 1.25, 0.0) == :on_mat
  expect advice_after(1000, 140.0, 1.0, 2.0, 0.0) == :about(:pivot)
}

// A machine that has spun at top speed until this much water has gone. With nearly dry towels or a
// duvet that's a gallop, so it then rests until the coach has no more to say about the cord.
fn lightened_by(liters: F64, load: Load = :everyday) -> Run {
  var run = Run(Level.quick_wash.course(), load)
  while run.liters_spun_out() < liters { run.tick(Dial { speed: 380.0 }) }
  while run.is_recent(run.tugged_ms, linger_ms) { run.tick(Dial {}) }
  run
}

test "it warns when the gallop is about to slip out from under the dial" {
  run = lightened_by(4.0)

  // With half the water gone, the gallop starts at 180 × √(20 / 16), which is 201.
  expect Advice.on(run, Dial { speed: 210.0 }) == :follow_band
  expect Advice.on(run, Dial { speed: 250.0 }) == :about(:gallop)
}

test "all round the knob, it says that the machine walks or stands only when it does" {
  set_time_limit(120s)
  load = each(Load.all)
  (run, spin) = (lightened_by(load.liters * each(0.0, 0.5, 1.0), load: load), each(Spin.all))
  expect Advice.on(run, Dial {}) == :about(:idle)
  for rpm in 0..=380 by 4 {
    // The drum passes through every slower gait on its way up.
    meters = pace_at(F64(rpm), spin, :tile, run.load(), run.washer.drum.liters, run_up: 250).meters
    is_true = match Advice.on(run, Dial { speed: F64(rpm), spin }) {
      :about(:idle) | :about(:whirl) => meters.abs() < 0.01
      :about(:creep) => meters * spin.sign > 0.05
      :about(:gallop) => meters > 0.05
      else => true
    }

    expect (rpm, is_true) == (rpm, true)
  }
}

test "it's barely budging from 40 to 55 rpm, and nearly too fast from 270 to 290, until it dries" {
  // Half the water raises each figure by √(20 / 16), and none by √(20 / 12).
  (liters, speeds) = each(
    (0.0, [39.99, 40.0, 54.99, 55.0, 269.99, 270.0, 289.99, 290.0]),
    (4.0, [44.6, 44.8, 61.4, 61.6, 301.8, 302.0, 324.1, 324.3]),
    (8.0, [51.6, 51.7, 71.0, 71.1, 348.5, 348.6, 374.3, 374.4]),
  )
  (run, spin) = (lightened_by(liters), each(Spin.all))
  advice = speeds.map(speed => Advice.on(run, Dial { speed, spin }))
  expect advice[..4] == [:about(:idle), :barely_budging, :barely_budging, :about(:creep)]
  expect advice[4..] == [:about(:gallop), :nearly_too_fast, :nearly_too_fast, :about(:whirl)]
}

test "towels are barely budging up to 60 rpm and the duvet up to 55, until they dry" {
  // Drying out raises each figure by √2.
  (load, liters, speeds) = each(
    (Load.towels, 0.0, [39.99, 40.0, 59.99, 60.0]),
    (Load.towels, 16.0, [56.5, 56.6, 84.8, 84.9]),
    (Load.duvet, 0.0, [39.99, 40.0, 54.99, 55.0]),
    (Load.duvet, 10.0, [56.5, 56.6, 77.7, 77.8]),
  )
  run = lightened_by(liters, load: load)
  expect speeds.map(speed => Advice.on(run, Dial { speed }))
    == [:about(:idle), :barely_budging, :barely_budging, :about(:creep)]
}

test "at those speeds, a mat, a puddle, the cord and the coins still come first" {
  speed = each(48.0, 288.0)
  expect advice_after(0, speed, 3.9, 1.25, 0.0) == :on_mat

  course = Level.burst_pipe.course()
  start = Pose { at: course.floor.patches[0].area.center, heading: 0.0 }
  var run = Run(Course { ..course, start, outlets: course.outlets[2..] }, :everyday)
  expect Advice.on(run, Dial { speed }) == :in_puddle
  while run.elapsed_ms < 280_000 { run.tick(Dial {}) }
  expect Advice.on(run, Dial { speed }) == :hurry

  run = Run(Level.quick_wash.course(), :everyday)
  while run.tugged_ms is none { run.tick(Dial { speed: 230.0 }) }
  expect Advice.on(run, Dial { speed: speed * run.washer.drum.tuning() }) == :move_plug
}
