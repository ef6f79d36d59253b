import ./course { Course }
import ./drum { Spin }
import ./level { Level }
import ./vector { Vector }
import ./washer { Pose, pace_at }

// The advice after some time at one speed, in Quick Wash, from another start.
fn advice_after(ms: Int, speed: F64, x: F64, y: F64, degrees: F64, outlets: Size = 4) -> Advice {
  course = Level.quick_wash.course()
  start = Pose { at: Vector(x, y), heading: degrees.to_radians() }
  var run = Run(Course { ..course, start, outlets: course.outlets[..outlets] })
  while run.elapsed_ms < ms { run.tick(Dial { speed }) }
  Advice.on(run, Dial { speed })
}

test "at the end of the cord, it says to move the plug only if that would help" {
  expect advice_after(5000, 230.0, 1.0, 2.2, -15.0) == :move_plug
  expect advice_after(5000, 230.0, 1.0, 2.2, -15.0, outlets: 1) == :find_outlet
}

test "it tells of a wall or a mat, and otherwise of the gait" {
  expect advice_after(2000, 230.0, 1.0, 2.0, 180.0) == :back_off
  expect advice_after(0, 230.0, 3.9, 1.25, 0.0) == :on_mat
  expect advice_after(1000, 140.0, 1.0, 2.0, 0.0) == :about(:pivot)
}

// A machine that has whirled on the spot until this much water has gone.
fn lightened_by(liters: F64) -> Run {
  var run = Run(Level.quick_wash.course())
  while run.liters_spun_out() < liters { run.tick(Dial { speed: 380.0 }) }
  run
}

test "it warns when the gallop is about to slip out from under the dial" {
  run = lightened_by(4.0)

  // With half the water gone, the gallop starts at 180 × √(20 / 16), which is 201.
  expect Advice.on(run, Dial { speed: 210.0 }) == :follow_band
  expect Advice.on(run, Dial { speed: 250.0 }) == :about(:gallop)
}

test "all round the knob, it says that the machine walks or stands only when it does" {
  set_time_limit(120s)
  (run, spin) = (lightened_by(each(0.0, 4.0, 8.0)), each(Spin.all))
  for rpm in 0..=380 by 4 {
    meters = pace_at(F64(rpm), spin, :tile, run.washer.drum.liters).meters
    is_true = match Advice.on(run, Dial { speed: F64(rpm), spin }) {
      :about(:idle) | :about(:whirl) => meters.abs() < 0.01
      :about(:creep) => meters * spin.sign > 0.05
      :about(:gallop) => meters > 0.05
      else => true
    }

    expect (rpm, is_true) == (rpm, true)
  }
}
