fn Drum.run_for(edit self, seconds: Int, dial: Dial, has_power: Bool = true) {
  for _ in 0..seconds * 100 { @turn(dial, has_power, 0.01) }
}

test "the drum reaches the dial's speed in either direction" {
  var drum = Drum(:everyday)
  drum.run_for(1, Dial { speed: 200.0 })
  expect drum.rpm == 200.0
  drum.run_for(1, Dial { speed: 150.0, spin: :counterclockwise })
  expect drum.rpm == -150.0
}

test "without power the drum coasts down, whatever the dial says" {
  var drum = Drum { ..Drum(:everyday), rpm: 200.0 }
  drum.run_for(1, Dial { speed: 300.0 }, has_power: false)
  expect drum.rpm.is_near(140.0, 1e-6)

  // It makes 2⅚ turns meanwhile, and loses 8 × 0.14 × (170 / 380)² liters.
  expect drum.angle.to_degrees().is_near(300.0, 2.0) and drum.liters.is_near(7.78, 0.01)
}

test "a still drum keeps its water, and a faster one loses more" {
  var still = Drum(:everyday), slow = Drum(:everyday), fast = Drum(:everyday)
  still.run_for(10, Dial {})
  slow.run_for(10, Dial { speed: 100.0 })
  fast.run_for(10, Dial { speed: top_speed })
  expect still.liters == 8.0
  expect 0.0 < fast.liters < 2.5 and 7.0 < slow.liters < 8.0
}

type Brisk = Int where 150 <= it <= 380

test "at any brisk speed the load dries out, and the gauge shows no water just when there's none" (
  speed: Brisk,
  spin: Spin,
  load: Load,
) {
  var drum = Drum(load)
  for _ in 0..if load == :duvet { 600 } else { 300 } {
    drum.run_for(1, Dial { speed: F64(speed), spin })
    expect (drum.liters.to_fixed(1) == "0.0") == (drum.liters == 0.0)
    if drum.liters == 0.0 { break }
  }

  expect drum.liters_spun_out() == load.liters
}

test "a gallop fades into a pivot as the load lightens, unless the dial follows it" {
  var drum = Drum(:everyday)
  drum.run_for(1, Dial { speed: 205.0 })
  expect drum.gait() == :gallop
  drum.run_for(40, Dial { speed: 205.0 })
  expect drum.gait() == :pivot
  drum.run_for(1, Dial { speed: 275.0 })
  expect drum.gait() == :gallop
}

test "the dial stops at both of its ends" {
  var dial = Dial {}
  dial.turn_to(-5.0)
  expect dial.speed == 0.0
  dial.turn_to(999.0)
  expect dial.speed == 380.0
}

test "each load starts with its own water, and loses its own share of it" {
  (load, full, share) =
    each((Load.everyday, 8.0, 0.14), (Load.towels, 16.0, 0.28), (Load.duvet, 10.0, 0.07))
  var drum = Drum { ..Drum(load), rpm: 380.0 }
  expect drum.liters == full
  drum.turn(Dial { speed: 380.0 }, true, 0.01)
  expect drum.liters.is_near(full * (1.0 - share * 0.01), 1e-9)
}

test "every soaking load has the same bands, which rise by its own weight and water" {
  (load, at_four_liters) =
    each((Load.everyday, 20.0 / 16.0), (Load.towels, 32.0 / 20.0), (Load.duvet, 20.0 / 14.0))
  expect Drum(load).tuning() == 1.0
  expect Drum { load, liters: 4.0 }.tuning().powi(2).is_near(at_four_liters, 1e-9)
}
