import ../rules/drum { Dial }
import ../rules/level { Level }
import ../rules/load { Load }

test "an iron's outlet counts down to when it's free, and then to when it isn't" {
  var run = Run(Level.ironing_day.course(), :everyday)
  expect words_on(run, 0) is none and words_on(run, 3) is none and words_on(run, 4) == "In use"
  expect words_on(run, 1) == "Free in 5 s"
  while run.elapsed_ms < 6500 { run.tick(Dial {}) }
  expect words_on(run, 1) == "Free for 3 s"
}

test "only the outlet that a plug change would take invites the plug" {
  var run = Run(Level.quick_wash.course(), :everyday)
  while run.slack() > 0.1 { run.tick(Dial { speed: 225.0 }) }
  invited = [0, 1, 2, 3].filter(index => words_on(run, index) == "Plug in here")
  expect run.change_plug() and invited == [run.cord.plug]
}

test "a gallop against the cord doesn't stretch the one that's drawn" {
  var run = Run(Level.quick_wash.course(), each(Load.all))
  while run.elapsed_ms < 10_000 {
    run.tick(Dial { speed: 250.0 })
    expect (machine.cord_end(run.washer) - Point(run.cord.anchor(), post_height)).length() < 3.001
  }

  expect run.tugged_ms is not none
}

test "no outlet invites the plug while an iron has a nearer one, until the iron rests" {
  var run = Run(Level.ironing_day.course(), :everyday), dial = Dial {}
  for (until_ms, invited, irons) in [
    (4500, 0, ("Free in 1 s", "Free in 1 s")),
    (5200, 1, ("Plug in here", "Free for 4 s")),
  ] {
    while run.elapsed_ms < until_ms {
      dial.turn_to(min(dial.speed + 0.96, 240.0))
      run.tick(dial)
    }

    labels = List.filled_by(run.cord.outlets.size, index => words_on(run, index))
    expect run.next_outlet() is not none and labels.count(it => it == "Plug in here") == invited
    expect labels[1] == irons.0 and labels[2] == irons.1
  }
}
