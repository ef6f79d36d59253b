import ./area { Area }
import ./course { Course }
import ./drum { Dial }
import ./floor { Floor }
import ./outlet { Appliance, Outlet }
import ./room { Room }
import ./vector { Vector }
import ./washer { Pose }

// The machine stands 2.5 meters from its outlet. The others are this far to its right, or its left.
fn standing_among(others: [(F64, Appliance?)]) -> Run {
  outlets = others.map(((x, neighbor)) => Outlet { at: Vector(5.0 + x, 2.0), neighbor })
  Run(
    Course {
      room: Room { size: Vector(10.0, 6.0), pieces: [] },
      floor: Floor {},
      outlets: [Outlet { at: Vector(5.0, 4.5) }] + outlets,
      start: Pose { at: Vector(5.0, 2.0), heading: 0.0 },
      finish: Area.box(Vector(9.5, 3.0), 1.0, 6.0),
    },
    :everyday,
  )
}

// Where the plug is after a press on each outlet, each time starting from this run.
fn plugs_after_presses(run: Run) -> List<Int> {
  List.filled_by(run.cord.outlets.size, index => {
    var pressed = run
    press_outlet(edit pressed, index)
    pressed.cord.plug
  })
}

test "a press on the nearest free outlet leaves the run just as any other plug change does" {
  var pressed = standing_among([(2.0, none), (1.0, none)])
  var ordinary = copy pressed
  press_outlet(edit pressed, 2)
  expect ordinary.change_plug() and pressed == ordinary and not pressed.has_power()
}

test "no press takes an outlet that's in use, out of reach, or further than a free one" {
  run = standing_among([(0.8, :radio), (1.0, none), (2.0, none), (2.8, none), (4.0, none)])
  expect plugs_after_presses(run) == [0, 0, 2, 0, 0, 0]
}

test "a press takes an iron's outlet only while the iron rests" {
  var run = standing_among([(1.0, :iron), (2.0, none)])
  while run.elapsed_ms < 4996 { run.tick(Dial {}) }
  expect plugs_after_presses(run) == [0, 0, 2]
  run.tick(Dial {})
  expect plugs_after_presses(run) == [0, 1, 0]
}

test "a tie goes as it does in any other plug change" {
  expect plugs_after_presses(standing_among([(2.5, none)])) == [0, 0]
  expect plugs_after_presses(standing_among([(1.0, none), (-1.0, none)])) == [0, 1, 0]
}
