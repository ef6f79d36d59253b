import ./outlet { Appliance }

fn outlet_at(x: F64, neighbor: Appliance? = none) -> Outlet {
  Outlet { at: Vector(x, 0.0), neighbor }
}

fn plug_after_change(outlets: List<Outlet>, x: F64, time_ms: Int = 0) -> Int {
  var cord = Cord(outlets)
  cord.move_plug(Vector(x, 0.0), time_ms)
  cord.plug
}

test "the plug goes to the nearest outlet, wherever that is in the list" {
  expect plug_after_change([outlet_at(0.0), outlet_at(4.0), outlet_at(3.0), outlet_at(1.5)], 2.8)
    == 2
}

test "it passes over a nearer outlet that's in use" {
  outlets: List<Outlet> = [outlet_at(0.0), outlet_at(3.0, neighbor: :radio), outlet_at(4.0)]
  expect plug_after_change(outlets, 2.8) == 2
}

test "it stays where it is if no free outlet is nearer, even in a tie" {
  expect plug_after_change([outlet_at(0.0), outlet_at(4.0)], each(1.0, 2.0)) == 0
  expect plug_after_change([outlet_at(0.0)], 2.0) == 0
}

test "of two others that are equally near, it takes the first" {
  expect plug_after_change([outlet_at(0.0), outlet_at(3.0), outlet_at(1.0)], 2.0) == 1
}

test "an iron's outlet is free while the iron rests, and the iron then has to wait" {
  outlets: List<Outlet> = [outlet_at(0.0), outlet_at(4.0, neighbor: :iron)]
  expect plug_after_change(outlets, 3.0, time_ms: 4999) == 0

  var cord = Cord(outlets)
  cord.move_plug(Vector(3.0, 0.0), 5000)
  expect cord.holder(1, 9000) == :washer and cord.holder(0, 9000) == :nobody
  cord.move_plug(Vector(1.0, 0.0), 9000)
  expect cord.holder(1, 9000) == :neighbor and cord.holder(0, 9000) == :washer
}

test "the cord reaches three meters and no further" {
  cord = Cord([outlet_at(1.0)])
  expect cord.reaches(Vector(4.0, 0.0)) and not cord.reaches(Vector(3.2, 2.2))
}
