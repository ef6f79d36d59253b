import ./area { Area }
import ./floor { Patch, Surface }

fn slides(surface: Surface, push: F64, weight: F64) -> Bool {
  floor = Floor { patches: [Patch { surface, area: Area.circle(Vector {}, 1.0) }] }
  var foot = Foot(Vector {})
  _ = foot.bear(Strain { push: Vector(0.0, -push), weight }, floor)
  foot.at != Vector {}
}

test "each surface holds up to its own grip, and a tie goes to the floor" {
  expect not slides(:puddle, 8.0, 100.0) and slides(:puddle, 8.1, 100.0)
  expect not slides(:tile, 80.0, 100.0) and slides(:tile, 80.1, 100.0)
  expect not slides(:mat, 130.0, 100.0) and slides(:mat, 130.1, 100.0)
}

test "a foot with no weight on it slides at the lightest push, but not at none" {
  expect slides(:tile, 0.1, 0.0)
  expect not slides(:tile, 0.0, 0.0)
  expect slides(:mat, 0.1, 0.0)
}

test "a sliding foot goes the way that it's pushed, and the floor takes just its grip" {
  var foot = Foot(Vector {})
  held = foot.bear(Strain { push: Vector(300.0, 400.0), weight: 125.0 }, Floor {})
  expect held.distance_to(Vector(60.0, 80.0)) < 1e-9
  expect foot.at.direction().distance_to(Vector(0.6, 0.8)) < 1e-9
}
