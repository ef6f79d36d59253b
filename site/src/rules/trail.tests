fn washer_at(x: F64, degrees: F64 = 0.0) -> Washer {
  Washer(Pose { at: Vector(x, 1.0), heading: degrees.to_radians() }, :everyday)
}

test "each foot leaves a print where it stands, but not for a tiny step" {
  var trail = Trail(washer_at(1.0))
  trail.stamp(washer_at(1.06))
  expect trail.prints.map(print => (print.x, print.y))
    == [(125, 75), (125, 125), (75, 125), (75, 75)]
  trail.stamp(washer_at(1.12))
  expect trail.prints[4..].map(print => print.x) == [137, 137, 87, 87]
}

test "a replay glides between its snapshots, and waits at the last" {
  var trail = Trail(washer_at(1.0))
  trail.snap(washer_at(2.0, degrees: 90.0).pose)
  expect trail.pose_at(50) == washer_at(1.5, degrees: 45.0).pose
  expect trail.pose_at(9030) == washer_at(2.0, degrees: 90.0).pose
  expect Trail {}.pose_at(0) is none
}
