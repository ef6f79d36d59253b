import ./arrow { Arrow }
import ./label { label_at }

// The first outlet's label, which is 100 pixels wide.
const first_label = Sign.label(label_at(:neighbor(0), Vector(100.0, 100.0)))

fn socket_at(x: F64, y: F64, half: F64 = 9.0) -> Area {
  Area { center: Vector(x, y), half: Vector(half, half) / 2.0, rounding: half / 2.0 }
}

fn outlets_at(targets: Targets, presses: [(F64, F64)]) -> List<Size?> {
  presses.map(((x, y)) => targets.outlet_at(Vector(x, y)))
}

expect Targets {}.outlet_at(Vector {}) is none

test "a small socket can be pressed up to 22 pixels from its middle, in any direction" {
  targets = Targets { sockets: [socket_at(100.0, 100.0)] }
  on = [(100.0, 100.0), (78.0, 100.0), (100.0, 122.0), (115.0, 85.0)]
  off = [(77.9, 100.0), (100.0, 122.1), (116.0, 84.0)]
  expect outlets_at(targets, on).all(it => it == 0)
  expect outlets_at(targets, off).all(it => it is none)
}

test "a large socket can be pressed all over, but not past its round corners" {
  targets = Targets { sockets: [socket_at(100.0, 100.0, half: 40.0)] }
  expect outlets_at(targets, [(140.0, 100.0), (134.0, 134.0)]).all(it => it == 0)
  expect outlets_at(targets, [(141.0, 100.0), (135.0, 135.0)]).all(it => it is none)
}

test "a label can be pressed on its plate, its outline and its pointer, and nowhere beside them" {
  targets = Targets { sockets: [socket_at(100.0, 140.0)], signs: [first_label] }
  on = [(100.0, 85.0), (49.5, 84.5), (150.5, 84.5), (100.0, 73.5), (102.0, 97.0)]
  off = [(49.0, 84.5), (100.0, 73.0), (149.0, 75.0), (104.0, 97.0), (100.0, 101.0)]
  expect outlets_at(targets, on).all(it => it == 0)
  expect outlets_at(targets, off).all(it => it is none)
}

test "a press that fits two outlets is on the one whose socket's middle is closer" {
  targets = Targets {
    sockets: [socket_at(100.0, 112.0), socket_at(130.0, 100.0)],
    signs: [first_label],
  }

  expect outlets_at(targets, [(114.0, 106.0), (116.0, 106.0)]) == [0, 1]

  // Both are on the first one's label. The second is too far from the other socket to fit it.
  expect outlets_at(targets, [(130.0, 85.0), (130.0, 76.0)]) == [1, 0]
}

test "whatever lies over a label keeps a press from that part of it, but not from its socket" {
  // Each of these covers the label as far as its middle, and leaves its right end showing.
  cover = each<Sign>(
    :label(label_at(:finish, Vector(60.0, 100.0))),
    :arrow(Arrow { at: Vector(80.0, 85.0), tip: Vector(19.0, 85.0) }),
    :advice(Area.box(Vector(60.0, 85.0), 100.0, 30.0)),
    :label(label_at(:neighbor(1), Vector(60.0, 100.0))),
  )
  sockets = [socket_at(100.0, 110.0), socket_at(0.0, 300.0)]
  targets = Targets { sockets, signs: [first_label, cover] }
  expect outlets_at(targets, [(60.0, 85.0), (100.0, 90.0), (140.0, 85.0)]) == [cover.outlet(), 0, 0]
}

test "an arrow's head hides just the part of a label that it's painted on" {
  arrow = Arrow { at: Vector(41.0, 85.0), tip: Vector(102.0, 85.0) }
  targets = Targets { sockets: [socket_at(100.0, 140.0)], signs: [first_label, :arrow(arrow)] }

  hidden = [(78.0, 88.0), (84.0, 76.0), (101.0, 85.0)]
  showing = [(78.0, 90.0), (95.0, 78.0), (104.0, 85.0)]
  expect outlets_at(targets, hidden).all(it => it is none)
  expect outlets_at(targets, showing).all(it => it == 0)
}
