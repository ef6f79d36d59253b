fn room() -> Room {
  Room {
    size: Vector(9.0, 4.0),
    pieces: [
      Piece { kind: :counter, at: Vector(3.0, 2.0) },
      Piece { kind: :basket, at: Vector(6.0, 2.0) },
    ],
  }
}

test "the machine fits up to 40 cm from each wall and each piece, which turns it straight back" {
  (touching, away) = each(
    (Vector(0.4, 2.0), Vector(1.0, 0.0)),
    (Vector(8.6, 2.0), Vector(-1.0, 0.0)),
    (Vector(1.0, 0.4), Vector(0.0, 1.0)),
    (Vector(1.0, 3.6), Vector(0.0, -1.0)),
    (Vector(3.0, 1.25), Vector(0.0, -1.0)),   // The counter's side.
    (Vector(3.59, 2.67), Vector(0.6, 0.8)),   // Its corner.
    (Vector(5.61, 2.52), Vector(-0.6, 0.8)),  // The basket, which is round.
  )
  (clear, blocked) = (touching + away * 0.001, touching - away * 0.001)
  expect room().has_space_at(clear) and not room().has_space_at(blocked)
  expect room().obstacles(clear, clear).is_empty()
  expect room().obstacles(clear, blocked).map(normal => normal.distance_to(away) < 1e-9) == [true]
}
