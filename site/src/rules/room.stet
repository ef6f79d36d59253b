// The walls and the furniture, which the machine bumps into.
import ./area { Area }
import ./vector { Vector }
import ./washer

// Nothing here is as tall as the machine's lid, so the cord passes over all of it.
pub table Furniture | width: F64 | is_round: Bool {
  top_loader        | 0.7        | false
  counter           | 0.7        | false
  chair             | 0.55       | false
  basket            | 0.5        | true
  plant             | 0.4        | true
  cone              | 0.3        | true
}

pub data Piece { kind: Furniture, at: Vector }

pub fn Piece.area(self) -> Area {
  width = @kind.width
  if @kind.is_round { Area.circle(@at, width / 2.0) } else { Area.box(@at, width, width) }
}

// The floor runs from zero to `size`.
pub data Room { size: Vector, pieces: List<Piece> = [] }

pub spec fn Room.is_beyond_a_wall(self, at: Vector) -> Bool {
  at.x < 0.0 or at.y < 0.0 or at.x > @size.x or at.y > @size.y
}

// Where water that's thrown at `target` lands. If it meets a wall, it runs down to the floor.
pub fn Room.landing(self, target: Vector) -> Vector {
  claim if @size.x >= 0.0 and @size.y >= 0.0 { not @is_beyond_a_wall(result) }
  claim if 0.0 <= target.x <= @size.x and 0.0 <= target.y <= @size.y { result == target }

  Vector(max(min(target.x, @size.x), 0.0), max(min(target.y, @size.y), 0.0))
}

// Whether the machine can stand here.
pub fn Room.has_space_at(self, at: Vector) -> Bool {
  washer.radius <= at.x <= @size.x - washer.radius
    and washer.radius <= at.y <= @size.y - washer.radius
    and @pieces.all(piece => piece.area().gap_to(at) >= washer.radius)
}

// For each thing that a move would run into, the direction that leads straight away from it.
pub fn Room.obstacles(self, from: Vector, to: Vector) -> List<Vector> {
  var normals = @pieces
    .filter(piece => piece.area().gap_to(to) < washer.radius)
    .map(piece => piece.area().outward(from).direction())
  if to.x < washer.radius { normals.push(Vector(1.0, 0.0)) }
  if to.y < washer.radius { normals.push(Vector(0.0, 1.0)) }
  if to.x > @size.x - washer.radius { normals.push(Vector(-1.0, 0.0)) }
  if to.y > @size.y - washer.radius { normals.push(Vector(0.0, -1.0)) }
  normals
}
