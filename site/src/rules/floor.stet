import ./area { Area }
import ./vector { Vector }

// A mat's pile goes on dragging at a foot that has broken loose. `drag` is the share of the push
// beyond the grip that it takes.
pub table Surface | friction: F64 | drag: F64 {
  tile            | 0.8           | 0.0
  mat             | 1.3           | 0.035
  puddle          | 0.08          | 0.0
}

// The hardest push, in newtons, that this surface holds for a foot with `weight` on it.
pub fn Surface.grip(self, weight: F64) -> F64 { @friction * weight }

pub data Patch { surface: Surface, area: Area }

// A floor is tile, apart from its patches. A later patch lies on top of an earlier one.
pub data Floor { patches: List<Patch> = [] }

pub fn Floor.surface_at(self, point: Vector) -> Surface {
  claim if @patches.all(patch => not patch.area.has(point)) { result == :tile }
  claim every i, patch in @patches {
    is_top = every above in i + 1..@patches.size { not @patches[above].area.has(point) }
    if patch.area.has(point) and is_top { result == patch.surface }
  }

  @patches.last_where(patch => patch.area.has(point))?.surface else :tile
}

test "a puddle that lies on a mat hides the mat" {
  mat = Patch { surface: :mat, area: Area.box(Vector {}, 4.0, 4.0) }
  puddle = Patch { surface: :puddle, area: Area.circle(Vector {}, 1.0) }
  floor = Floor { patches: [mat, puddle] }
  expect floor.surface_at(Vector(0.5, 0.0)) == :puddle
  expect floor.surface_at(Vector(1.5, 0.0)) == :mat
  expect floor.surface_at(Vector(2.5, 0.0)) == :tile
}
