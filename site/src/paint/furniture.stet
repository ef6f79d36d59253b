import browser
import ../rules/room { Piece }
import ../rules/vector { Vector }
import ./brush { Brush, ink }
import ./camera { Point }
import ./solid { Block, Enamel, paint_tub }

pub const counter_height = 0.5

pub fn paint_shadow(brush: Brush, piece: Piece) {
  brush.area(piece.area(), "#21303f1c", margin: 0.04)
}

// A counter has towels on it, unless it `is_taken` by something else.
pub fn paint(brush: Brush, piece: Piece, is_taken: Bool) {
  match piece.kind {
    :top_loader => paint_top_loader(brush, piece.at)
    :counter => paint_counter(brush, piece.at, is_taken)
    :chair => paint_chair(brush, piece.at)
    :basket => paint_basket(brush, piece.at)
    :plant => paint_plant(brush, piece.at)
    :cone => paint_cone(brush, piece.at)
  }
}

// A number that differs from one piece to the next, and is the same in every frame.
fn variety(at: Vector) -> Int { (at.x * 10.0 + at.y * 70.0).round().to_int_clamped(0, 9999) }

fn paint_top_loader(brush: Brush, at: Vector) {
  enamel = Enamel(44, 78, 68)
  Block.upright(at, 0.68, 0.68, 0.0, 0.66).paint_with(brush, enamel, face => {
    brush.outline(0.012, enamel.darker(30.0))
    if face == :top {
      brush.disc(0.0, 0.04, 0.23, "#fff6dd")
      brush.disc(0.0, 0.04, 0.18, "#6d94a6")
      brush.rect(-0.26, -0.3, 0.52, 0.07, enamel.darker(30.0), corner: 0.03)
    } else {
      brush.rect(-0.34, 0.25, 0.68, 0.08, enamel.darker(34.0))
      brush.rect(-0.34, -0.2, 0.68, 0.03, "#fff6dd")
    }
  })
}

fn paint_counter(brush: Brush, at: Vector, is_taken: Bool) {
  Block.upright(at, 0.68, 0.68, 0.0, 0.45).paint(brush, Enamel(178, 38, 50))
  Block.upright(at, 0.7, 0.7, 0.45, counter_height).paint(brush, Enamel(30, 55, 80))
  if is_taken { return }

  for layer in 0..variety(at) % 4 {
    bottom = counter_height + 0.055 * F64(layer)
    towel = Enamel((variety(at) + layer * 2) * 67 % 360, 70, 78)
    Block.upright(at, 0.38, 0.3, bottom, bottom + 0.055).paint(brush, towel)
  }
}

// A chair has its back to the side wall if it stands by that, and otherwise to the back wall.
fn paint_chair(brush: Brush, at: Vector) {
  plastic = Enamel(14, 85, 66)
  paint_tub(brush, Point(at, 0.0), 0.03, (0.18, 0.17), Enamel(210, 14, 62))
  paint_tub(brush, Point(at, 0.03), 0.25, (0.035, 0.035), Enamel(210, 14, 56))
  Block.upright(at, 0.48, 0.48, 0.28, 0.34).paint(brush, plastic)
  if at.x < 0.5 {
    Block.upright(at - Vector(0.21, 0.0), 0.06, 0.48, 0.34, 0.68).paint(brush, plastic)
  } else {
    Block.upright(at - Vector(0.0, 0.21), 0.48, 0.06, 0.34, 0.68).paint(brush, plastic)
  }
}

fn paint_basket(brush: Brush, at: Vector) {
  paint_tub(brush, Point(at, 0.0), 0.38, (0.2, 0.26), Enamel(36, 55, 64))
  brush.oval(0.0, 0.0, 0.22, 0.14, "#7b5430")
  for i, (x, y) in [(0.02, -0.07), (-0.1, -0.01), (0.1, 0.0), (0.0, 0.04)] {
    brush.oval(x, y, 0.11, 0.08, "hsl({(variety(at) + i) * 97 % 360} 70% 72%)", angle: F64(i))
  }
}

fn paint_plant(brush: Brush, at: Vector) {
  paint_tub(brush, Point(at, 0.0), 0.34, (0.14, 0.2), Enamel(16, 58, 58))
  brush.oval(0.0, 0.0, 0.16, 0.1, "#553a2a")
  for i, angle in [-2.6, -0.55, -2.15, -1.0, -1.8, -1.35] {
    leaf = Vector.at_angle(angle) * (0.22 + 0.02 * F64(i))
    brush.oval(leaf.x, leaf.y, leaf.length(), 0.065, "hsl(145 45% {30 + i * 3}%)", angle: angle)
  }
}

fn paint_cone(brush: Brush, at: Vector) {
  yellow = Enamel(48, 100, 60)
  paint_tub(brush, Point(at, 0.0), 0.2, (0.16, 0.115), yellow)
  paint_tub(brush, Point(at, 0.2), 0.14, (0.115, 0.083), Enamel(210, 30, 30))
  paint_tub(brush, Point(at, 0.34), 0.24, (0.083, 0.03), yellow)
}
