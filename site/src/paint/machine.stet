// The washer itself. Its two knobs are its eyes, and its door is its mouth.
import browser
import math { pi }
import ../rules/drum { Drum }
import ../rules/load { Load }
import ../rules/shudder { Shudder }
import ../rules/vector { Vector }
import ../rules/washer { Pose, Washer, legs }
import ./brush { Brush, ink }
import ./camera { Point }
import ./colors
import ./solid { Block, Enamel, Face }

const half_width = 0.29
const half_height = 0.38
const leg_length = 0.09

// The cabinet rises as weight comes off its feet, and tips toward those that carry most.
fn cabinet(washer: Washer) -> Block {
  shake = Shudder.of(washer.drum)
  forward = Vector.at_angle(washer.pose.heading)
  (pitch, roll) = (shake.rear * 0.5, shake.lean * 0.3)
  hop = max(shake.lift - 0.4, 0.0) * 0.08
  Block {
    center: Point(washer.pose.at, leg_length + half_height + hop),
    front: Point(forward, pitch) * half_width,
    right: Point(forward.turned_right(), -roll) * half_width,
    up: Point(forward.turned_right() * roll - forward * pitch, 1.0) * half_height,
  }
}

// Where the cord leaves the lid. Its length is measured to the middle of the machine, so it stays
// over that, while the hole in the lid rocks around it.
pub fn cord_end(washer: Washer) -> Point {
  block = cabinet(washer)
  Point(washer.pose.at, block.center.z + block.up.z)
}

// The shadow, and chevrons on the floor that show which way it's facing.
pub fn paint_shadow(brush: Brush, washer: Washer) {
  forward = Vector.at_angle(washer.pose.heading)
  brush.on_plane(
    Point(washer.pose.at, 0.0),
    Point(forward, 0.0),
    Point(forward.turned_right(), 0.0),
  )
  brush.rect(-0.35, -0.35, 0.7, 0.7, "#21303f33", corner: 0.1)
  for x in [0.65, 0.9, 1.15, 1.4] {
    brush.line([Vector(x, -0.11), Vector(x + 0.11, 0.0), Vector(x, 0.11)], 0.045, "#21303f4d")
  }
}

pub fn paint(brush: Brush, washer: Washer, is_wincing: Bool = false) {
  block = cabinet(washer)
  paint_legs(brush, washer, block)
  block.paint_with(brush, Enamel(205, 45, 100), face => {
    brush.outline(0.022, ink)
    match face {
      :front => paint_front(brush, washer.drum, is_wincing)
      :top => paint_lid(brush, washer.drum)
      :back => paint_back(brush)
      :left | :right => paint_side(brush)
    }
  })
}

// The best run so far, to race against.
pub fn paint_ghost(brush: Brush, pose: Pose, load: Load) {
  brush.pen.global_alpha = 0.33
  paint(brush, Washer(pose, load))
  brush.pen.global_alpha = 1
}

// The labels are solid, but for any part that covers the cabinet, which shows through it.
pub fn show_through(brush: Brush, washer: Washer, paint_labels: fn()) {
  for is_over_cabinet in [false, true] {
    brush.pen.save()
    cabinet(washer).trace(brush)
    if is_over_cabinet {
      brush.pen.global_alpha = 0.45
    } else {
      brush.on_screen(Vector {})
      brush.pen.rect(0, 0, brush.camera.size.x, brush.camera.size.y)
    }

    brush.pen.clip(fill_rule: :evenodd)
    paint_labels()
    brush.pen.restore()
  }
}

fn paint_legs(brush: Brush, washer: Washer, block: Block) {
  for i, foot in washer.feet {
    hip = block.center - block.up + (block.front * legs[i].x + block.right * legs[i].y) / half_width
    sole = Point(foot.at, 0.0)
    brush.facing_viewer(sole)
    brush.line([Vector {}, brush.camera.step(hip - sole) / brush.camera.scale], 0.04, ink)
    brush.oval(0.0, 0.0, 0.065, 0.043, ink)
  }
}

fn paint_front(brush: Brush, drum: Drum, is_wincing: Bool) {
  paint_stripe(brush)
  for x in [-0.12, 0.12] { paint_eye(brush, Vector(x, -0.27), drum, is_wincing) }
  paint_door(brush, drum)
}

fn paint_eye(brush: Brush, at: Vector, drum: Drum, is_wincing: Bool) {
  if is_wincing {
    inward = Vector(-at.x * 0.4, 0.0)
    lid = Vector(0.0, 0.045)
    return brush.line([at - inward - lid, at + inward, at - inward + lid], 0.026, ink)
  }

  brush.disc(at.x, at.y, 0.075, "#ffffff")
  brush.outline(0.014, ink)
  pupil = at + Vector.at_angle(drum.angle + pi / 2.0) * 0.025
  brush.disc(pupil.x, pupil.y, 0.036, ink)
}

fn paint_door(brush: Brush, drum: Drum) {
  (y, glass) = (0.1, 0.175)
  brush.disc(0.0, y, 0.225, "#c3d0d8")
  brush.outline(0.016, ink)
  brush.disc(0.0, y, glass, "#27425a")
  brush.pen.save()
  brush.pen.translate(0, y)
  brush.pen.rotate(drum.angle)
  paint_laundry(brush, drum.load)
  brush.pen.restore()

  // The water starts level with the middle of the door.
  brim = (1.0 - drum.liters / drum.load.liters).asin()
  brush.pen.begin_path()
  brush.pen.arc(0, y, glass, brim, pi - brim)
  brush.fill("#4db8f08c")
  brush.oval(-0.07, y - 0.09, 0.055, 0.022, "#ffffff99", angle: -0.7)
}

// The lump lies at the bottom of a drum whose middle is the origin.
fn paint_laundry(brush: Brush, load: Load) {
  match load {
    :everyday => for i, color in ["#ffcf4d", "#ff7a8a", "#ffffff"] {
      angle = pi / 2.0 + F64(i - 1) * 0.7
      at = Vector.at_angle(angle) * 0.1
      brush.oval(at.x, at.y, 0.06, 0.075, color, angle: angle)
    }
    :towels => for (y, half, color) in [
      (-0.08, 0.14, "#ff8a2a"), (-0.005, 0.155, "#ffffff"), (0.07, 0.11, "#ff8a2a"),
    ] {
      brush.rect(-half, y, half * 2.0, 0.07, color, corner: 0.03)
    }
    :duvet => {
      brush.disc(0.0, 0.018, 0.155, "#d9b8ff")
      for i in 0..6 {
        at = Vector.at_angle(F64(i) * pi / 3.0) * 0.09
        brush.disc(at.x, 0.018 + at.y, 0.022, "#7d5be0")
      }
    }
  }
}

fn paint_lid(brush: Brush, drum: Drum) {
  arrow = [Vector(-0.15, 0.08), Vector(0.0, 0.21), Vector(0.15, 0.08)]
  brush.line(arrow, 0.065, colors.of_gait(drum.gait()))
  brush.disc(0.0, 0.0, 0.05, ink)
}

fn paint_back(brush: Brush) {
  for y in [-0.24, -0.16, -0.08] { brush.rect(-0.18, y, 0.36, 0.03, "#7d93a3", corner: 0.015) }
  brush.disc(0.0, 0.2, 0.06, "#7d93a3")
  brush.disc(0.0, 0.2, 0.035, ink)
}

fn paint_side(brush: Brush) {
  paint_stripe(brush)
  brush.rect(-0.19, -0.08, 0.38, 0.36, "#21303f12", corner: 0.05)
}

fn paint_stripe(brush: Brush) { brush.rect(-0.279, -0.369, 0.558, 0.19, "#ff9eb5") }
