// Spray, scuffs and bubbles. Each is worked out afresh from the time, so none needs any state.
import browser
import ../rules/run { Run, drain }
import ../rules/vector { Vector }
import ./brush { Brush }
import ./camera { Point }
import ./colors

// A number from 0 to 1 that looks random, and is always the same for the same seed.
fn scatter(seed: Int) -> F64 { ((F64(seed) * 12.9898).sin() * 43758.5).floor_mod(1.0) }

// The water that's spinning out arcs from the hose to where the next puddle would be.
pub fn paint_spray(brush: Brush, run: Run) {
  drops = (run.washer.drum.liters_a_second() * 60.0).to_int_clamped(0, 50)
  hose = Vector(-0.3, 0.0)
  for i in 0..drops {
    age = (F64(run.elapsed_ms) / 420.0 + scatter(i)).floor_mod(1.0)
    target = drain + (Vector(scatter(i + 100), scatter(i + 200)) - 0.5) * 0.55
    height = (1.0 - age) * (0.27 + 1.2 * age * scatter(i + 300))
    below = run.course.room.landing(run.washer.pose.place(hose + (target - hose) * age))
    brush.facing_viewer(Point(below, height))
    brush.disc(0.0, 0.0, 0.014 + 0.014 * scatter(i + 400), colors.water)
  }
}

// A foot that's sliding has a white scuff round it, or a ripple if it's in a puddle.
pub fn paint_scuffs(brush: Brush, run: Run) {
  brush.on_floor()
  for foot in run.washer.feet {
    if not foot.is_sliding { continue }
    if run.floor.surface_at(foot.at) == :puddle {
      brush.disc(foot.at.x, foot.at.y, 0.1 + F64(run.elapsed_ms % 300) / 2500.0, "#ffffff40")
      brush.outline(0.02, "#ffffff")
    } else {
      brush.disc(foot.at.x, foot.at.y, 0.105, "#ffffffb3")
    }
  }
}

pub fn paint_bubbles(brush: Brush, at: Vector, seconds: F64) {
  for i in 0..60 {
    age = (seconds / 2.2 + scatter(i)).floor_mod(1.0)
    drift = Vector.at_angle(F64(i) * 2.4) * (age.sqrt() * (0.3 + 2.0 * scatter(i + 100)))
    radius = (0.04 + 0.1 * scatter(i + 200)) * min(age * 6.0, 1.0)
    brush.facing_viewer(Point(at + drift, 0.85 + age * 2.2))
    opacity = min(4.0 * (1.0 - age), 1.0)
    brush.disc(0.0, 0.0, radius, "hsl({i * 47} 90% 85% / {0.55 * opacity})")
    brush.outline(0.018, "hsl({i * 47} 75% 62% / {opacity})")
    brush.disc(-0.35 * radius, -0.35 * radius, 0.22 * radius, "rgb(255 255 255 / {opacity})")
  }
}
