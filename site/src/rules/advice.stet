// What the player most needs to hear at each moment of a run.
import ./drum { Dial }
import ./floor { Surface }
import ./gait { Gait }
import ./run { Run, time_limit_ms }

pub type Advice =
  | move_plug
  | find_outlet
  | wait_for_iron
  | hurry
  | back_off
  | in_puddle
  | on_mat
  | follow_band
  | barely_budging
  | nearly_too_fast
  | about(Gait)

// Advice about a knock outlasts it, so that it doesn't flicker with each turn of the drum.
const linger_ms = 1200

pub fn Advice.on(run: Run, dial: Dial) -> Advice {
  // It never sends the player off to another outlet while an iron is about to give up a nearer one.
  claim if result is :move_plug | :find_outlet { not iron_beats_every_free_outlet(run) }
  claim (result == :wait_for_iron) == (is_out_of_cord(run) and iron_beats_every_free_outlet(run))

  if is_out_of_cord(run) {
    if iron_has_nearer_outlet(run) { return :wait_for_iron }
    return if run.next_outlet() is none { :find_outlet } else { :move_plug }
  }

  if run.elapsed_ms >= time_limit_ms - 20_000 { return :hurry }

  // It goes by the dial, since the drum passes through every slower gait as it reverses.
  speed = dial.speed / run.washer.drum.tuning()
  gait = Gait.at_speed(speed)
  if gait == :gallop and run.is_recent(run.bumped_ms, linger_ms) { return :back_off }
  if is_mostly_on(run, :puddle) { return :in_puddle }
  if is_mostly_on(run, :mat) { return :on_mat }
  if gait == :gallop and speed < gait.from + 15.0 and run.liters_spun_out() > 1.0 {
    return :follow_band
  }

  // A creep is too weak to walk at the bottom of its band, and a gallop lasts into the whirl's.
  if gait == :creep and speed < run.load().budging_rpm { return :barely_budging }
  if gait == :whirl and speed < gait.from + 20.0 { return :nearly_too_fast }

  :about(gait)
}

// The outlet that the player is invited to plug into. There's none while the coach says to wait for
// an iron, though a plug change would still work.
pub fn invited_outlet(run: Run) -> Size? {
  claim every dial: Dial {
    result == if Advice.on(run, dial) == :wait_for_iron { none } else { run.next_outlet() }
  }

  if is_out_of_cord(run) and iron_has_nearer_outlet(run) { none } else { run.next_outlet() }
}

fn is_out_of_cord(run: Run) -> Bool {
  run.is_recent(run.tugged_ms, linger_ms) and run.slack() < 0.4
}

// An outlet that's nearer than the nearest free one must be in use.
fn iron_has_nearer_outlet(run: Run) -> Bool {
  from = run.washer.pose.at
  free = run.cord.outlets[run.cord.nearest_free(from, run.elapsed_ms)]
  run.cord.outlets.any(outlet => {
    outlet.neighbor == :iron and from.distance_to(outlet.at) < from.distance_to(free.at)
  })
}

spec fn iron_beats_every_free_outlet(run: Run) -> Bool {
  (cord, from, now) = (run.cord, run.washer.pose.at, run.elapsed_ms)
  any i, outlet in cord.outlets {
    distance = from.distance_to(outlet.at)
    outlet.neighbor == :iron
      and cord.holder(i, now) == :neighbor
      and distance < from.distance_to(cord.anchor())
      and every j, other in cord.outlets {
        if from.distance_to(other.at) <= distance { cord.holder(j, now) == :neighbor }
      }
  }
}

fn is_mostly_on(run: Run, surface: Surface) -> Bool {
  run.washer.feet.count(foot => run.floor.surface_at(foot.at) == surface) >= 3
}
