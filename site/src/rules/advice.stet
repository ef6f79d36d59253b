// What the player most needs to hear at each moment of a run.
import ./drum { Dial }
import ./floor { Surface }
import ./gait { Gait }
import ./run { Run, time_limit_ms }

pub type Advice =
  | move_plug
  | find_outlet
  | hurry
  | back_off
  | in_puddle
  | on_mat
  | follow_band
  | barely_budging
  | nearly_too_fast
  | about(Gait)

// Advice about a knock outlasts it, so that it doesn't flicker with each turn of the drum.
const linger_ms = 1200

pub fn Advice.on(run: Run, dial: Dial) -> Advice {
  if run.is_recent(run.tugged_ms, linger_ms) and run.slack() < 0.4 {
    return if run.next_outlet() is none { :find_outlet } else { :move_plug }
  }

  if run.elapsed_ms >= time_limit_ms - 20_000 { return :hurry }

  // It goes by the dial, since the drum passes through every slower gait as it reverses.
  speed = dial.speed / run.washer.drum.tuning()
  gait = Gait.at_speed(speed)
  if gait == :gallop and run.is_recent(run.bumped_ms, linger_ms) { return :back_off }
  if is_mostly_on(run, :puddle) { return :in_puddle }
  if is_mostly_on(run, :mat) { return :on_mat }
  if gait == :gallop and speed < gait.from + 15.0 and run.liters_spun_out() > 1.0 {
    return :follow_band
  }

  // A creep is too weak to walk at the bottom of its band, and a gallop lasts into the whirl's.
  if gait == :creep and speed < gait.from + 15.0 { return :barely_budging }
  if gait == :whirl and speed < gait.from + 20.0 { return :nearly_too_fast }

  :about(gait)
}

fn is_mostly_on(run: Run, surface: Surface) -> Bool {
  run.washer.feet.count(foot => run.floor.surface_at(foot.at) == surface) >= 3
}
