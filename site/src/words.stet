// How gaits and figures are put to the player.
import ./rules/advice { Advice }
import ./rules/gait { Gait }
import ./rules/load { Load }
import ./rules/race { Race }
import ./rules/records { Walk }

pub table gait_name(gait: Gait) -> Str {
  :idle   => "Off"
  :creep  => "Creep"
  :pivot  => "Pivot"
  :gallop => "Gallop"
  :whirl  => "Whirl"
}

pub table doing(gait: Gait, is_reversed: Bool) -> Str {
  :idle   | _     => "Standing"
  :creep  | false => "Creeping"
  :creep  | true  => "Backing up"
  :pivot  | false => "Pivoting right"
  :pivot  | true  => "Pivoting left"
  :gallop | _     => "Galloping"
  :whirl  | _     => "Whirling"
}

pub table how_it_drives(load: Load) -> Str {
  :everyday => "The everyday wash dries steadily, and veers only a little."
  :towels   => "Towels are heavy and dry fast, so keep turning the knob up."
  :duvet    => "The duvet dries slowly and veers hard, so keep reversing it."
}

pub table sentence_for(advice: Advice) -> Str {
  :move_plug       => "That's the end of the cord. Move the plug!"
  :find_outlet     => "Out of cord, and no free outlet is nearer. Head for a green one."
  :wait_for_iron   => "An iron has a nearer outlet. It'll be free soon."
  :hurry           => "The coins are running out. They last five minutes!"
  :back_off        => "Ouch! Slow to a pivot to turn away."
  :in_puddle       => "Slippery! There's hardly any grip in a puddle."
  :on_mat          => "The mat drags at your feet. Gallop to get across."
  :follow_band     => "The load is lighter now. Turn the knob up to keep galloping."
  :barely_budging  => "Barely budging. Turn the knob up a little."
  :nearly_too_fast => "Nearly too fast to walk. Ease the knob down to gallop."
  :about(:idle)    => "Too slow to budge. Turn the knob up."
  :about(:creep)   => "Spin right to creep forward, or left to back up."
  :about(:pivot)   => "A pivot turns the way the drum spins. Go faster to gallop."
  :about(:gallop)  => "A gallop veers the way the drum spins. Reverse it to steer."
  :about(:whirl)   => "Too fast to walk! It just hums and sheds water."
}

// A time such as "8.25", or "1:08.25" once it's past a minute.
pub fn clock(ms: Int) -> Text {
  (minutes, seconds, hundredths) = (ms / 60_000, ms / 1000 % 60, ms / 10 % 100)
  whole = if minutes == 0 { "{seconds}" } else { "{minutes}:{seconds.zero_pad(2)}" }
  "{whole}.{hundredths.zero_pad(2)}"
}

pub fn verdict(time_ms: Int, earlier_ms: Int?) -> Text {
  earlier = earlier_ms else return "Across the floor!"
  if time_ms == earlier { return "A dead heat with your best" }
  gap = (F64((time_ms - earlier).abs()) / 1000.0).to_fixed(2)
  if time_ms < earlier { "A new best, by {gap} s!" } else { "{gap} s behind your best" }
}

pub fn next_goal(race: Race, time_ms: Int, earlier_ms: Int?) -> Text {
  match race.stars(time_ms) {
    1 => "Finish in {clock(race.two_star_ms())} for two stars."
    2 => "Finish in {clock(race.par_ms())} for three stars."
    3 if earlier_ms is some(earlier) and earlier < time_ms => "Three stars. Now catch your ghost."
    else => "That's as fine a walk as any appliance has taken."
  }
}

pub fn tally(walk: Walk) -> Text {
  prints = walk.trail.prints.size.with_noun("footprint")
  changes = walk.plug_changes.with_noun("plug change")
  "{prints} · {changes} · {walk.liters_spun_out.to_fixed(1)} L spun out"
}

expect verdict(9000, 9000) == "A dead heat with your best"
expect [0, 8050, 59_990, 68_250].map(clock) == ["0.00", "8.05", "59.99", "1:08.25"]

test "the next goal is the next star, and then the ghost" {
  race = Race { level: :quick_wash, load: :everyday }
  expect next_goal(race, 20_000, none) == "Finish in 15.00 for two stars."
  expect next_goal(race, 15_000, none) == "Finish in 10.00 for three stars."
  expect next_goal(race, 12_000, 8460) == "Finish in 10.00 for three stars."
  expect next_goal(race, 9370, 8460) == "Three stars. Now catch your ghost."
  expect next_goal(race, 8460, 8460) == "That's as fine a walk as any appliance has taken."
}
