// How gaits and figures are put to the player.
import ./rules/advice { Advice }
import ./rules/gait { Gait }

pub table gait_name(gait: Gait) -> Str {
  :idle   => "Off"
  :creep  => "Creep"
  :pivot  => "Pivot"
  :gallop => "Gallop"
  :whirl  => "Whirl"
}

pub table doing(gait: Gait, is_reversed: Bool) -> Str {
  :idle   | _     => "Standing"
  :creep  | false => "Creeping"
  :creep  | true  => "Backing up"
  :pivot  | false => "Pivoting right"
  :pivot  | true  => "Pivoting left"
  :gallop | _     => "Galloping"
  :whirl  | _     => "Whirling"
}

pub table sentence_for(advice: Advice) -> Str {
  :move_plug      => "That's the end of the cord. Move the plug!"
  :find_outlet    => "Out of cord, and no free outlet is nearer. Head for a green one."
  :hurry          => "The coins are running out. They last five minutes!"
  :back_off       => "Ouch! Slow to a pivot to turn away."
  :in_puddle      => "Slippery! There's hardly any grip in a puddle."
  :on_mat         => "The mat drags at your feet. Gallop to get across."
  :follow_band    => "The load is lighter now. Turn the knob up to keep galloping."
  :about(:idle)   => "Too slow to budge. Turn the knob up."
  :about(:creep)  => "Spin right to creep forward, or left to back up."
  :about(:pivot)  => "A pivot turns the way the drum spins. Go faster to gallop."
  :about(:gallop) => "A gallop veers the way the drum spins. Reverse it to steer."
  :about(:whirl)  => "Too fast to walk! It just hums and sheds water."
}

// A time such as "8.25", or "1:08.25" once it's past a minute.
pub fn clock(ms: Int) -> Text {
  (minutes, seconds, hundredths) = (ms / 60_000, ms / 1000 % 60, ms / 10 % 100)
  whole = if minutes == 0 { "{seconds}" } else { "{minutes}:{seconds.zero_pad(2)}" }
  "{whole}.{hundredths.zero_pad(2)}"
}

expect [0, 8050, 59_990, 68_250].map(clock) == ["0.00", "8.05", "59.99", "1:08.25"]
