// How gaits and figures are put to the player.
import ./rules/gait { Gait }

pub table gait_name(gait: Gait) -> Str {
  :idle   => "Off"
  :creep  => "Creep"
  :pivot  => "Pivot"
  :gallop => "Gallop"
  :whirl  => "Whirl"
}

pub table doing(gait: Gait, is_reversed: Bool) -> Str {
  :idle   | _     => "Standing"
  :creep  | false => "Creeping"
  :creep  | true  => "Backing up"
  :pivot  | false => "Pivoting right"
  :pivot  | true  => "Pivoting left"
  :gallop | _     => "Galloping"
  :whirl  | _     => "Whirling"
}

// A time such as "8.25", or "1:08.25" once it's past a minute.
pub fn clock(ms: Int) -> Text {
  (minutes, seconds, hundredths) = (ms / 60_000, ms / 1000 % 60, ms / 10 % 100)
  whole = if minutes == 0 { "{seconds}" } else { "{minutes}:{seconds.zero_pad(2)}" }
  "{whole}.{hundredths.zero_pad(2)}"
}

expect [0, 8050, 59_990, 68_250].map(clock) == ["0.00", "8.05", "59.99", "1:08.25"]
