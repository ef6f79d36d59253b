import ./course { Course }
import ./layouts

// A finish within `par_ms` earns all three stars.
pub table Level | title: Str      | par_ms: Int | blurb: Str {
  quick_wash    | "Quick Wash"    | 10_000      | "Shake the washer to the finish, by drum speed alone."
  delicates     | "Delicates"     | 19_000      | "Weave through the aisles. Mats drag at your feet."
  burst_pipe    | "Burst Pipe"    | 16_000      | "Puddles give you little to push on."
  ironing_day   | "Ironing Day"   | 29_000      | "The irons give up their outlets only now and then."
  saturday_rush | "Saturday Rush" | 34_000      | "The long way round, with everything in the way."
}

pub fn Level.course(self) -> Course {
  match self {
    :quick_wash => layouts.quick_wash()
    :delicates => layouts.delicates()
    :burst_pipe => layouts.burst_pipe()
    :ironing_day => layouts.ironing_day()
    :saturday_rush => layouts.saturday_rush()
  }
}

pub fn Level.next(self) -> Level? { Level.all.get(Int(self) + 1) }

pub fn Level.two_star_ms(self) -> Int { @par_ms * 3 / 2 }

pub fn Level.stars(self, time_ms: Int) -> Int {
  if time_ms <= @par_ms { 3 } else if time_ms <= @two_star_ms() { 2 } else { 1 }
}
