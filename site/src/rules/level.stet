import ./course { Course }
import ./layouts

// The times are those for three stars, with each load.
pub table Level | title: Str      | everyday_ms: Int | towels_ms: Int | duvet_ms: Int | blurb: Str {
  quick_wash    | "Quick Wash"    | 10_000           | 11_000         | 11_000        | "Shake the washer to the finish, by drum speed alone."
  delicates     | "Delicates"     | 19_000           | 22_000         | 22_000        | "Weave through the aisles. Mats drag at your feet."
  burst_pipe    | "Burst Pipe"    | 16_000           | 18_000         | 18_000        | "Puddles give you little to push on."
  ironing_day   | "Ironing Day"   | 29_000           | 32_000         | 30_000        | "The irons give up their outlets only now and then."
  saturday_rush | "Saturday Rush" | 34_000           | 42_000         | 44_000        | "The long way round, with everything in the way."
}

pub fn Level.course(self) -> Course {
  match self {
    :quick_wash => layouts.quick_wash()
    :delicates => layouts.delicates()
    :burst_pipe => layouts.burst_pipe()
    :ironing_day => layouts.ironing_day()
    :saturday_rush => layouts.saturday_rush()
  }
}

pub fn Level.next(self) -> Level? { Level.all.get(Int(self) + 1) }
