// A launderette and a load to cross it with. Each pair has its own stars and its own record.
import ./level { Level }
import ./load { Load }

pub data Race { level: Level, load: Load }

// After the last launderette comes the first, with the next load.
pub fn Race.next(self) -> Race? {
  if @level.next() is some(level) { return Race { level, load: @load } }
  Race { level: :quick_wash, load: try @load.next() }
}

// A finish within this time earns all three stars.
pub fn Race.par_ms(self) -> Int {
  match @load {
    :everyday => @level.everyday_ms
    :towels => @level.towels_ms
    :duvet => @level.duvet_ms
  }
}

pub fn Race.two_star_ms(self) -> Int { @par_ms() * 3 / 2 }

pub fn Race.stars(self, time_ms: Int) -> Int {
  if time_ms <= @par_ms() { 3 } else if time_ms <= @two_star_ms() { 2 } else { 1 }
}

// The name that its record is saved under.
pub fn Race.key(self) -> Text {
  // The records from before there were loads are Everyday's.
  claim if @load == :everyday { result == @level.name }

  if @load == :everyday { @level.name } else { "{@level.name}/{@load.name}" }
}

// No two races share a record.
claim every a: Race {
  every b: Race { a == b or a.key() != b.key() }
}
