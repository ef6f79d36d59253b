import ./vector { Vector }

pub type Appliance = radio | iron

// An iron heats for a while, and then gives its outlet up for a while.
const heating_ms = 5000
const resting_ms = 4000

// An outlet is on a post, as high as the machine's lid, where the cord leaves it. It may have a
// neighbor, which is another appliance that wants it.
pub data Outlet { at: Vector, neighbor: Appliance? = none }

pub fn Outlet.is_wanted(self, time_ms: Int) -> Bool {
  claim if time_ms >= 0 {
    result == (@neighbor == :radio or (@neighbor == :iron and time_ms % 9000 < 5000))
  }

  match @neighbor {
    none => false
    some(:radio) => true
    some(:iron) => time_ms.floor_mod(heating_ms + resting_ms) < heating_ms
  }
}

// How long it is until the irons next start or stop heating.
pub fn ms_until_irons_switch(time_ms: Int) -> Int {
  into_round = time_ms.floor_mod(heating_ms + resting_ms)
  (if into_round < heating_ms { heating_ms } else { heating_ms + resting_ms }) - into_round
}

test "an iron wants its outlet for five seconds in every nine" {
  outlet = Outlet { at: Vector {}, neighbor: :iron }
  times = [0, 4999, 5000, 8999, 9000]
  expect times.map(time => outlet.is_wanted(time)) == [true, true, false, false, true]
  expect times.map(ms_until_irons_switch) == [5000, 1, 4000, 1, 5000]
}
