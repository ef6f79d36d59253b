// The drum, which is all that the player drives, and the wet load in it.
import math { tau }
import ./gait { Gait }
import ./load { Load }

pub const top_speed = 380.0

const rpm_gained_a_second = 800.0
const rpm_coasted_a_second = 60.0

// The share of its water that the everyday load loses in a second at top speed.
const wringing = 0.14

// Losing a share would never empty it, so these liters, too few for the gauge, all go at once.
const last_drops = 0.05

pub table Spin     | sign: F64 {
  counterclockwise | -1.0
  clockwise        | 1.0
}

// What the player is asking of the drum. `speed` is in turns a minute.
pub data Dial { speed: F64 = 0.0, spin: Spin = :clockwise } where 0.0 <= speed <= top_speed

pub fn Dial.turn_to(edit self, speed: F64) { @speed = speed.clamp(0.0, top_speed) }

// `rpm` is negative while it turns counterclockwise. `angle` is how far clockwise the lump of
// laundry is from the bottom.
pub data Drum { load: Load, liters: F64, rpm: F64 = 0.0, angle: F64 = 0.0 }

pub fn Drum.new(load: Load) -> Drum { Drum { load, liters: load.liters } }

// A lighter load shakes at a higher pitch, as any weight on a spring does. This is how many times
// faster the drum has to turn for each gait than it did when the load was soaking.
pub fn Drum.tuning(self) -> F64 {
  ((@load.dry_kilograms + @load.liters) / (@load.dry_kilograms + @liters)).sqrt()
}

pub fn Drum.gait(self) -> Gait { Gait.at_speed(@rpm.abs() / @tuning()) }

pub fn Drum.strength_of(self, gait: Gait) -> F64 { gait.strength(@rpm.abs() / @tuning()) }

pub fn Drum.best_speed_for(self, gait: Gait) -> F64 { gait.middle() * @tuning() }

pub fn Drum.liters_spun_out(self) -> F64 { @load.liters - @liters }

pub fn Drum.liters_a_second(self) -> F64 {
  @liters * wringing * @load.shedding * (@rpm / top_speed).powi(2)
}

// The limit on speed leaves room for rounding.
pub spec fn is_in_range(drum: Drum) -> Bool {
  -400.0 <= drum.rpm <= 400.0 and 0.0 <= drum.liters <= drum.load.liters
}

// The motor chases the dial. Without power, the drum coasts.
pub fn Drum.turn(edit self, dial: Dial, has_power: Bool, seconds: F64) {
  proved require is_in_range(self) and 0.0 <= seconds <= 0.01

  // Water only ever leaves the load, and only a little at a time.
  claim is_in_range(self) and old @liters - 0.1 <= @liters <= old @liters

  (wanted, rate) = if has_power {
    (dial.speed * dial.spin.sign, rpm_gained_a_second)
  } else {
    (0.0, rpm_coasted_a_second)
  }

  @rpm += (wanted - @rpm).clamp(-rate * seconds, rate * seconds)
  prove -400.0 <= @rpm <= 400.0
  prove 0.0 <= (@rpm / top_speed).powi(2) <= 2.0
  @angle = (@angle + @rpm / 60.0 * tau * seconds).floor_mod(tau)
  @liters -= @liters_a_second() * seconds
  if @liters < last_drops { @liters = 0.0 }
}
