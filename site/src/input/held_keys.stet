// The keys that turn the knob for as long as they're held.
import ../rules/drum { Dial }
import ../rules/washer { tick_seconds }

// How fast a held key turns the knob.
const rpm_a_second = 240.0

// How far the quickest tap turns it.
const tap_rpm = 10.0

pub table KnobKey | sign: F64 {
  faster          | 1.0
  slower          | -1.0
}

// `owed_rpm` is how far it still is from a whole tap.
data HeldKey { key: KnobKey, owed_rpm: F64 = tap_rpm }

// The latest one turns the knob.
var held: List<HeldKey> = []

// None turns it in a new race, until one of the two keys goes down or comes up.
var is_suspended = false

pub fn hold(key: KnobKey) {
  @held.push(HeldKey { key })
  @is_suspended = false
}

// Returns the turn that the key still owes, in rpm, since a tap can fall between two frames.
pub fn let_go(key: KnobKey) -> F64 {
  owed_rpm = @held.last_where(it => it.key == key)?.owed_rpm else 0.0
  @held.retain(other => other.key != key)
  @is_suspended = false
  key.sign * owed_rpm
}

pub fn forget() { @held.clear() }

// A key may still be down from the last race, and it owes the new one nothing.
pub fn suspend() {
  @is_suspended = true
  for edit it in @held { it.owed_rpm = 0.0 }
}

pub fn turn_for_a_tick(edit dial: Dial) {
  if @is_suspended { return }
  edit latest = @held.last() else return
  before = dial.speed
  dial.turn_to(before + latest.key.sign * rpm_a_second * tick_seconds)
  latest.owed_rpm = max(latest.owed_rpm - (dial.speed - before).abs(), 0.0)
}
