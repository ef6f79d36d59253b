// How the lump of laundry shakes the cabinet. The lump only lends the cabinet speed, and takes it
// all back within a turn. The machine gets somewhere because it's thrown one way while it's light
// on its feet, and the other way while it's pressed down on them.
import ./drum { Drum }

pub data Shudder {
  // These are shares of the machine's weight.
  lift: F64,  // It's taken off all four feet.
  rear: F64,  // It moves from the front feet to the back.
  lean: F64,  // It moves from the left feet to the right.

  // These are the speeds that the lump has lent the cabinet.
  throw: F64,  // Forward, in meters a second.
  twist: F64,  // To the right, in radians a second.
}

pub fn Shudder.of(drum: Drum) -> Shudder {
  creep = drum.strength_of(:creep)
  pivot = drum.strength_of(:pivot)
  gallop = drum.strength_of(:gallop)
  whirl = drum.strength_of(:whirl)

  spin = drum.rpm.sign()
  height = -drum.angle.cos()
  side = drum.angle.sin()

  // The swing peaks a little after the lump has passed the top. A drier machine swings further.
  swing = (0.4 * height - 0.9 * side * spin) * drum.tuning()

  Shudder {
    lift: height * min(0.9 * creep + 0.9 * pivot + 1.25 * gallop + 0.1 * whirl, 1.25),
    rear: side * spin * 0.25 * gallop,
    lean: side * (0.3 * pivot + 0.1 * whirl),
    throw: swing * (0.95 * creep * spin + 1.5 * gallop) * drum.load.shake,
    twist: swing * spin * (3.1 * pivot + 0.2 * gallop * drum.load.veer) * drum.load.shake,
  }
}
