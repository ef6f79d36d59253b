// The machine: a stiff cabinet that's joined to each of its four feet by a short rubber leg.
import ./drum { Drum }
import ./floor { Floor }
import ./foot { Foot, Strain, obeys_grip }
import ./load { Load }
import ./shudder { Shudder }
import ./vector { Vector }

pub const tick_ms = 4
pub const tick_seconds = F64(tick_ms) / 1000.0

// The cabinet bumps into things as a circle, so there's no corner that it can't pivot out of.
pub const radius = 0.4

const gravity = 9.8
const empty_kilograms = 38.0

// The square of how far the machine's mass is from its center, on average.
const spread = 0.06

// A leg's stiffness, in newtons a meter, and its damping. Together they match a foot's `give`.
const stiffness = 200_000.0
const damping = (1.0 / foot.give - stiffness) * tick_seconds

// Where the legs are, with x toward the door and y toward the machine's own right.
const stance = 0.25

pub const legs = [
  Vector(stance, -stance),
  Vector(stance, stance),
  Vector(-stance, stance),
  Vector(-stance, -stance),
]

pub data Pose { at: Vector, heading: F64 }

// Where on the floor a point of the machine is.
pub fn Pose.place(self, point: Vector) -> Vector { @at + point.rotated(@heading) }

pub data Washer {
  pose: Pose,
  feet: [Foot; 4],
  drum: Drum,
  velocity: Vector = Vector {},
  turning: F64 = 0.0,  // In radians a second.

  // What the lump had lent the cabinet at the last tick.
  lent_velocity: Vector = Vector {},
  lent_turning: F64 = 0.0,
}

pub fn Washer.new(pose: Pose, load: Load) -> Washer {
  [a, b, c, d] = legs
  feet = [Foot(pose.place(a)), Foot(pose.place(b)), Foot(pose.place(c)), Foot(pose.place(d))]
  Washer { pose, feet, drum: Drum(load) }
}

fn Washer.kilograms(self) -> F64 { empty_kilograms + @drum.load.dry_kilograms + @drum.liters }

// The machine loses a kilogram for each liter that spins out.
pub proof fn lightens(wet: Washer, drier: Washer) {
  require drier.drum.load == wet.drum.load
  require 0.0 <= drier.drum.liters <= wet.drum.liters <= wet.drum.load.liters

  spec liters_lost = wet.drum.liters - drier.drum.liters
  claim (wet.kilograms() - drier.kilograms() - liters_lost).abs() <= 1e-9
}

// What each leg is doing to its foot at this moment.
pub fn Washer.strains(self) -> [Strain; 4] {
  shake = Shudder.of(@drum)
  [@strain(0, shake), @strain(1, shake), @strain(2, shake), @strain(3, shake)]
}

fn Washer.strain(self, index: Int, shake: Shudder) -> Strain {
  leg = legs[index]
  hip = @pose.place(leg)
  hip_velocity = @velocity + (hip - @pose.at).turned_right() * @turning
  share = 1.0 - shake.lift + (shake.lean * leg.y - shake.rear * leg.x) / stance
  Strain {
    push: (hip - @feet[index].at) * stiffness + hip_velocity * damping,
    weight: max(share, 0.0) * @kilograms() * gravity / 4.0,
  }
}

// Lets each foot hold or slide for one tick, and changes the cabinet's speed to suit. It's left to
// the caller to move the cabinet, since something may be in its way.
pub fn Washer.shuffle(edit self, floor: Floor) {
  claim every i in 0..4 {
    obeys_grip(old @feet[i], @feet[i], (old self).strains()[i], floor)
  }

  claim identical(@pose, old @pose)

  strains = @strains()
  var force = Vector {}, torque = 0.0
  for i in 0..4 {
    held = @feet[i].bear(strains[i], floor)
    force -= held
    torque -= legs[i].rotated(@pose.heading).cross(held)
  }

  shake = Shudder.of(@drum)
  throw = Vector.at_angle(@pose.heading) * shake.throw
  @velocity += force / @kilograms() * tick_seconds + (throw - @lent_velocity)
  @turning += torque / (@kilograms() * spread) * tick_seconds + (shake.twist - @lent_turning)
  @lent_velocity = throw
  @lent_turning = shake.twist
}
