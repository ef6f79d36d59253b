// The first rule: a foot slides only when the push on it beats the grip of the floor beneath it.
import ./floor { Floor }
import ./vector { Vector }

// How far a foot slides in one tick, in meters, for each newton that the floor can't hold.
pub const give = 1.25e-6

// Other files can read a foot, but `bear` is the only way to move one.
pub type Foot { pub readonly at: Vector, pub readonly is_sliding: Bool = false }

pub fn Foot.new(at: Vector) -> Foot { Foot { at } }

// What a leg does to its foot, in newtons: `push` is along the floor, and `weight` is down onto it.
pub data Strain { push: Vector, weight: F64 }

// The rule, for a foot that was `before` and is now `after`.
pub spec fn obeys_grip(before: Foot, after: Foot, strain: Strain, floor: Floor) -> Bool {
  is_beaten = strain.push.length() > floor.surface_at(before.at).grip(strain.weight)
  after.is_sliding == is_beaten and (is_beaten or identical(after.at, before.at))
}

// Holds or slides for one tick, and returns the part of the push that the floor took.
pub fn Foot.bear(edit self, strain: Strain, floor: Floor) -> Vector {
  claim obeys_grip(old self, self, strain, floor)

  surface = floor.surface_at(@at)
  grip = surface.grip(strain.weight)
  push = strain.push.length()
  @is_sliding = push > grip
  if not @is_sliding { return strain.push }

  held = strain.push.direction() * (grip + (push - grip) * surface.drag)
  @at += (strain.push - held) * give
  held
}
