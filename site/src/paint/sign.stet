// The words that lie over the room. One list says both what's painted over what, and what a press
// lands on. Everything here is in CSS pixels.
import ../rules/area { Area, are_apart }
import ../rules/vector { Vector }
import ./brush { Brush, Tag }
import ./signpost { Signpost, clearance }

// An outlet's label. The one that's `is_invitation` says "Plug in here".
pub data Label { outlet: Size, tag: Tag, color: Text, is_invitation: Bool }

// The coach's advice is markup, so it lies over all that's painted.
pub type Sign = label(Label) | finish(Signpost) | advice(Area)

pub fn Sign.has(self, point: Vector) -> Bool {
  match self {
    :label(label) => label.tag.has(point)
    :finish(signpost) => signpost.has(point)
    :advice(area) => area.has(point)
  }
}

pub fn Sign.outlet(self) -> Size? {
  if self is :label(label) { label.outlet } else { none }
}

// The signs from back to front. `finish` is the finish's label, even if that's off the scene.
pub fn stack(
  labels: [Label],
  sockets: [Area],
  finish: Tag,
  scene: Vector,
  advice: Area?,
) -> List<Sign> {
  claim every label in labels { result.any(sign => identical(sign, Sign.label(label))) }

  // No arrow and no other kind of label is painted over "Plug in here".
  claim every i in 0..result.size {
    every later in i + 1..result.size {
      if is_invitation(result[i]) { is_invitation(result[later]) or result[later] is :advice(_) }
    }
  }

  var back = List<Sign>(), front = List<Sign>(), taken = List<Area>()
  for label in labels {
    if label.is_invitation {
      front.push(:label(label))
      taken += label.tag.parts() + [sockets[label.outlet]]
    } else {
      back.push(:label(label))
    }
  }

  if advice is some(area) {
    front.push(:advice(area))
    taken.push(area)
  }

  back + [:finish(Signpost(finish, scene, taken))] + front
}

spec fn is_invitation(sign: Sign) -> Bool { sign is :label(label) and label.is_invitation }

// The advice crosses to the scene's other edge whenever "Plug in here" comes under it, and goes
// back to the top once there's no such label.
pub fn puts_advice_low(signs: [Sign], advice: Area?, is_low: Bool) -> Bool {
  area = advice else return false
  for sign in signs {
    if sign is :label(label) and label.is_invitation {
      return if are_apart(label.tag.parts(), [area], clearance) { is_low } else { not is_low }
    }
  }

  false
}

pub fn paint(brush: Brush, signs: [Sign]) {
  for sign in signs {
    match sign {
      :label(label) => brush.tag(label.tag, label.color)
      :finish(signpost) => signpost.paint(brush)
      :advice(_) => {}
    }
  }
}
