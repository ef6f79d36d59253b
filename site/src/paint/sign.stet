// All that lies over the room. One list of signs says both what's painted over what, and what a
// press lands on. Everything here is in CSS pixels.
import ../rules/area { Area, are_apart }
import ../rules/vector { Vector }
import ./arrow { Arrow }
import ./brush { Brush }
import ./label { Label, outline }

// The coach's advice is markup, so it lies over all that's painted.
pub type Sign = label(Label) | arrow(Arrow) | advice(Area)

pub fn Sign.has(self, point: Vector) -> Bool {
  match self {
    :label(label) => label.has(point)
    :arrow(arrow) => arrow.has(point)
    :advice(area) => area.has(point)
  }
}

pub fn Sign.outlet(self) -> Size? {
  :label(label) = self else return none
  match label.purpose {
    :invitation(outlet) | :neighbor(outlet) => outlet
    :finish => none
  }
}

// The signs from back to front. `labels` are the outlets', and there's a socket for each outlet.
// `finish` is the finish's label, even if that's off the scene.
pub fn stack(
  labels: [Label],
  sockets: [Area],
  finish: Label,
  scene: Vector,
  advice: Area?,
) -> List<Sign> {
  claim every label in labels { result.any(sign => identical(sign, Sign.label(label))) }

  // No arrow and no other kind of label is painted over "Plug in here".
  claim every i in 0..result.size {
    every later in i + 1..result.size {
      if is_invitation(result[i]) { is_invitation(result[later]) or result[later] is :advice(_) }
    }
  }

  var back = List<Sign>(), front = List<Sign>(), taken = List<Area>()
  for label in labels {
    if label.purpose is :invitation(outlet) {
      front.push(:label(label))
      taken += label.parts() + [sockets[outlet]]
    } else {
      back.push(:label(label))
    }
  }

  if advice is some(area) {
    front.push(:advice(area))
    taken.push(area)
  }

  back + [finish_sign(finish, scene, taken)] + front
}

spec fn is_invitation(sign: Sign) -> Bool {
  sign is :label(label) and label.purpose is :invitation(_)
}

// The finish's label, or an arrow at the edge while that's off the scene. If its place is `taken`,
// it's the nearest arrow that's clear. It stays put in a scene that has no room for one.
fn finish_sign(label: Label, scene: Vector, taken: [Area]) -> Sign {
  edge = Arrow.at_edge(label.tip, scene)
  usual: Sign = if edge is some(arrow) { :arrow(arrow) } else { :label(label) }
  if are_apart(edge?.parts() else label.parts(), taken, outline) { return usual }

  :arrow(Arrow.near(edge?.tip else label.tip, label.tip, scene, taken) else return usual)
}

// The advice crosses to the scene's other edge whenever "Plug in here" comes under it, and goes
// back to the top once there's no such label.
pub fn puts_advice_low(signs: [Sign], advice: Area?, is_low: Bool) -> Bool {
  area = advice else return false
  for sign in signs {
    if sign is :label(label) and label.purpose is :invitation(_) {
      return if are_apart(label.parts(), [area], outline) { is_low } else { not is_low }
    }
  }

  false
}

pub fn paint(brush: Brush, signs: [Sign]) {
  for sign in signs {
    match sign {
      :label(label) => label.paint(brush)
      :arrow(arrow) => arrow.paint(brush)
      :advice(_) => {}
    }
  }
}
