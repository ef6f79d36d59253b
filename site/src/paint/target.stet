// Where on the scene each outlet can be pressed. Everything here is in CSS pixels.
import ../rules/area { Area }
import ../rules/vector { Vector }
import ./brush { Tag }

// Sockets are small on a phone, so a press this near to the middle of one counts too.
const finger_reach = 22.0

pub data Target { socket: Area, label: Tag? = none }

fn Target.has(self, press: Vector) -> Bool {
  @distance_to(press) <= finger_reach
    or @socket.has(press)
    or (@label is some(label) and label.has(press))
}

fn Target.distance_to(self, press: Vector) -> F64 { @socket.center.distance_to(press) }

// The outlet that a press is on, given a target for each.
pub fn outlet_at(targets: [Target], press: Vector) -> Size? {
  claim (result is none) == every target in targets { not target.has(press) }

  // Of those that it fits, none has its socket's middle closer.
  claim if result is some(chosen) {
    chosen < targets.size and targets[chosen].has(press) and every other in targets {
      not (other.has(press) and other.distance_to(press) < targets[chosen].distance_to(press))
    }
  }

  var closest: Size? = none
  for index, target in targets {
    if not target.has(press) { continue }
    if closest is some(rival)
        and not (target.distance_to(press) < targets[rival].distance_to(press)) {
      continue
    }

    closest = index
  }

  closest
}
