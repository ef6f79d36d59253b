// Where on the scene each outlet can be pressed. Everything here is in CSS pixels.
import ../rules/area { Area }
import ../rules/vector { Vector }
import ./sign { Sign }

// Sockets are small on a phone, so a press this near to the middle of one counts too.
const finger_reach = 22.0

// There's a socket for each outlet, and the signs are from back to front.
pub data Targets { sockets: List<Area> = [], signs: List<Sign> = [] }

// The outlet that a press is on.
pub fn Targets.outlet_at(self, press: Vector) -> Size? {
  claim (result is none) == every index in 0..@sockets.size { not @fits(index, press) }

  // Of those that it fits, none has its socket's middle closer.
  claim if result is some(chosen) {
    chosen < @sockets.size and @fits(chosen, press) and every other in 0..@sockets.size {
      not (@fits(other, press) and @distance(other, press) < @distance(chosen, press))
    }
  }

  labeled = @signs.last_where(sign => sign.has(press))?.outlet()
  var closest: Size? = none
  for index in 0..@sockets.size {
    if labeled != index and not @is_on_socket(index, press) { continue }
    if closest is some(rival) and not (@distance(index, press) < @distance(rival, press)) {
      continue
    }

    closest = index
  }

  closest
}

// A press is on a label only where no other sign lies over it.
spec fn Targets.fits(self, index: Size, press: Vector) -> Bool {
  @is_on_socket(index, press) or any i, sign in @signs {
    sign.outlet() == index
      and sign.has(press)
      and every later in i + 1..@signs.size { not @signs[later].has(press) }
  }
}

fn Targets.is_on_socket(self, index: Size, press: Vector) -> Bool {
  @distance(index, press) <= finger_reach or @sockets[index].has(press)
}

fn Targets.distance(self, index: Size, press: Vector) -> F64 {
  @sockets[index].center.distance_to(press)
}
