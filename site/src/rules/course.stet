import ./area { Area }
import ./cord
import ./floor { Floor }
import ./outlet { Outlet }
import ./room { Room }
import ./washer { Pose }

// A launderette, laid out for a race. The machine starts plugged into the first outlet.
pub data Course { room: Room, floor: Floor, outlets: List<Outlet>, start: Pose, finish: Area }
  where not outlets.is_empty()
    and start.at.distance_to(outlets[0].at) <= cord.length
    and room.has_space_at(start.at)
