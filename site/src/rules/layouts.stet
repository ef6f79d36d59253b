// The floor plan of each launderette. Every outlet's post stands on a counter or at the edge of the
// room, where the machine can't walk through it.
import ./area { Area }
import ./course { Course }
import ./floor { Floor, Patch }
import ./outlet { Appliance, Outlet }
import ./room { Furniture, Piece, Room }
import ./vector { Vector }
import ./washer { Pose }

pub fn quick_wash() -> Course {
  pieces = along(:counter, 1.5, 0.35, 1)
    + along(:chair, 4.0, 0.3, 4)
    + along(:counter, 6.3, 0.35, 1)
    + [piece(:plant, 0.3, 0.3), piece(:basket, 2.2, 0.35), piece(:basket, 0.35, 3.6)]
  Course {
    room: Room { size: Vector(8.5, 4.0), pieces },
    floor: Floor { patches: [mat(3.9, 1.25, 2.4, 0.9), puddle(5.6, 3.4, 0.45)] },
    outlets: [post(1.5, 0.35), post(3.9, 4.0), post(6.3, 0.35), post(7.0, 4.0)],
    start: facing(1.0, 2.2, -15.0),
    finish: Area.box(Vector(7.75, 2.0), 1.5, 4.0),
  }
}

pub fn delicates() -> Course {
  pieces = across(:top_loader, 3.2, 0.35, 3)
    + across(:counter, 3.2, 2.45, 1)
    + across(:counter, 6.6, 2.55, 4)
    + across(:chair, 0.3, 3.3, 3)
    + [piece(:plant, 9.7, 0.3), piece(:basket, 4.0, 0.35), piece(:basket, 5.8, 4.65)]
  Course {
    room: Room { size: Vector(10.0, 5.0), pieces },
    floor: Floor {
      patches: [mat(3.2, 4.45, 2.6, 0.9), mat(4.9, 2.5, 1.1, 2.4), mat(8.9, 1.3, 1.6, 1.4)],
    },
    outlets: [post(0.0, 2.0), post(3.2, 2.45), post(6.6, 2.55), post(10.0, 2.6)],
    start: facing(1.0, 1.0, 40.0),
    finish: Area.box(Vector(8.75, 4.25), 2.5, 1.5),
  }
}

pub fn burst_pipe() -> Course {
  pieces = along(:top_loader, 3.0, 0.35, 2)
    + along(:counter, 4.4, 0.35, 1)
    + along(:top_loader, 5.1, 0.35, 3)
    + [piece(:counter, 8.0, 2.4), piece(:plant, 0.3, 0.3)]
    + [piece(:cone, 2.6, 1.3), piece(:cone, 5.3, 4.5), piece(:basket, 10.6, 4.6)]
  patches: List<Patch> = [
    puddle(3.7, 1.5, 0.8),
    puddle(4.5, 1.3, 0.6),
    puddle(3.6, 2.3, 0.55),
    puddle(6.4, 4.1, 0.85),
    puddle(7.4, 4.0, 0.75),
    puddle(6.8, 3.2, 0.5),
    puddle(9.0, 2.7, 0.5),
    mat(7.9, 1.1, 1.4, 1.2),
  ]
  Course {
    room: Room { size: Vector(11.0, 5.0), pieces },
    floor: Floor { patches },
    outlets: [
      post(0.0, 2.9),
      post(3.2, 5.0),
      post(4.4, 0.35),
      post(6.0, 5.0, neighbor: :radio),
      post(8.0, 2.4),
    ],
    start: facing(1.0, 2.2, 0.0),
    finish: Area.box(Vector(10.25, 1.75), 1.5, 3.5),
  }
}

pub fn ironing_day() -> Course {
  pieces = along(:top_loader, 0.35, 3.0, 2)
    + along(:counter, 1.75, 3.0, 8)
    + along(:chair, 3.4, 0.3, 3)
    + [piece(:plant, 9.2, 0.3), piece(:basket, 9.1, 5.6), piece(:basket, 4.6, 3.7)]
  Course {
    room: Room { size: Vector(9.5, 6.0), pieces },
    floor: Floor {
      patches: [mat(5.4, 2.15, 2.4, 0.8), puddle(8.8, 3.0, 0.6), mat(3.0, 5.3, 1.8, 1.0)],
    },
    outlets: [
      post(1.9, 0.0),
      post(4.55, 3.0, neighbor: :iron),
      post(6.65, 3.0, neighbor: :iron),
      post(6.0, 0.0),
      post(9.5, 3.8, neighbor: :radio),
      post(5.8, 6.0),
      post(1.75, 3.0),
    ],
    start: facing(1.0, 1.2, -15.0),
    finish: Area.box(Vector(0.75, 4.75), 1.5, 2.5),
  }
}

pub fn saturday_rush() -> Course {
  back_row = along(:top_loader, 0.35, 2.6, 3)
    + along(:counter, 2.45, 2.6, 1)
    + along(:top_loader, 3.15, 2.6, 5)
    + along(:counter, 6.65, 2.6, 1)
  front_row =
    along(:counter, 3.35, 5.5, 4) + along(:chair, 6.1, 5.5, 4) + along(:top_loader, 8.6, 5.5, 2)
  clutter = [piece(:plant, 9.7, 0.3), piece(:cone, 4.6, 0.3), piece(:basket, 0.4, 7.6)]
  patches: List<Patch> = [
    puddle(3.9, 0.55, 0.5),
    mat(8.8, 2.6, 1.2, 2.2),
    puddle(5.2, 3.45, 0.5),
    puddle(1.0, 5.2, 0.7),
    puddle(1.4, 6.0, 0.5),
    mat(5.4, 6.4, 2.2, 0.9),
  ]
  Course {
    room: Room { size: Vector(10.0, 8.0), pieces: back_row + front_row + clutter },
    floor: Floor { patches },
    outlets: [
      post(2.45, 2.6),
      post(6.65, 2.6, neighbor: :iron),
      post(6.6, 0.0),
      post(10.0, 3.6),
      post(5.45, 5.5),
      post(3.35, 5.5, neighbor: :radio),
      post(0.0, 6.0),
      post(3.0, 8.0, neighbor: :iron),
      post(7.6, 8.0),
    ],
    start: facing(1.0, 1.3, -15.0),
    finish: Area.box(Vector(9.25, 7.0), 1.5, 2.0),
  }
}

fn piece(kind: Furniture, x: F64, y: F64) -> Piece { Piece { kind, at: Vector(x, y) } }

// A row that runs the same way as the back wall.
fn along(kind: Furniture, x: F64, y: F64, count: Size) -> List<Piece> {
  List.filled_by(count, i => piece(kind, x + F64(i) * kind.width, y))
}

// A row that runs away from the back wall.
fn across(kind: Furniture, x: F64, y: F64, count: Size) -> List<Piece> {
  List.filled_by(count, i => piece(kind, x, y + F64(i) * kind.width))
}

fn mat(x: F64, y: F64, width: F64, depth: F64) -> Patch {
  Patch { surface: :mat, area: Area.box(Vector(x, y), width, depth) }
}

fn puddle(x: F64, y: F64, radius: F64) -> Patch {
  Patch { surface: :puddle, area: Area.circle(Vector(x, y), radius) }
}

fn post(x: F64, y: F64, neighbor: Appliance? = none) -> Outlet {
  Outlet { at: Vector(x, y), neighbor }
}

fn facing(x: F64, y: F64, degrees: F64) -> Pose {
  Pose { at: Vector(x, y), heading: degrees.to_radians() }
}
