// The launderette as the player sees it, painted from back to front.
import ../rules/area { Area }
import ../rules/room { Piece }
import ../rules/run { Run, drain }
import ../rules/vector { Vector }
import ../rules/washer { Pose }
import ./brush { Brush }
import ./camera { Point }
import ./effects
import ./furniture
import ./ground
import ./label { Label }
import ./machine
import ./sign { Sign }
import ./target { Targets }
import ./walls
import ./wiring

// Older prints than these dry up, so that a long run doesn't slow the frames. The finish has them
// all.
const wet_prints = 600

// Something that stands up from the floor, and so may hide what is behind it.
type Figure = piece(Piece) | post(Size) | washer | spray | ghost(Pose)

// `seconds` drives whatever moves by itself, and goes on while the run's own clock is stopped.
pub fn paint(brush: Brush, run: Run, signs: [Sign], ghost: Pose?, seconds: F64) {
  // Only crossing the line earns the bubbles.
  claim before effects.paint_bubbles { run.has_arrived() }

  room = run.course.room
  walls.paint(brush, room.size, seconds)
  ground.paint(brush, run.course, run.floor)
  prints = run.trail.prints
  ground.paint_footprints(brush, prints[max(prints.size - wet_prints, 0)..], 0.05, 0.55)
  ground.within_room(brush, room.size, () => {
    for piece in room.pieces { furniture.paint_shadow(brush, piece) }
    wiring.paint_reach(brush, run)
    machine.paint_shadow(brush, run.washer)
    effects.paint_scuffs(brush, run)
  })

  for (figure, _) in figures(run, ghost).sorted_by(((_, at)) => brush.camera.nearness(at)) {
    match figure {
      :piece(piece) => furniture.paint(brush, piece, has_post(run, piece))
      :post(index) => wiring.paint_post(brush, run, index, height_under_post(run, index))
      :spray => effects.paint_spray(brush, run)
      :ghost(pose) => machine.paint_ghost(brush, pose, run.load())
      :washer => machine.paint(brush, run.washer, is_wincing: is_wincing(run))
    }
  }

  wiring.paint_cord(brush, run)
  if run.has_arrived() {
    effects.paint_bubbles(brush, run.washer.pose.at, seconds)
  } else {
    machine.show_through(brush, run.washer, () => sign.paint(brush, signs))
  }
}

// Where this brush puts the sockets and the signs. `advice` is where the coach's advice is.
pub fn lay_out(brush: Brush, run: Run, advice: Area?) -> Targets {
  finish =
    Label(brush, :finish, "Finish", brush.camera.project(Point(run.course.finish.center, 0.0)))
  sockets = wiring.sockets(brush, run)
  signs = sign.stack(wiring.labels(brush, run), sockets, finish, brush.camera.size, advice)
  Targets { sockets, signs }
}

fn figures(run: Run, ghost: Pose?) -> List<(Figure, Vector)> {
  var all = run.course.room.pieces.map(piece => (Figure.piece(piece), piece.at))
  if ghost is some(pose) and not run.is_over() { all.push((:ghost(pose), pose.at)) }
  all.push((:washer, run.washer.pose.at))
  all.push((:spray, run.washer.pose.place(drain)))

  // A post counts as a little nearer than the counter that it stands on.
  for index, outlet in run.cord.outlets { all.push((:post(index), outlet.at + 0.01)) }
  all
}

fn has_post(run: Run, piece: Piece) -> Bool {
  run.cord.outlets.any(outlet => piece.area().has(outlet.at))
}

fn height_under_post(run: Run, index: Size) -> F64 {
  at = run.cord.outlets[index].at
  if run.course.room.pieces.any(piece => piece.area().has(at)) {
    furniture.counter_height
  } else {
    0.0
  }
}

fn is_wincing(run: Run) -> Bool {
  run.is_recent(run.tugged_ms, 300) or run.is_recent(run.bumped_ms, 300)
}
