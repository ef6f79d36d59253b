// The launderette as the player sees it, painted from back to front.
import ../rules/room { Piece }
import ../rules/run { Run }
import ../rules/vector { Vector }
import ./brush { Brush }
import ./furniture
import ./ground
import ./machine
import ./walls

// Something that stands up from the floor, and so may hide what is behind it.
type Figure = piece(Piece) | washer

// `seconds` drives whatever moves by itself, and goes on while the run's own clock is stopped.
pub fn paint(brush: Brush, run: Run, seconds: F64) {
  room = run.course.room
  walls.paint(brush, room.size, seconds)
  ground.paint(brush, run.course, run.floor)
  ground.within_room(brush, room.size, () => {
    for piece in room.pieces { furniture.paint_shadow(brush, piece) }
    machine.paint_shadow(brush, run.washer)
  })

  for (figure, _) in figures(run).sorted_by(((_, at)) => brush.camera.nearness(at)) {
    match figure {
      :piece(piece) => furniture.paint(brush, piece, false)
      :washer => machine.paint(brush, run.washer, is_wincing: is_wincing(run))
    }
  }
}

fn figures(run: Run) -> List<(Figure, Vector)> {
  var all = run.course.room.pieces.map(piece => (Figure.piece(piece), piece.at))
  all.push((:washer, run.washer.pose.at))
  all
}

fn is_wincing(run: Run) -> Bool {
  run.is_recent(run.tugged_ms, 300) or run.is_recent(run.bumped_ms, 300)
}
