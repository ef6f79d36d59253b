// The launderette as the player sees it, painted from back to front.
import ../rules/run { Run }
import ./brush { Brush }
import ./furniture
import ./ground
import ./walls

// `seconds` drives whatever moves by itself, and goes on while the run's own clock is stopped.
pub fn paint(brush: Brush, run: Run, seconds: F64) {
  room = run.course.room
  walls.paint(brush, room.size, seconds)
  ground.paint(brush, run.course, run.floor)
  ground.within_room(brush, room.size, () => {
    for piece in room.pieces { furniture.paint_shadow(brush, piece) }
  })

  for piece in room.pieces.sorted_by(piece => brush.camera.nearness(piece.at)) {
    furniture.paint(brush, piece, false)
  }
}
