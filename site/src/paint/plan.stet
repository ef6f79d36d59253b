// A launderette from above, with one run's footprints on it.
import browser
import ../rules/course { Course }
import ../rules/trail { Trail }
import ./brush { Brush, ink, size_of }
import ./camera { Camera }
import ./ground

pub fn paint(canvas: HTMLCanvasElement, course: Course, trail: Trail) {
  size = course.room.size
  brush = Brush.on_blank(canvas, Camera.plan(size_of(canvas), size)) else return
  brush.on_floor()
  brush.rect(-1.0, -1.0, size.x + 2.0, size.y + 2.0, "#b9c9cc")  // The walls, out past the frame.
  ground.paint(brush, course, course.floor)

  // The floor is faded, so that the footprints stand out.
  brush.rect(0.0, 0.0, size.x, size.y, "#ffffff80")
  for piece in course.room.pieces { brush.area(piece.area(), "#9fb0b5", margin: -0.015) }
  ground.paint_footprints(brush, trail.prints, 0.075, 1.0)
  for outlet in course.outlets {
    brush.disc(outlet.at.x, outlet.at.y, 0.14, "#ffffff")
    brush.outline(0.04, ink)
  }
}
