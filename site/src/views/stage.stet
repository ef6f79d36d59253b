import browser
import ../game
import ../paint/brush { Brush, size_of }
import ../paint/camera { Camera }
import ../paint/scene
import ../rules/vector { Vector }
import ./coach { Coach }

pub view Stage() {
  <div class="stage">
    <canvas
      id="scene"
      role="img"
      aria-label="The launderette"
      on.mount={await film(element)}
    ></canvas>
    <Coach/>
  </div>
}

fn film(canvas: HTMLCanvasElement) {
  var last_frame = await Window.next_frame()
  var camera = wanted_camera(size_of(canvas))
  loop {
    brush = Brush.on_blank(canvas, camera) else return
    ghost = game.best?.pose_at(game.run.elapsed_ms)
    scene.paint(brush, game.run, ghost, last_frame / 1000.0)

    // The camera trails well behind, so that it doesn't shudder with the machine.
    now = await Window.next_frame()
    camera = camera.toward(wanted_camera(size_of(canvas)), 1.0 - ((last_frame - now) / 450.0).exp())
    last_frame = now
  }
}

// The player sees the whole room while there's time to plan, and otherwise what's just ahead.
fn wanted_camera(size: Vector) -> Camera {
  overview = Camera.overview(size, game.run.course.room.size)
  if game.phase is :ready | :paused { return overview }

  ahead = game.run.washer.pose.place(Vector(1.0, 0.0))
  Camera.close_up(size, ahead + (overview.focus - ahead) * 0.2)
}
