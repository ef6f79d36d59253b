import browser
import ../game
import ../paint/brush { Brush, size_of }
import ../paint/camera { Camera }
import ../paint/scene

pub view Stage() {
  <div class="stage">
    <canvas
      id="scene"
      role="img"
      aria-label="The launderette"
      on.mount={await film(element)}
    ></canvas>
  </div>
}

fn film(canvas: HTMLCanvasElement) {
  loop {
    now = await Window.next_frame()
    brush = Brush.on_blank(canvas, Camera.overview(size_of(canvas), game.run.course.room.size))
      else return
    scene.paint(brush, game.run, now / 1000.0)
  }
}
