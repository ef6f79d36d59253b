import browser
import ../game
import ../input/pointer
import ../paint/brush { Brush, size_of }
import ../paint/camera { Camera }
import ../paint/scene
import ../paint/sign
import ../paint/target { Targets }
import ../rules/area { Area }
import ../rules/vector { Vector }
import ./coach { Coach }

// The camera and the run both move on, so a press is tried against what the player last saw.
var drawn = Targets {}

var is_advice_low = false

pub view Stage() {
  <div class="stage">
    <canvas
      id="scene"
      role="img"
      aria-label="The launderette"
      class.racing={game.phase == :running}
      on.mount={
        take_presses(element)
        await film(element)
      }
    ></canvas>
    <Coach is_advice_low={@is_advice_low}/>
  </div>
}

// A browser may send a tap on the scene to a control beside it, so these listeners are on the whole
// document. They capture each event, to hear it before that control does.
fn take_presses(canvas: HTMLCanvasElement) {
  // It acts as the finger goes down, since a browser sends no click for a second finger.
  document.on_pointerdown(event => {
    if not pointer.went_down_on(canvas) { return }
    keep_from_controls(event, canvas)
    corner = canvas.get_bounding_client_rect()
    press(Vector(event.client_x - corner.x, event.client_y - corner.y), event.button)
  }, capture: true)

  // A `mousedown` would give a control the focus.
  document.on_mousedown(event => keep_from_controls(event, canvas), capture: true)
  document.on_click(event => {
    if not pointer.is_by_key(event.detail) { keep_from_controls(event, canvas) }
  }, capture: true)
}

fn keep_from_controls(event: Event, canvas: HTMLCanvasElement) {
  if pointer.went_down_on(canvas) and not canvas.is_same_node(event.target_element) {
    event.stop_propagation()
    event.prevent_default()
  }
}

// `at` is from the scene's corner.
fn press(at: Vector, button: Int) {
  // A press on the scene never starts, resumes or abandons a race, turns the knob or reverses the
  // drum.
  claim game.phase == old game.phase and identical(game.dial, old game.dial)
  claim game.race == old game.race and game.run.elapsed_ms == old game.run.elapsed_ms
  claim if old game.phase != :running or button != 0 { identical(game.run, old game.run) }

  if button != 0 { return }
  index = @drawn.outlet_at(at) else return
  game.plug_into(index)
}

fn film(canvas: HTMLCanvasElement) {
  var last_frame = await Window.next_frame()
  var camera = wanted_camera(size_of(canvas))
  loop {
    brush = Brush.on_blank(canvas, camera) else return
    ghost = game.best?.pose_at(game.run.elapsed_ms)
    advice = advice_over(canvas)
    @drawn = scene.lay_out(brush, game.run, advice)
    scene.paint(brush, game.run, @drawn.signs, ghost, last_frame / 1000.0)
    @is_advice_low = sign.puts_advice_low(@drawn.signs, advice, @is_advice_low)

    // The camera trails well behind, so that it doesn't shudder with the machine.
    now = await Window.next_frame()
    camera = camera.toward(wanted_camera(size_of(canvas)), 1.0 - ((last_frame - now) / 450.0).exp())
    last_frame = now
  }
}

// Where the coach's advice is, from the scene's corner, unless it has its own place above.
fn advice_over(canvas: HTMLCanvasElement) -> Area? {
  box = (try document.query_selector(".advice")).get_bounding_client_rect()
  corner = canvas.get_bounding_client_rect()
  if box.bottom <= corner.top { return none }
  center = Vector(box.x - corner.x, box.y - corner.y) + Vector(box.width, box.height) / 2.0
  Area.box(center, box.width, box.height)
}

// The player sees the whole room while there's time to plan, and otherwise what's just ahead.
fn wanted_camera(size: Vector) -> Camera {
  overview = Camera.overview(size, game.run.course.room.size)
  if game.phase is :ready | :paused { return overview }

  ahead = game.run.washer.pose.place(Vector(1.0, 0.0))
  Camera.close_up(size, ahead + (overview.focus - ahead) * 0.2)
}
