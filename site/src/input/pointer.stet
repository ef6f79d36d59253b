// Where and when each finger or mouse button went down. A click says neither, since it comes as the
// press ends, and a browser moves a tap to any control that's near it.
import browser
import ../rules/vector { Vector }
import ../views/stage

data Press { is_on_scene: Bool, down_at: MonotonicTime }

// The presses that are down, by their pointers.
var held = Map<Int, Press>()

// The press that last went down or came up, which is the one that a click comes from.
var latest: Press? = none

// Whether the press behind a click or a `mousedown` went down before this time.
pub fn went_down_before(time: MonotonicTime) -> Bool {
  @latest is some(press) and press.down_at < time
}

// These listeners capture each event, so they hear it before any control does.
pub fn watch(page: HTMLElement) {
  page.on_pointerdown(event => {
    at = Vector(event.client_x, event.client_y)
    press = Press { is_on_scene: is_scene(element_at(at)), down_at: Clock.monotonic() }
    @held[event.pointer_id] = press
    @latest = press
    keep_from_controls(event)

    // It acts as the finger goes down, since a browser sends no click for a second finger.
    if press.is_on_scene {
      box = document.element("canvas#scene").get_bounding_client_rect()
      stage.press(at - Vector(box.left, box.top), event.button)
    }
  }, capture: true)

  page.on_pointerup(event => @latest = @held.swap_remove(event.pointer_id), capture: true)
  page.on_pointercancel(event => _ = @held.swap_remove(event.pointer_id), capture: true)

  // A `mousedown` would give a control the focus. A click that a key made has no count.
  page.on_mousedown(event => keep_from_controls(event), capture: true)
  page.on_click(event => if event.detail > 0 { keep_from_controls(event) }, capture: true)
}

fn keep_from_controls(event: Event) {
  if @latest is some(press) and press.is_on_scene and not is_scene(event.target_element) {
    event.stop_propagation()
    event.prevent_default()
  }
}

fn is_scene(element: Element?) -> Bool { element?.id == "scene" }

// The browser also finds an element that begins less than a pixel away, so its box has to agree.
fn element_at(at: Vector) -> Element? {
  document.elements_from_point(at.x, at.y).first_where(element => {
    box = element.get_bounding_client_rect()
    box.left <= at.x <= box.right and box.top <= at.y <= box.bottom
  })
}
