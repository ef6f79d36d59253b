// Where and when each finger or mouse button went down. A click says neither, since it comes as the
// press ends, and a browser moves a tap to any control that's near it.
import browser

data Press { down_on: Element?, down_at: MonotonicTime }

// The presses that are down, by their pointers.
var held = Map<Int, Press>()

// The press that last went down or came up, which is the one that a click comes from.
var latest: Press? = none

// These listeners capture each event at the window, so they hear it before the page does.
pub fn watch() {
  window.on_pointerdown(event => {
    press = Press {
      down_on: element_at(event.client_x, event.client_y),
      down_at: Clock.monotonic(),
    }

    @held[event.pointer_id] = press
    @latest = press
  }, capture: true)

  window.on_pointerup(event => @latest = @held.swap_remove(event.pointer_id), capture: true)
  window.on_pointercancel(event => _ = @held.swap_remove(event.pointer_id), capture: true)
}

// A click that a key made has no count, and no press behind it.
pub fn is_by_key(click_count: Int) -> Bool { click_count == 0 }

// Whether the press behind the event that's being handled went down on this element.
pub fn went_down_on(element: Element) -> Bool { element.is_same_node(@latest?.down_on) }

// Whether that press went down before this time.
pub fn went_down_before(time: MonotonicTime) -> Bool {
  @latest is some(press) and press.down_at < time
}

// The browser also finds an element that begins less than a pixel away, so its box has to agree.
fn element_at(x: F64, y: F64) -> Element? {
  document.elements_from_point(x, y).first_where(element => {
    box = element.get_bounding_client_rect()
    box.left <= x <= box.right and box.top <= y <= box.bottom
  })
}
