// A browser may make no click of a tap while another finger is on the screen. This makes one, for
// any button on the page, and leaves a lone finger to the browser.
import browser

// A finger that slides farther than this many pixels is scrolling, and not tapping.
const tap_slack = 15.0

// Where a finger came down on a button.
data Tap { button: Element, x: F64, y: F64 }

// These are by the number of each finger's touch.
var taps = Map<Int, Tap>()

// There has been more than one finger on the screen since it was last clear.
var has_had_several = false

// This goes on for as long as the element or the task that calls it.
pub fn listen() {
  document.on_touchstart(event => begin(event))
  document.on_touchmove(event => slide(event))
  document.on_touchend(event => end(event))

  // The browser has taken the fingers over, to scroll or zoom.
  document.on_pointercancel(_ => @taps.clear())
}

fn button_under(touch: Touch) -> Element? {
  (try document.element_from_point(touch.client_x, touch.client_y)).closest("button")
}

fn begin(event: TouchEvent) {
  @has_had_several = event.touches.size > 1
  for touch in event.changed_touches {
    _ = @taps.swap_remove(touch.identifier)
    button = button_under(touch) else continue
    @taps[touch.identifier] = Tap { button, x: touch.client_x, y: touch.client_y }
  }
}

fn slide(event: TouchEvent) {
  for touch in event.changed_touches {
    tap = @taps.get(touch.identifier) else continue
    if (touch.client_x - tap.x).hypot(touch.client_y - tap.y) > tap_slack {
      _ = @taps.swap_remove(touch.identifier)
    }
  }
}

fn end(event: TouchEvent) {
  for touch in event.changed_touches {
    tap = @taps.swap_remove(touch.identifier) else continue

    // The question may have covered the button meanwhile.
    if not @has_had_several or not tap.button.is_same_node(button_under(touch)) { continue }

    // A browser that would have made a click of its own now won't, so there's only one.
    if event.cancelable { event.prevent_default() }
    click(tap.button)
  }
}

// A click with no count would pass for a key's, and Blow would give a second puff for it.
action click(button: Element) {
  overlap if running

  _ = await button.dispatch_event(MouseEvent("click", bubbles: true, cancelable: true, detail: 1))
}
