// Drops the second half of a double tap, which would otherwise press whatever the first had put
// under the finger. Stet does so too, but only if the page gets to it within half a second. This
// goes by when each press was made, so it doesn't matter how slow the page is.
import browser

// A press is quick if it begins this soon after a tap, and within this many pixels of it.
const quick_ms = 500.0
const jitter = 30.0

data Press { at: F64, is_touch: Bool = false }

// The box is where the control was when it was tapped.
data Tap { control: Element, box: DOMRect, is_in_dialog: Bool, x: F64, y: F64, at: F64 }

var pressed: Press? = none
var latest: Tap? = none

// When the page showed what the latest tap had done. It's none until then.
var shown_at: F64? = none

// These hear each press before the mat or a button does.
pub fn listen() {
  window.on_pointerdown(event => begin(event), capture: true)
  window.on_click(event => finish(event), capture: true)
}

fn begin(event: browser.PointerEvent) {
  press = Press { at: made_at(event), is_touch: event.pointer_type == "touch" }
  @pressed = press
  if is_second_half(press, event) { event.stop_immediate_propagation() }
}

fn finish(click: MouseEvent) {
  // A key's click has no count.
  if click.detail == 0 { return }

  press = @pressed.take() else Press { at: made_at(click) }
  if is_second_half(press, click) { return click.stop_immediate_propagation() }

  target = click.target_element else return
  control = target.closest("button") else target
  @latest = Tap {
    control,
    box: control.get_bounding_client_rect(),
    is_in_dialog: is_in_dialog(click),
    x: click.client_x,
    y: click.client_y,
    at: made_at(click),
  }

  note_when_shown()
}

action note_when_shown() {
  restart if running

  @shown_at = none
  _ = await Window.next_frame()
  @shown_at = window.performance.now()
}

fn is_second_half(press: Press, event: MouseEvent) -> Bool {
  first = @latest else return false

  // Quick presses on the tools and the mat all count.
  if first.control.is_connected and not first.is_in_dialog and not is_in_dialog(event) {
    return false
  }

  (x, y) = (event.client_x, event.client_y)
  if press.at - first.at < quick_ms and (x - first.x).hypot(y - first.y) <= jitter { return true }

  // On a slow phone, someone may also tap a button again because nothing seems to have happened.
  press.is_touch
    and press.at < (@shown_at else F64.infinity())
    and first.box.left <= x <= first.box.right
    and first.box.top <= y <= first.box.bottom
}

fn is_in_dialog(event: Event) -> Bool { event.target_element?.closest("dialog") is not none }

// This is the event's time stamp, but on the page's clock, which a page test replaces.
fn made_at(event: Event) -> F64 {
  age = Event("now").time_stamp - event.time_stamp
  window.performance.now() - age
}
