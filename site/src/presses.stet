// Tells a click that was meant for a button from one that merely landed on it.
import browser
import ./session

// Whether a clip could be called when the mouse or a finger last went down.
var went_down_in_time = false

pub fn note_pointer_down() { @went_down_in_time = session.can_call }

// A click comes when the press ends, so it may have been begun before the clip was.
pub fn is_in_time(click: PointerEvent) -> Bool { not has_pointer(click) or @went_down_in_time }

// A click that comes this soon after another, and this near it, is the rest of a double press. Stet
// drops one that's on just the same spot, but a thumb can slip as far as this.
const double_press_ms = 500.0
const double_press_pixels = 100.0

var last_accepted: PointerEvent? = none

// For a button that replaces the screen. This is false for the second half of a double press, which
// was aimed at the screen before.
pub fn accept(click: PointerEvent) -> Bool {
  if @last_accepted is some(last) and is_double_press(last, click) { return false }
  @last_accepted = click
  true
}

// For buttons whose handlers aren't ours, so can't call `accept`. A press that it turns down
// neither clicks one of them nor gives it the focus.
pub view Accepted(children: view()) {
  var is_dropped = false

  // A tap sends a mousedown too, just before its click.
  fn judge(press: PointerEvent) {
    @is_dropped = not accept(press)
    if @is_dropped { press.prevent_default() }
  }

  fn intercept(click: browser.PointerEvent) {
    is_by_pointer = click.detail > 0
    if @is_dropped and is_by_pointer {
      click.prevent_default()
      click.stop_propagation()
    }
  }

  <div
    class="contents"
    on.mousedown={judge(event)}
    on.mount={element.on_click(click => intercept(click), capture: true)}
  >
    children()
  </div>
}

fn is_double_press(first: PointerEvent, second: PointerEvent) -> Bool {
  slip = (second.client_x - first.client_x).hypot(second.client_y - first.client_y)
  has_pointer(second)
    and second.time_stamp - first.time_stamp < double_press_ms
    and slip < double_press_pixels
}

// A click that's made by a key or a screen reader has no count.
fn has_pointer(click: PointerEvent) -> Bool { click.click_count > 0 }
