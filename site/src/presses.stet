// Tells a click that was meant for a button from one that merely landed on it.
//
// A button is guarded if it changes the screen, calls a clip, goes on from one, or asks or answers
// the question about erasing. Each of those puts something new under the player's finger, and a
// stray press on that could skip a verdict, give up a game or erase the record.
//
// The other buttons work the picture, sort a list, copy a result, or open and close the help or a
// clip. A stray press there loses nothing, and quick ones are often meant, as on Play and Pause.
import browser
import widgets/dialog
import ./session

// A button that drops the second half of a double press. If it calls a clip, it also drops a press
// that was begun before the clip was.
pub view GuardedButton(children: view(), on.press, is_call: Bool = false, ...button) {
  fn judge(click: PointerEvent) {
    if is_call and not is_in_time(click) { return }
    if accept(click) { on.press() }
  }

  <button on.click={judge(event)} ...>children()</button>
}

// Stet draws this dialog's buttons, so they can't be GuardedButtons, and a press has to be judged
// on its way to them. That's done as it goes down, so that one that's dropped doesn't move the
// focus to Erase either.
pub view GuardedConfirmDialog() {
  var is_dropped = false

  // A tap sends a mousedown too, just before its click.
  fn judge(press: PointerEvent) {
    @is_dropped = not accept(press)
    if @is_dropped { press.prevent_default() }
  }

  fn intercept(click: browser.PointerEvent) {
    is_by_pointer = click.detail > 0
    if @is_dropped and is_by_pointer {
      click.prevent_default()
      click.stop_propagation()
    }
  }

  <div
    class="contents"
    on.mousedown={judge(event)}
    on.mount={element.on_click(click => intercept(click), capture: true)}
  >
    <dialog.ConfirmDialog/>
  </div>
}

// A click that comes this soon after another, and this near it, is the rest of a double press. Stet
// drops one that's on just the same spot, but a thumb can slip as far as this.
const double_press_ms = 500.0
const double_press_pixels = 100.0

var last_accepted: PointerEvent? = none

// Every guarded press is judged here. This is false for the second half of a double press, which
// was aimed at what was there before.
fn accept(click: PointerEvent) -> Bool {
  if @last_accepted is some(last) and is_double_press(last, click) { return false }
  @last_accepted = click
  true
}

fn is_double_press(first: PointerEvent, second: PointerEvent) -> Bool {
  slip = (second.client_x - first.client_x).hypot(second.client_y - first.client_y)
  has_pointer(second)
    and second.time_stamp - first.time_stamp < double_press_ms
    and slip < double_press_pixels
}

// Whether a clip could be called when the mouse or a finger last went down.
var went_down_in_time = false

pub fn note_pointer_down() { @went_down_in_time = session.can_call }

// A click comes when the press ends, so it may have been begun before the clip was.
fn is_in_time(click: PointerEvent) -> Bool { not has_pointer(click) or @went_down_in_time }

// A click that's made by a key or a screen reader has no count.
fn has_pointer(click: PointerEvent) -> Bool { click.click_count > 0 }
