// Tells a click that was meant for a button from one that merely landed on it.
import ./session

// Whether a clip could be called when the mouse or a finger last went down.
var went_down_in_time = false

pub fn note_pointer_down() { @went_down_in_time = session.can_call }

// A click comes when the press ends, so it may have been begun before the clip was. One that's made
// by a key or a screen reader has no count.
pub fn is_in_time(click: PointerEvent) -> Bool { click.click_count == 0 or @went_down_in_time }
