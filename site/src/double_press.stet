// A card or a dialog goes with the first half of a double click, and the second half lands in the
// sky. This tells that from a press that's meant to throw.

// Two presses that are this close are a double click, or a double tap.
const most_ms = 500.0
const most_pixels = 24.0

var first_half: PointerEvent? = none

// The page and the dialogs' frame call this for each press that isn't on the picture.
pub fn note(event: PointerEvent) { @first_half = event }

pub fn is_second_half(event: PointerEvent) -> Bool {
  first = @first_half else return false
  distance = (event.client_x - first.client_x).hypot(event.client_y - first.client_y)
  event.time_stamp - first.time_stamp < most_ms and distance < most_pixels
}
