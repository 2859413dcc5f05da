// The launch pad and the report change places at the first half of a double click or tap. Stet
// drops the second click, but its press would still move a slider, take the focus or select a word,
// so that has to be dropped too.

const longest_gap_ms = 500.0
const widest_gap_pixels = 24.0

var first_half: PointerEvent? = none

// Call this as a press ends on a button that swaps the two.
pub fn begin(lift: PointerEvent) { @first_half = lift }

pub fn is_second_half(press: PointerEvent) -> Bool {
  first = @first_half else return false
  press.time_stamp - first.time_stamp < longest_gap_ms
    and (press.client_x - first.client_x).hypot(press.client_y - first.client_y) < widest_gap_pixels
}
