// The launch pad takes the report's place at the first half of a double click or tap. Stet drops
// the second click, but a slider moves as soon as it's pressed, so that press has to be dropped
// too.

const longest_gap_ms = 500.0
const widest_gap_pixels = 24.0

var first_half: PointerEvent? = none

// Call this as a press on the report ends.
pub fn begin(lift: PointerEvent) { @first_half = lift }

pub fn is_second_half(press: PointerEvent) -> Bool {
  first = @first_half else return false
  press.time_stamp - first.time_stamp < longest_gap_ms
    and (press.client_x - first.client_x).hypot(press.client_y - first.client_y) < widest_gap_pixels
}
