// Which presses count. The launch pad and the report change places under the player's hand, so a
// press that was meant for the one that has gone can land on the other. There are two such kinds.
//
// One is the second half of a double click or tap on a `SwapButton`. Stet drops its click, but its
// press would still do things, which `GuardedPage` and `GuardedPad` prevent.
//
// The other is any press that begins in a report's first half second, however the report came.
// `ReportButton` ignores its click, and `GuardedReport` keeps it from moving the focus.
//
// Every other press counts.
import browser

const longest_gap_ms = 500.0
const widest_gap_pixels = 24.0
const settling_ms = 500.0

// The end of the latest press on a `SwapButton`, which may be the first half of a double one.
var first_half: PointerEvent? = none

// When the latest press began, until its click has come.
var began_at: F64? = none

// A button that puts the report in the launch pad's place, or the other way round.
pub view SwapButton(children: view(), ...button) {
  <button on.pointerup={@first_half = event} ...>children()</button>
}

fn is_second_half(press: PointerEvent) -> Bool {
  first = @first_half else return false
  press.time_stamp - first.time_stamp < longest_gap_ms
    and (press.client_x - first.client_x).hypot(press.client_y - first.client_y) < widest_gap_pixels
}

// Wherever a second half lands, it mustn't take the focus or select a word.
pub view GuardedPage(children: view(), ...main) {
  <main on.mousedown={if is_second_half(event) { event.prevent_default() }} ...>
    children()
  </main>
}

// Nor must it move a slider. A touch is judged by its pointerdown, but preventing that doesn't stop
// a slider, so the event that follows it is prevented.
pub view GuardedPad(children: view(), ...section) {
  var is_stray = false

  <section
    on.pointerdown={@is_stray = is_second_half(event)}
    on.mousedown={if @is_stray { event.prevent_default() }}
    on.touchstart={if @is_stray { event.prevent_default() }}
    ...
  >
    children()
  </section>
}

pub view GuardedReport(children: view(), ...section) {
  var shown_at = window.performance.now()

  <section on.mousedown={if is_too_soon(event, @shown_at) { event.prevent_default() }} ...>
    children()
  </section>
}

// It appears with its report, so the two have the same half second.
pub view ReportButton(on.press, children: view(), ...button) {
  var shown_at = window.performance.now()

  <SwapButton on.click={if not is_too_soon(event, @shown_at) { on.press() }} ...>
    children()
  </SwapButton>
}

// A click comes as a press ends, which can be much later, so it's judged by when the press began.
// But on a busy page a press is heard late, and a screen reader's click may have no press at all.
fn is_too_soon(press: PointerEvent, shown_at: F64) -> Bool {
  min(@began_at else press.time_stamp, press.time_stamp) < shown_at + settling_ms
}

fn begin_press() { @began_at = window.performance.now() }

// This listens to the whole window, since a press may begin before there's a report.
task time_presses {
  window.on_pointerdown(_ => begin_press(), capture: true)
  window.on_keydown(
    it => if it.key is "Enter" | " " and not it.repeat { begin_press() },
    capture: true,
  )
  window.on_click(_ => @began_at = none)

  // The listeners last as long as the task.
  await until false
}
