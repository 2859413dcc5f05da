// When the latest press began. A click comes as a press ends, which can be much later, and it goes
// to whatever is there by then.
import browser

var began_at: F64? = none

fn begin() { @began_at = window.performance.now() }

task listen {
  window.on_pointerdown(_ => begin(), capture: true)
  window.on_keydown(it => if it.key is "Enter" | " " and not it.repeat { begin() }, capture: true)
  window.on_click(_ => @began_at = none)

  // The listeners last as long as the task.
  await until false
}

// On a busy page a press is heard late, and a screen reader's click may have no press at all.
pub fn start_of(click: PointerEvent) -> F64 {
  min(@began_at else click.time_stamp, click.time_stamp)
}
