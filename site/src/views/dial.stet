// A slider with its name and its reading, which a finger that scrolls the page leaves as it was.
import browser

// A browser moves a slider as soon as a finger lands on it, even one that goes on to scroll. So a
// finger counts only while the page has its pointer. To scroll, the browser cancels that pointer,
// and it gives none for a finger that joins in.
pub view Dial(
  name: Str,
  setting: Int,
  shown: Str,
  low: Int,
  high: Int,
  is_disabled: Bool,
  on.set: Int,
  children: view(),
) {
  var before_touch: Int? = none
  var has_pointer = false

  fn begin_touch(touch: TouchEvent) {
    if @before_touch is none { @before_touch = setting }

    // A touch that can't be prevented has caught the page while it was still gliding.
    if not touch.cancelable { @has_pointer = false }
  }

  fn end_touch(touch: TouchEvent) {
    if not touch.touches.any(finger => finger.target == touch.target) { @before_touch = none }
  }

  <label>
    <span class="reading"><span>{name}</span><b>{shown}</b></span>
    <input
      type="range"
      aria-label={name}
      aria-valuetext={shown}
      min={low}
      max={high}
      value={setting}
      disabled={is_disabled}
      on.pointerdown={@has_pointer = true}
      on.pointerup={@has_pointer = false}
      on.pointercancel={
        @has_pointer = false
        if @before_touch is some(before) { on.set(before) }
      }
      on.touchstart={begin_touch(touch_of(event.handle))}
      on.touchend={end_touch(touch_of(event.handle))}
      on.touchcancel={end_touch(touch_of(event.handle))}
      on.input={if @has_pointer or @before_touch is none { on.set(value) }}
    />
    <small>children()</small>
  </label>
}

fn touch_of(handle: EventHandle) -> TouchEvent {
  browser.event_of(handle)?.as<TouchEvent>() else panic("only a touch's handler asks for its event")
}
