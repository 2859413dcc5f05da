// How the day went, which takes the launch pad's place at the end.
import browser
import icons { Icon }
import ../game
import ../words
import ./double_press
import ./latest_press

// A press that comes sooner than this was meant for whatever the report has replaced.
const settling_ms = 500.0

table verdict(stars: Int) -> Str {
  3    => "First-class post!"
  2    => "It all got there"
  1    => "Most of it got there"
  else => "The wind won today"
}

pub view DayReport() {
  live stars = game.today.stars()
  live missed = game.today.hints()
  var shown_at = window.performance.now()

  fn is_too_soon(press: PointerEvent) -> Bool {
    latest_press.start_of(press) < @shown_at + settling_ms
  }

  // On a phone, the focus alone would scroll the stars out of sight.
  <section
    id="day-report"
    class="day-report"
    on.mount={if game.today.is_called_off { Window.scroll_into_view("day-report") }}
    on.mousedown={if is_too_soon(event) { event.prevent_default() }}
  >
    <div class="stars" role="img" aria-label="{@stars} of 3 stars">
      for i in 0..3 {
        <span class.earned={i < @stars}><Icon name={icons.star}/></span>
      }
    </div>
    <h2>{verdict(@stars)}</h2>
    if game.best_stars > @stars { <p class="best">"Your best today: ★ {game.best_stars}"</p> }
    <p class="summary">{words.summary(game.today)}</p>
    if game.today.ran_out_of_gas() { <p class="ran-out">"The gas ran out."</p> }
    if game.today.is_called_off { <p class="called-off">"You called it a day."</p> }
    if not @missed.is_empty() {
      <p class="hint">"The old postmistress would have tried:"</p>
      <ul>
        for order in @missed key order.village {
          <li><b>"{order.village.title} "</b><span>{words.settings(order.solution)}</span></li>
        }
      </ul>
    } else if @stars < 3 {
      <p class="hint">"Miss no more than once for a third star."</p>
    }
    <button
      class="primary"
      autofocus
      on.pointerup={double_press.begin(event)}
      on.click={if not is_too_soon(event) { game.start_next_day() }}
    >
      "Start Day {game.day_number + 1}"
    </button>
    <button
      class="ghost"
      on.pointerup={double_press.begin(event)}
      on.click={if not is_too_soon(event) { game.repeat_day() }}
    >
      "Try this day again"
    </button>
  </section>
}
