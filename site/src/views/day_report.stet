// How the day went, which takes the launch pad's place at the end.
import icons { Icon }
import ../game
import ../words
import ./stray_presses { GuardedReport, ReportButton }

table verdict(stars: Int) -> Str {
  3    => "First-class post!"
  2    => "It all got there"
  1    => "Most of it got there"
  else => "The wind won today"
}

pub view DayReport() {
  live stars = game.today.stars()
  live missed = game.today.hints()

  // On a phone, the focus alone would scroll the stars out of sight.
  <GuardedReport
    id="day-report"
    class="day-report"
    on.mount={if game.today.is_called_off { Window.scroll_into_view("day-report") }}
  >
    <div class="stars" role="img" aria-label="{@stars} of 3 stars">
      for i in 0..3 {
        <span class.earned={i < @stars}><Icon name={icons.star}/></span>
      }
    </div>
    <h2>{verdict(@stars)}</h2>
    if game.best_stars > @stars { <p class="best">"Your best today: ★ {game.best_stars}"</p> }
    <p class="summary">{words.summary(game.today)}</p>
    if game.today.ran_out_of_gas() { <p class="ran-out">"The gas ran out."</p> }
    if game.today.is_called_off { <p class="called-off">"You called it a day."</p> }
    if not @missed.is_empty() {
      <p class="hint">"The old postmistress would have tried:"</p>
      <ul>
        for order in @missed key order.village {
          <li><b>"{order.village.title} "</b><span>{words.settings(order.solution)}</span></li>
        }
      </ul>
    } else if @stars < 3 {
      <p class="hint">"Miss no more than once for a third star."</p>
    }
    <ReportButton class="primary" autofocus on.press={game.start_next_day()}>
      "Start Day {game.day_number + 1}"
    </ReportButton>
    <ReportButton class="ghost" on.press={game.repeat_day()}>"Try this day again"</ReportButton>
  </GuardedReport>
}
