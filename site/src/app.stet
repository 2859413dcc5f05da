import icons { Icon }
import widgets/tooltips
import ./game
import ./picture/lettering { CanvasLettering, Lettering }
import ./speaker { BrowserSpeaker, Speaker }
import ./views/day_report { DayReport }
import ./views/double_press
import ./views/help { Help }
import ./views/launch_pad { LaunchPad }
import ./views/ledger { Ledger }
import ./views/mailbag { Mailbag }
import ./views/stage { Stage }
import ./views/wind_chart { WindChart }

with Lettering = CanvasLettering {}, Speaker = BrowserSpeaker {}

view Page() {
  <main
    class="game light"
    on.mousedown={if double_press.is_second_half(event) { event.prevent_default() }}
  >
    <Stage/>
    <div class="panel desk">
      <Mailbag/>
      if game.is_over { <DayReport key={game.tries_begun}/> } else { <LaunchPad/> }
      <div class="quiet-buttons">
        <Help/>
        if game.is_under_way {
          <button
            class="ghost"
            on.pointerup={double_press.begin(event)}
            on.click={game.call_it_a_day()}
          >
            <Icon name={icons.sunset}/>"Call it a day"
          </button>
        }
      </div>
    </div>
    <div class="panel records"><WindChart/><Ledger/></div>
    <tooltips.Tooltips/>
  </main>
}
