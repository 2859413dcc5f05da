import icons { Icon }
import widgets/tooltips
import ./game
import ./picture/lettering { CanvasLettering, Lettering }
import ./speaker { BrowserSpeaker, Speaker }
import ./views/day_report { DayReport }
import ./views/help { Help }
import ./views/launch_pad { LaunchPad }
import ./views/ledger { Ledger }
import ./views/mailbag { Mailbag }
import ./views/stage { Stage }
import ./views/stray_presses { GuardedPage, SwapButton }
import ./views/wind_chart { WindChart }

with Lettering = CanvasLettering {}, Speaker = BrowserSpeaker {}

// A try starts with its mail in sight. The try that the page opens with is left where the browser
// has scrolled it, and a finished one shows its report instead.
task show_the_mail {
  restart on game.tries_replaced

  if game.tries_replaced == 0 or game.is_over { return }

  // In a wide window it's the desk that scrolls, and not the page.
  for id in ["html", "desk"] { Window.scroll(id, 0, 0) }
}

view Page() {
  <GuardedPage class="game light">
    <Stage/>
    <div id="desk" class="panel desk">
      <Mailbag/>
      // Another tab can put one finished try in another's place. The key makes that a new report,
      // with its own half second in which it ignores presses.
      if game.is_over { <DayReport key={game.tries_replaced}/> } else { <LaunchPad/> }
      <div class="quiet-buttons">
        <Help/>
        if game.is_under_way {
          <SwapButton class="ghost" on.click={game.call_it_a_day()}>
            <Icon name={icons.sunset}/>"Call it a day"
          </SwapButton>
        }
      </div>
    </div>
    <div class="panel records"><WindChart/><Ledger/></div>
    <tooltips.Tooltips/>
  </GuardedPage>
}
