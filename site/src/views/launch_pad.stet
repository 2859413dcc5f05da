// The balloon's three settings, and the button that releases it.
import ../game
import ../preferences
import ../rules/balloon { Lift, Parachute, Release, Settings, largest_size, lowest_release }
import ../rules/day { balloons_a_day }
import ../rules/flight { Launch }
import ../rules/forecast { Forecast }
import ../rules/wind { layer_count }
import ../rules/villages { Village }
import ../sound
import ../words
import ./dial { Dial }
import ./stray_presses { GuardedPad }

fn set_release(level: Int) {
  game.adjust(Settings { ..game.settings, release: Release.of(level) else return })
}

fn set_lift(size: Int) {
  game.adjust(Settings { ..game.settings, lift: Lift.of(size) else return })
}

fn set_parachute(size: Int) {
  game.adjust(Settings { ..game.settings, parachute: Parachute.of(size) else return })
}

fn release() {
  if game.is_flying { return }
  game.release()
  sound.accompany_flight()
}

pub view LaunchPad() {
  live settings = game.settings

  <GuardedPad class="launch-pad">
    <header>
      <h2>"Balloon"</h2>
      if game.gas_left is some(gas) { <p class="hint gas">"{words.amount(gas, "kg")} of gas"</p> }
      <Supply/>
    </header>
    <Dial
      name="Let go at"
      setting={@settings.release}
      shown={words.height(@settings.release)}
      low={lowest_release}
      high={layer_count}
      is_disabled={game.is_flying}
      on.set={set_release(value)}
    >
      "Sets which winds it rides, and so which way it goes."
    </Dial>
    <Dial
      name="Lift"
      setting={@settings.lift}
      shown={words.amount(@settings.lift, "kg")}
      low={1}
      high={largest_size}
      is_disabled={game.is_flying}
      on.set={set_lift(value)}
    >
      "Less lift lingers longer, above all in the high winds."
    </Dial>
    <Dial
      name="Parachute"
      setting={@settings.parachute}
      shown={words.amount(@settings.parachute, "m²")}
      low={1}
      high={largest_size}
      is_disabled={game.is_flying}
      on.set={set_parachute(value)}
    >
      "A larger one lingers longer, above all in the low winds."
    </Dial>
    if game.address is some(village) {
      <Caution village={village}/>
      <Outlook village={village}/>
      // A button that's really disabled would lose the focus.
      <button
        class="primary release"
        aria-disabled={game.is_flying or not game.has_enough_gas}
        on.click={release()}
      >
        if game.is_flying {
          "In the air…"
        } else if game.has_enough_gas {
          "Release for {village.title}"
        } else {
          "Not enough gas"
        }
      </button>
      if game.penciled is some(expected) { <Readdress expected={expected} village={village}/> }
    }
  </GuardedPad>
}

// The limit is repeated here, since a phone's envelopes have no room for it.
view Caution(village: Village) {
  mark = game.today.round.mark_on(village) else return
  risk = game.today.risk(Launch { address: village, settings: game.settings })

  <p class="caution">
    <span class="limit">{words.limit(mark)}</span>
    <span class="risk" class.spoils={risk is not none} aria-live="polite">
      {words.caution(mark, game.settings, risk)}
    </span>
  </p>
}

view Outlook(village: Village) {
  <div class="outlook">
    <label>
      <input
        type="checkbox"
        role="switch"
        checked={preferences.uses_pencil}
        on.change={preferences.set_pencil(checked)}
      />
      "Pencil in the route"
    </label>
    if game.penciled is some(expected) {
      <p>{words.outlook(expected, village)}</p>
    } else {
      <p>"You're flying by eye. The rings' shadows hint at where each height leads."</p>
    }
  </div>
}

// It's easy to aim at one village while the parcel is addressed to another.
view Readdress(expected: Forecast, village: Village) {
  finder = expected.wrong_village(village) else return

  if game.today.can_release(finder) {
    <button class="link readdress" on.click={game.pick(finder)}>
      "That's {finder.title}. Send their mail instead?"
    </button>
  }
}

view Supply() {
  live left = game.today.balloons_left()

  <p class="hint supply">
    for i in 0..balloons_a_day { <i class.used={i >= @left}></i> }
    <span>"{@left} left"</span>
  </p>
}
