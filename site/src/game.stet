// The state of play, and all that the player can do to it.
import ./preferences
import ./rules/balloon { Settings }
import ./rules/day { balloons_a_day }
import ./rules/flight { Launch }
import ./rules/forecast { Forecast }
import ./rules/logbook { Logbook }
import ./rules/villages { Village }
import ./saved_game

const first_settings = Settings { lift: 5, release: 4, parachute: 4 }

// Each launch is saved as it's made, so a reload can't take back a bad one.
live saved = saved_game.open(on.outside_change: resume())

pub var today = @saved.book.replay()
pub var settings = first_settings

// How many times `today` has given way to another try, here or by another tab's doing. The one that
// takes its place may be new, under way or finished.
pub var tries_replaced = 0

// The wind that's blowing is that of the day that's shown and saved.
tested claim @today.round.number == @day_number

// The forecast for the latest flight, as it stood at the release.
var promised: Forecast? = none

// The village that the player last picked, which may have had its mail since.
var picked: Village? = none

pub live day_number = @saved.book.day_number
pub live chart = @today.chart()
pub live waiting = @today.waiting()
pub live landed = @today.landed()
pub live is_flying = @today.is_flying()
pub live is_over = @today.is_over()
pub live is_under_way = @today.is_under_way()
pub live gas_left = @today.gas_left()
pub live has_enough_gas = @today.has_gas_for(@settings.lift)
pub live total_stars = @saved.book.total_stars(@today)
pub live best_stars = @saved.book.best_stars
pub live trouble = @saved.trouble

// The sun crosses the sky as the balloons are used, from 0 at the start to 1 when the day is over.
pub live evening = if @is_over {
  1.0
} else {
  F64(@today.balloons_used()) / F64(balloons_a_day + 4)
}

// Whom the parcel in the air, or the next one, is for.
pub live address: Village? = if @is_over {
  none
} else {
  @waiting.first_where(village => village == @picked) else @waiting.first()
}

// A flight's own measurements don't move the forecast that it's being judged against.
pub live penciled: Forecast? = if not preferences.uses_pencil or @is_over {
  none
} else if @is_flying {
  @promised
} else {
  @today.forecast(@settings)
}

pub fn pick(village: Village) {
  if @today.can_release(village) { @picked = village }
}

pub fn adjust(changed: Settings) { @settings = changed }

pub fn advance(seconds: Size) { @today.advance(seconds) }

// Each move that's saved is dropped if the tab first has to catch up with another, since it was
// meant for a day that has moved on.
pub fn release() {
  if @saved.catch_up() { return }
  village = @address else return
  expected = @today.forecast(@settings)
  if not @today.release(Launch { address: village, settings: @settings }) { return }
  @promised = expected
  @saved.write(@saved.book.with_moves_of(@today))
}

pub fn call_it_a_day() {
  if @saved.catch_up() or not @is_under_way { return }
  @today.call_it_a_day()
  @saved.write(@saved.book.with_moves_of(@today))
}

pub fn start_next_day() { start(@saved.book.for_next_day(@today)) }

pub fn repeat_day() { start(@saved.book.for_another_try(@today)) }

fn start(fresh: Logbook) {
  if @saved.catch_up() or not @is_over { return }
  @saved.write(fresh)
  @settings = first_settings
  resume()
}

// Brings `today` into line with the logbook.
fn resume() {
  if not @saved.book.continues(@today) { @tries_replaced += 1 }
  @today = @saved.book.replay()
  @picked = none
}
