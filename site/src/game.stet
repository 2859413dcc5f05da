// The state of play, and all that the player can do to it.
import storage
import ./preferences
import ./rules/balloon { Settings }
import ./rules/day { balloons_a_day }
import ./rules/flight { Launch }
import ./rules/forecast { Forecast }
import ./rules/logbook { Logbook }
import ./rules/villages { Village }

// How many of the island's seconds pass in one real second.
const time_scale = 80.0
const hurried_time_scale = 400.0

const first_settings = Settings { lift: 5, release: 4, parachute: 4 }
const logbook_key = "logbook"

// Each launch is saved as it's made, so a reload can't take back a bad one.
live saved = storage.slot(logbook_key, Logbook {}, shows_notice: false, on.outside_change: resume())

pub var today = @saved.value.replay()
pub var settings = first_settings

// How many times `today` has become a different try, here or by another tab's doing.
pub var tries_begun = 0

// The wind that's blowing is that of the day that's shown and saved.
tested claim @today.round.number == @day_number

// The forecast for the latest flight, as it stood at the release.
var promised: Forecast? = none

// The village that the player last picked, which may have had its mail since.
var picked: Village? = none

// The rules count whole seconds. The picture adds this, so that things glide.
var part_second = 0.0

pub live day_number = @saved.value.day_number
pub live now = F64(@today.now) + @part_second
pub live chart = @today.chart()
pub live waiting = @today.waiting()
pub live landed = @today.landed()
pub live is_flying = @today.is_flying()
pub live is_over = @today.is_over()
pub live is_under_way = @today.is_under_way()
pub live gas_left = @today.gas_left()
pub live has_enough_gas = @today.has_gas_for(@settings.lift)
pub live stars = @saved.value.total_stars(@today)
pub live best_stars = @saved.value.best_stars

// What's amiss with the saved game. The first release ends `unreadable`, since it either saves over
// the damaged text or is refused.
pub type Trouble = unreadable | unsaved

pub live trouble: Trouble? = if @saved.has_failed {
  :unsaved
} else if @saved.is_unreadable {
  :unreadable
} else {
  none
}

// The sun crosses the sky as the balloons are used, from 0 at the start to 1 when the day is over.
pub live evening = if @is_over {
  1.0
} else {
  F64(@today.balloons_used()) / F64(balloons_a_day + 4)
}

// Whom the parcel in the air, or the next one, is for.
pub live address: Village? = if @is_over {
  none
} else {
  @waiting.first_where(village => village == @picked) else @waiting.first()
}

// A flight's own measurements don't move the forecast that it's being judged against.
pub live penciled: Forecast? = if not preferences.uses_pencil or @is_over {
  none
} else if @is_flying {
  @promised
} else {
  @today.forecast(@settings)
}

pub fn pick(village: Village) {
  if @today.can_release(village) { @picked = village }
}

pub fn adjust(changed: Settings) { @settings = changed }

pub fn release() {
  if catch_up() { return }
  village = @address else return
  expected = @today.forecast(@settings)
  if not @today.release(Launch { address: village, settings: @settings }) { return }
  @promised = expected
  save(@saved.value.with_moves_of(@today))
}

pub fn call_it_a_day() {
  if catch_up() or not @is_under_way { return }
  @today.call_it_a_day()
  save(@saved.value.with_moves_of(@today))
}

pub fn start_next_day() { start(@saved.value.for_next_day(@today)) }

pub fn repeat_day() { start(@saved.value.for_another_try(@today)) }

fn start(fresh: Logbook) {
  if catch_up() or not @is_over { return }
  save(fresh)
  @settings = first_settings
  resume()
}

// A tab whose last save was refused doesn't hear what the others save either, and can't catch up.
// `change` then goes on refusing, where `set` would erase their play. It would also refuse after
// the storage has been cleared, when there's nothing to erase.
fn save(book: Logbook) {
  if Storage.get(:local, logbook_key) is none {
    @saved.set(book)
  } else {
    @saved.change(it => it = copy book)
  }
}

// A frozen tab doesn't hear what the others save. Returns true if this one was behind, since what
// the player has just asked for was then meant for a day that has moved on.
fn catch_up() -> Bool {
  known = copy @saved.value
  @saved.read_again()
  if @saved.value == known { return false }
  resume()
  true
}

fn resume() {
  if not is_try_going_on_in(@saved.value) { @tries_begun += 1 }
  @today = @saved.value.replay()
  @picked = none
}

fn is_try_going_on_in(book: Logbook) -> Bool {
  flown = @today.launches()
  not @is_over
    and book.day_number == @today.round.number
    and flown.size <= book.launches.size
    and book.launches[..flown.size] == flown
}

task keep_time {
  var last_frame = await Window.next_frame()
  loop {
    frame = await Window.next_frame()

    // A hidden tab gets no frames, so a long gap counts as a short one.
    real_seconds = min(frame - last_frame, 500.0) / 1000.0
    last_frame = frame
    scale = if preferences.is_hurrying and @is_flying { hurried_time_scale } else { time_scale }
    pass_time(real_seconds * scale)
  }
}

fn pass_time(seconds: F64) {
  due = @part_second + seconds
  whole = due.floor()
  @part_second = due - whole
  @today.advance(Size(whole.to_int_clamped()))
}
