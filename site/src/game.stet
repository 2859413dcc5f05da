// The state of play.
import ./rules/balloon { Settings }
import ./rules/day { Day }
import ./rules/flight { Launch }
import ./rules/villages { Village }
import ./rules/forecast { Forecast }
import ./rules/round { DayNumber }

// How many of the island's seconds pass in one real second.
const time_scale = 80.0
const hurried_time_scale = 400.0

// The volcano has been puffing for a while when the post office opens.
const opening_time = 420

pub var day_number: DayNumber = 1
pub var today = open_day(1)
pub var settings = Settings { lift: 5, release: 4, parachute: 4 }
pub var is_hurrying = false
pub var uses_pencil = true

// The forecast for the latest flight, as it stood at the release.
var promised: Forecast? = none

// The village that the player last picked, which may have had its mail since.
var picked: Village? = none

// The rules count whole seconds. The picture adds this, so that things glide.
var part_second = 0.0

pub live now = F64(@today.now) + @part_second
pub live chart = @today.chart()
pub live waiting = @today.waiting()
pub live landed = @today.landed()
pub live is_flying = @today.aloft() is not none

// The sun crosses the sky as the balloons are used, from 0 at the start to 1 when the day is over.
pub live evening = if @today.is_over() {
  1.0
} else {
  F64(@today.flights.size) / F64(day.balloons_a_day + 1)
}

// Whom the parcel in the air, or the next one, is for.
pub live address: Village? = if @today.is_over() {
  none
} else {
  @waiting.first_where(village => village == @picked) else @waiting.first()
}

// A flight's own measurements don't move the forecast that it's being judged against.
pub live penciled: Forecast? = if not @uses_pencil or @address is none {
  none
} else if @is_flying {
  @promised
} else {
  forecast.forecast(@chart, @settings)
}

pub fn pick(village: Village) {
  if @today.can_release(village) { @picked = village }
}

pub fn adjust(changed: Settings) { @settings = changed }

pub fn release() {
  village = @address else return
  expected = @today.forecast(@settings)
  if @today.release(Launch { address: village, settings: @settings }) { @promised = expected }
}

pub fn toggle_hurry() { @is_hurrying = not @is_hurrying }

pub fn set_pencil(is_on: Bool) { @uses_pencil = is_on }

fn open_day(number: DayNumber) -> Day {
  var opened = Day(number)
  opened.advance(opening_time)
  opened
}

task keep_time {
  var last_frame = await Window.next_frame()
  loop {
    frame = await Window.next_frame()

    // A hidden tab gets no frames, so a long gap counts as a short one.
    real_seconds = min(frame - last_frame, 500.0) / 1000.0
    pass_time(
      real_seconds * (if @is_hurrying and @is_flying { hurried_time_scale } else { time_scale })
    )
    last_frame = frame
  }
}

fn pass_time(seconds: F64) {
  due = @part_second + seconds
  whole = due.to_int_clamped(0, 100_000)
  @part_second = due - F64(whole)
  @today.advance(whole)
}
