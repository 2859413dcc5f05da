// The state of play.
import ./rules/day { Day }
import ./rules/round { DayNumber }

// How many of the island's seconds pass in one real second.
const time_scale = 80.0

// The volcano has been puffing for a while when the post office opens.
const opening_time = 420

pub var today = open_day(1)

// The rules count whole seconds. The picture adds this, so that things glide.
var part_second = 0.0

pub live now = F64(@today.now) + @part_second
pub live chart = @today.chart()

fn open_day(number: DayNumber) -> Day {
  var opened = Day(number)
  opened.advance(opening_time)
  opened
}

task keep_time {
  var last_frame = await Window.next_frame()
  loop {
    frame = await Window.next_frame()

    // A hidden tab gets no frames, so a long gap counts as a short one.
    pass_time(min(frame - last_frame, 500.0) / 1000.0 * time_scale)
    last_frame = frame
  }
}

fn pass_time(seconds: F64) {
  due = @part_second + seconds
  whole = due.to_int_clamped(0, 100_000)
  @part_second = due - F64(whole)
  @today.advance(whole)
}
