// Runs the island's time by the browser's frames.
import ./game
import ./preferences

// How many of the island's seconds pass in one real second.
const time_scale = 80.0
const hurried_time_scale = 400.0

// The rules count whole seconds. The picture adds this, so that things glide.
var part_second = 0.0

pub live now = F64(game.today.now) + @part_second

task keep_time {
  var last_frame = await Window.next_frame()
  loop {
    frame = await Window.next_frame()

    // A hidden tab gets no frames, so a long gap counts as a short one.
    real_seconds = min(frame - last_frame, 500.0) / 1000.0
    last_frame = frame
    scale = if preferences.is_hurrying and game.is_flying { hurried_time_scale } else { time_scale }
    pass_time(real_seconds * scale)
  }
}

fn pass_time(seconds: F64) {
  due = @part_second + seconds
  whole = due.floor()
  @part_second = due - whole
  game.advance(Size(whole.to_int_clamped()))
}
