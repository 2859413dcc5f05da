// Helpers for the tests that read the canvas. They work out for themselves where things should be
// on Days 1 and 2, and share no code with the rules or the picture.
import browser
import test_tabs { BrowserTab, TestColor, css, wait }
import ../picture/lettering { Lettering }
import ./playing { open_game }

// In meters from the foot of the crater. `up` is the height at which it's drawn.
pub data Place { east: F64, north: F64, up: F64 = 0.0 }

pub const post_office = Place { east: -250.0, north: -800.0 }

// Day 1's winds from the ground up, in meters a second east and north.
pub const real_winds: List<(F64, F64)> = [
  (-1.1, -1.4), (-4.8, 5.2), (-6.9, 1.6), (0.3, -9.1), (7.6, -1.7),
  (5.2, -7.1), (3.6, 6.4), (8.1, 3.2), (0.0, 11.1), (-7.8, -2.8),
]

pub const second_day_winds: List<(F64, F64)> = [
  (-0.9, -1.2), (0.7, 6.3), (-7.9, 3.9), (-7.0, -2.3), (4.5, -9.1),
  (-1.4, -10.1), (6.4, 7.9), (9.8, -4.4), (9.3, 1.6), (-5.6, 10.6),
]

fn drawn_height(level: Int) -> F64 {
  if level == 0 { 0.0 } else { 370.0 + 430.0 * F64(level) }
}

// Each step is the level that it goes to, and the seconds that it takes.
fn drift(
  winds: [(F64, F64)],
  start: Place,
  first_level: Int,
  steps: [(Int, Int)],
  elapsed: F64,
) -> Place {
  var place = Place { ..start, up: drawn_height(first_level) }, level = first_level, left = elapsed
  for (next, seconds) in steps {
    spent = min(left, F64(seconds))
    (east, north) = winds[min(level, next)]
    place.east += east * spent
    place.north += north * spent
    place.up += (drawn_height(next) - drawn_height(level)) * spent / F64(seconds)
    (level, left) = (next, left - spent)
  }

  place
}

pub fn ring_at(age: F64, winds: [(F64, F64)] = real_winds) -> Place {
  drift(winds, Place { east: 0.0, north: 0.0 }, 1, List.filled_by(8, i => (i + 2, 120)), age)
}

// The steps of the balloon that the launch pad starts with: 1,200 m, 5 kg and 4 m².
pub const first_balloon: List<(Int, Int)> = [
  (1, 60), (2, 63), (3, 66), (4, 70), (3, 65), (2, 70), (1, 75), (0, 80),
]

pub fn parcel_at(winds: [(F64, F64)], steps: [(Int, Int)], elapsed: F64) -> Place {
  drift(winds, post_office, 0, steps, elapsed)
}

// `turn` and `pitch` are in radians.
pub table Angle | turn: F64 | pitch: F64 {
  overhead      | 0.0       | 1.5707963
  side          | 0.0       | 0.48
  turned        | 0.6       | 0.48
}

// A tab whose camera has settled. `now` is the day's clock, as the canvas last showed it.
pub data Look { tab: BrowserTab, angle: Angle, width: F64, height: F64, now: F64 }

pub fn look_from(angle: Angle) -> Look {
  tab = open_game()
  if angle == :overhead { tab.click("Map") }
  if angle == :turned {
    tab.point_at(css("canvas"), 300.0, 300.0)
    tab.pointer_down()
    tab.point_at(css("canvas"), 400.0, 300.0)
    tab.pointer_up()
  }

  box = tab.bounding_box(css("canvas"))
  var look = Look { tab, angle, width: box.width, height: box.height, now: 420.0 }
  look.watch(2s)
  look
}

// The island's clock runs 80 times as fast as a real one.
pub fn Look.watch(edit self, time: Duration) {
  wait(time)
  @now += F64(time.ms()) * 0.08
}

pub fn Look.pixel(self, place: Place) -> (F64, F64) {
  scale = @width / 6_900.0
  (turn, pitch) = (@angle.turn, @angle.pitch)
  across = place.east * turn.cos() - place.north * turn.sin()
  away = place.east * turn.sin() + place.north * turn.cos()
  (
    @width / 2.0 + across * scale,
    @height * (0.5 + 0.22 * pitch.cos()) - (away * pitch.sin() + place.up * pitch.cos()) * scale,
  )
}

// `right` and `above` are in pixels.
pub fn Look.color(self, place: Place, right: F64 = 0.0, above: F64 = 0.0) -> TestColor {
  (x, y) = @pixel(place)
  @tab.color_at(css("canvas"), x + right, y - above)
}

pub fn is_ink(color: TestColor) -> Bool { color.r < 70 and color.g < 80 and color.b < 110 }
pub fn is_red(color: TestColor) -> Bool { color.r > 180 and color.g < 110 and color.b < 90 }

// Steam runs from white to a pale blue shade. The sky is never this blue where it is this pale.
pub fn is_steam(color: TestColor) -> Bool { color.r > 195 and color.b > 229 }

// A parcel stands on its place. This reads it just to the left of its string.
pub fn Look.shows_parcel(self, place: Place) -> Bool {
  @color(place, right: -2.5, above: 4.0) == TestColor { r: 223, g: 174, b: 108, a: 255 }
}

pub data Words { text: Text, x: F64, y: F64 }

// Takes what the picture writes, and leaves it unpainted.
pub data Reader {}

pub Reader is Lettering {
  fn write(
    self,
    _pen: CanvasRenderingContext2D,
    _text: Str,
    _x: F64,
    _y: F64,
    _is_outlined: Bool,
  ) {}
}

// All that's written in the picture as it stands. The test needs `Lettering = Reader {}`.
pub fn read_picture() -> List<Words> {
  earlier = Lettering.write.calls.size

  // Even the shortest wait draws a few frames, which are all alike.
  wait(1ms)
  var written = List<Words>()
  for call in Lettering.write.calls[earlier..] {
    words = Words { text: call.args.text, x: call.args.x, y: call.args.y }
    if not written.has(words) { written.push(words) }
  }

  written
}

pub fn Look.pixels_between(self, words: Words, place: Place) -> F64 {
  (x, y) = @pixel(place)
  (words.x - x).hypot(words.y - y)
}
