import test_tabs { TestColor, css }
import ../rules/balloon { Settings }
import ../rules/flight { Launch }
import ../rules/logbook { Logbook }
import ../test_helpers/looking { Angle, Look, Place, Reader, Words, look_from, read_picture }
import ../test_helpers/playing { set_balloon, text_of }
import ../test_helpers/saves { store_text }
import ./camera { Camera }
import ./lettering { Lettering }

test "a sign says whether its village is addressed, waiting, served or has no mail" {
  settings = Settings { lift: 5, release: 5, parachute: 6 }
  today = Logbook { launches: [Launch { address: :pumice_green, settings }] }.replay()
  standings = [Village.pumice_green, :gull_quay, :windlass, :ashby].map(
    it => standing_of(it, today, :gull_quay)
  )
  expect standings == [:served, :addressed, :waiting, :no_mail]
}

test "each sign is beside its own village, and gets its tick only once the parcel has landed"
    with test_tabs, Lettering = Reader {} {
  set_time_limit(120s)
  var look = look_from(:overhead)
  set_balloon(look.tab, 1_500, 5, 6)
  look.tab.click("Release for Pumice Green")

  // The flight takes 824 seconds, so it's looked at after 800 and 840.
  (red, green) =
    (TestColor { r: 211, g: 64, b: 47, a: 255 }, TestColor { r: 36, g: 112, b: 63, a: 255 })
  for (pause, first_sign, board) in [
    (10s, "✉ Pumice Green", red),
    (500ms, "✓ Pumice Green", green),
  ] {
    look.watch(pause)
    written = read_picture()
    sign = written.first_where(it => it.text == first_sign) else panic("no sign says {first_sign}")
    expect look.tab.color_at(css("canvas"), sign.x - 30.0, sign.y) == board
    for (title, east, north) in [
      (first_sign, -1_450.0, -1_500.0), ("✉ Gull Quay", 350.0, -2_300.0),
      ("✉ Great Kettle", 1_400.0, -1_200.0), ("Little Kettle", 1_850.0, -650.0),
      ("✉ Windlass", 1_650.0, 1_050.0), ("Ashby", 100.0, 2_150.0),
      ("Lantern Head", -1_600.0, 1_250.0), ("✉ Saltmarsh", -2_250.0, -250.0),
    ] {
      expect written.any(it => {
        it.text == title and look.pixels_between(it, Place { east, north }) < 80.0
      })
    }
  }
}

// On Day 3, both of the Kettles have mail.
fn look_at_day_3(angle: Angle) -> Look {
  var look = look_from(angle)
  look.tab.click("Pencil in the route")
  store_text(look.tab, `{"day_number":3}`)
  look.watch(2s)
  look
}

fn address_after_tap(look: Look, x: F64, y: F64) -> Text {
  look.tab.point_at(css("canvas"), x, y)
  look.tab.pointer_down()
  look.tab.pointer_up()
  text_of(look.tab, ".mailbag [aria-pressed=true] strong")
}

test "a tap on the side of Great Kettle that faces Little Kettle picks Great Kettle"
    with test_tabs, Lettering = Reader {} {
  set_time_limit(120s)
  look = look_at_day_3(:side)
  sign = read_picture().first_where(it => it.text == "✉ Great Kettle") else panic("it has a sign")
  (x, y) = each((sign.x + 42.0, sign.y), look.pixel(Place { east: 1_770.0, north: -1_200.0 }))
  expect address_after_tap(look, x, y) == "Great Kettle"
}

// Whether another village's sign may be in front of this pixel. It errs on the wide side.
fn is_behind_sign(written: [Words], title: Str, x: F64, y: F64) -> Bool {
  written.any(it => {
    not it.text[0].is_digit()
      and not it.text.ends_with(title)
      and (x - it.x).abs() < 4.5 * F64(it.text.char_count()) + 6.0
      and (y - it.y).abs() < 11.0
  })
}

test "a tap on a far corner of any sign picks its village" with test_tabs, Lettering = Reader {} {
  set_time_limit(300s)
  look = look_at_day_3(each(Angle.side, :turned))
  written = read_picture()
  for side in [-1.0, 1.0] {
    // Each tap is on a different village from the last, so one that does nothing is noticed.
    for title in ["Great Kettle", "Saltmarsh", "Little Kettle", "Lantern Head", "Gull Quay"] {
      sign = written.first_where(it => it.text == "✉ {title}") else panic("{title} has a sign")
      (x, y) = (sign.x + side * 3.3 * F64(sign.text.char_count()), sign.y + side * 6.0)
      if not is_behind_sign(written, title, x, y) { expect address_after_tap(look, x, y) == title }
    }
  }
}

type Side = Int where 200 <= it <= 2_000
type Degrees = Int where 0 <= it < 360
type Pitch = Int where 27 <= it <= 90

test "from any angle, a tap anywhere in a walking range picks the village that's nearest on the ground" (
  width: Side,
  height: Side,
  turn: Degrees,
  pitch: Pitch,
  bearing: Degrees,
) {
  lens = Camera { turn: F64(turn).to_radians(), pitch: F64(pitch).to_radians() }.lens(
    F64(width),
    F64(height),
  )
  for village in Village.all {
    for meters in [0.0, 200.0, 340.0, 399.0] {
      place = point_at(village.spot) + camera.toward(F64(bearing).to_radians(), meters)
      picked = village_at(lens, [], lens.pixel(place)) else panic("{village.title} wasn't picked")
      expect place.ground_distance(point_at(picked.spot)) < meters + 0.5
    }
  }
}

type Percent = Int where 10 <= it <= 100
type BoardWidth = Int where 40 <= it <= 130

test "from any angle and at any zoom, boards are apart and on the canvas, and move only for lack of room" (
  width: Side,
  height: Side,
  turn: Degrees,
  pitch: Pitch,
  zoom: Percent,
  widths: [BoardWidth; 8],
) {
  lens = Camera {
    turn: F64(turn).to_radians(),
    pitch: F64(pitch).to_radians(),
    zoom: F64(zoom) / 100.0,
  }.lens(F64(width), F64(height))

  wanted = Village.all.map(village => Sign {
    village,
    board: Patch {
      middle: sign_place(lens, village),
      width: F64(widths[Int(village)]),
      height: 19.0,
    },
  })

  placed = spread_out(wanted, lens.height)
  for sign in wanted {
    [moved] = placed.filter(it => it.village == sign.village) else panic("it has one sign")
    others = placed.filter(it => it.village != sign.village)
    expect others.all(it => are_apart(it.board, moved.board, 0.0))
    expect moved.board.middle.x == sign.board.middle.x
    expect 9.5 <= moved.board.middle.y <= F64(height) - 9.5
  }

  has_room = wanted.all(sign => {
    11.0 < sign.board.middle.y < F64(height) - 11.0
      and wanted.all(it => it == sign or are_apart(it.board, sign.board, 3.0))
  })

  if has_room { expect placed.all(it => wanted.has(it)) }
}

fn are_apart(a: Patch, b: Patch, gap: F64) -> Bool {
  (left, right) = if a.middle.x < b.middle.x { (a, b) } else { (b, a) }
  (upper, lower) = if a.middle.y < b.middle.y { (a, b) } else { (b, a) }
  left.middle.x + left.width / 2.0 + gap <= right.middle.x - right.width / 2.0
    or upper.middle.y + upper.height / 2.0 + gap <= lower.middle.y - lower.height / 2.0
}
