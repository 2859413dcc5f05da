import test_tabs { TestColor }
import ../rules/logbook { Logbook }
import ../test_helpers/looking {
  Angle, Look, Place, first_balloon, is_red, look_from, parcel_at, post_office, real_winds,
}
import ../test_helpers/playing { launch, set_balloon, short_hop }
import ../test_helpers/saves { store_save }

with test_tabs

// Each of these sways, so it's looked for at a few pixels.
fn shows_balloon(look: Look, parcel: Place) -> Bool {
  [-2.0, 0.0, 2.0].any(right => is_red(look.color(parcel, right: right, above: 31.0)))
}

fn shows_parachute(look: Look, parcel: Place) -> Bool {
  blue = TestColor { r: 42, g: 91, b: 158, a: 255 }
  [4.0, 6.0, 8.0].any(right => look.color(parcel, right: right, above: 27.0) == blue)
}

test "the parcel leaves the post office under its balloon, and comes down under its parachute" {
  set_time_limit(120s)
  var look = look_from(each(Angle.overhead, :side, :turned))

  expect look.shows_parcel(post_office) and shows_balloon(look, post_office)
  look.tab.click("Release for Pumice Green")
  released_at = look.now
  look.watch(500ms)

  // It lets go after 259 seconds, and lands after 549.
  for is_rising in [true, true, false, false, false, false] {
    look.watch(1s)
    place = parcel_at(real_winds, first_balloon, look.now - released_at)
    expect look.shows_parcel(place) and not look.shows_parcel(post_office)
    expect shows_balloon(look, place) == is_rising
    expect shows_parachute(look, place) == (not is_rising)
  }
}

test "from the side, the trail climbs and falls through each layer in that layer's color" {
  set_time_limit(120s)
  var look = look_from(:side)
  look.tab.click("Release for Pumice Green")
  look.watch(6500ms)
  (second, third) =
    (TestColor { r: 255, g: 171, b: 94, a: 255 }, TestColor { r: 255, g: 208, b: 88, a: 255 })
  for (elapsed, color) in [(90.0, second), (155.0, third), (360.0, third), (420.0, second)] {
    expect look.color(parcel_at(real_winds, first_balloon, elapsed)) == color
  }
}

// The first balloon's way through the third layer, up and then down, as it's seen from the side.
// Nothing else moves there.
fn trail_colors(look: Look) -> List<TestColor> {
  [155.0, 360.0].map(elapsed => look.color(parcel_at(real_winds, first_balloon, elapsed)))
}

// The third layer's color is a yellow with a red of 255, and there's green grass behind it.
fn shows_faded_trail(look: Look) -> Bool { trail_colors(look).all(it => it.g < it.r < 230) }

fn shows_no_trail(look: Look) -> Bool { trail_colors(look).all(it => it.g > it.r + 30) }

test "the trail stays after the landing, fainter, until the next release" {
  set_time_limit(120s)
  var look = look_from(:side)
  look.tab.click("Release for Pumice Green")
  look.watch(7s)
  look.tab.click("Pencil in the route")
  look.watch(10s)
  expect shows_faded_trail(look)
  set_balloon(look.tab, 600, 9, 1)
  for _ in 0..2 {
    look.tab.click("Pencil in the route")
    look.watch(500ms)
    expect shows_faded_trail(look)
  }

  // It doesn't come back when that flight has landed.
  look.tab.click("Release for Pumice Green")
  for time in [500ms, 3s] {
    look.watch(time)
    expect shows_no_trail(look)
  }
}

test "the day's last trail stays through the report, and is gone at the next try or day" {
  set_time_limit(120s)
  var look = look_from(:side)
  look.tab.click("Pencil in the route")
  launches = List.filled(7, short_hop) + [launch(:pumice_green, 1_200, 5, 4)]
  store_save(look.tab, Logbook { launches })
  look.watch(1s)
  expect shows_faded_trail(look)
  look.tab.click(each("Try this day again", "Start Day 2"))
  look.watch(1s)
  expect shows_no_trail(look)
}
