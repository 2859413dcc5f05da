import test_tabs { TestColor }
import ../rules/logbook { Logbook }
import ../test_helpers/looking { Place, Reader, look_from, read_picture }
import ../test_helpers/playing { launch, set_balloon }
import ../test_helpers/saves { store_save }
import ./lettering { Lettering }

with test_tabs, Lettering = Reader {}

const villager = TestColor { r: 42, g: 91, b: 158, a: 255 }

test "nothing marks a landing until it has happened, and then its parcel and its pin do" {
  set_time_limit(120s)
  var look = look_from(:overhead)
  look.tab.click("Pencil in the route")
  for (number, meters, parachute, flight, landing, pin) in [
    ("1", 1_200, 4, 7s, Place { east: -1_964.0, north: -1_289.0 }, (211, 64, 47)),
    ("2", 900, 6, 6500ms, Place { east: -2_377.2, north: 95.2 }, (163, 98, 10)),
    ("3", 1_500, 6, 10500ms, Place { east: -1_120.5, north: -1_640.2 }, (36, 112, 63)),
  ] {
    set_balloon(look.tab, meters, 5, parachute)
    look.watch(500ms)
    untouched = look.color(landing)
    look.tab.click("Release for Pumice Green")
    look.watch(1s)
    expect look.color(landing) == untouched and not read_picture().any(it => it.text == number)

    look.watch(flight - 1s)
    expect look.shows_parcel(landing)

    // The second came down 16 seconds ago, and someone from Saltmarsh is on the way to it.
    is_fetched = look.color(Place { east: -2_270.0, north: -195.0 }, above: 5.0) == villager
    expect is_fetched == (number == "2")

    // The pin is red if it was lost, amber if it went astray, and green if it was delivered.
    look.watch(3s)
    expect look.color(landing) == TestColor { r: pin.0, g: pin.1, b: pin.2, a: 255 }
    expect read_picture().any(it => it.text == number and look.pixels_between(it, landing) < 1.0)
  }
}

test "a spoiled parcel's pin is amber" {
  var look = look_from(:overhead)
  look.tab.click("Pencil in the route")
  book = Logbook {
    day_number: 2,
    launches: [launch(:gull_quay, 2_400, 5, 5)],
    has_marks_and_tank: true,
  }

  store_save(look.tab, book)
  look.watch(1s)
  expect look.color(Place { east: 311.6, north: -2_087.9 })
    == TestColor { r: 163, g: 98, b: 10, a: 255 }
}
