import math { tau }
import test_tabs { TestColor }
import ../rules/helpers { sample_sky }
import ../rules/logbook { Logbook }
import ../rules/rings
import ../test_helpers/looking {
  Angle, Look, Place, Reader, is_steam, look_from, read_picture, real_winds, ring_at,
  second_day_winds,
}
import ../test_helpers/playing { five_deliveries }
import ../test_helpers/saves { store_save }
import ./lettering { Lettering }

test "each ring follows the one before it, and is gone once it reaches the top" {
  ring = rings.ring_track(sample_sky(), 3).seen_after(195)

  // The first two rings are 195 and 60 seconds old.
  aloft = rings_aloft(ring, 195.0)
  expect aloft.map(it => (it.at.east, it.at.north)) == [(0.0, 240.0), (-472.5, 315.0)]
  expect rings_aloft(ring, 241.0).map(it => it.number) == [1]
}

// Eight points on a ring of this age, or on a wider circle around it.
fn rim(age: F64, wider_by: F64 = 0.0, winds: [(F64, F64)] = real_winds) -> List<Place> {
  (middle, radius) = (ring_at(age, winds: winds), 80.0 + 6.5 * age.sqrt() + wider_by)
  List.filled_by(8, i => Place {
    east: middle.east + radius * (F64(i) * tau / 8.0).sin(),
    north: middle.north + radius * (F64(i) * tau / 8.0).cos(),
    up: middle.up,
  })
}

fn steam_at(look: Look, places: [Place]) -> Int { places.count(it => is_steam(look.color(it))) }

test "each ring is painted where the wind has carried it, from any angle"
    with test_tabs, Lettering = Reader {} {
  set_time_limit(120s)
  var look = look_from(each(Angle.overhead, :side, :turned))
  look.tab.click("Pencil in the route")
  for pause in [5s, 500ms] {
    look.watch(pause)

    // A ring leaves every 135 seconds. This takes all but the one that's forming or melting.
    youngest = 25.0 + (look.now - 25.0).floor_mod(135.0)
    for older in 0..6 {
      age = youngest + 135.0 * F64(older)

      // A sign or the balloon may be in front of a ring, and another ring beside it.
      expect steam_at(look, rim(age)) >= 6
      expect steam_at(look, rim(age, wider_by: 220.0)) <= 2
    }
  }
}

test "when a new day starts with no reload, the rings ride its wind and melt at its height"
    with test_tabs, Lettering = Reader {} {
  set_time_limit(120s)
  var look = look_from(each(Angle.side, :turned))
  look.tab.click("Pencil in the route")
  store_save(look.tab, Logbook { launches: five_deliveries })
  look.watch(1s)
  expect read_picture().any(it => it.text == "2,700")
  look.tab.click("Start Day 2")
  look.now = 420.0

  // This is the fourth ring's shadow, which no house hides. In a second it has moved on.
  look.watch(2_500ms)
  below = rim(look.now - 405.0, winds: second_day_winds).map(it => Place { ..it, up: 0.0 })
  shaded = below.map(it => look.color(it).g)
  look.watch(1s)
  expect List.filled_by(8, i => look.color(below[i]).g - shaded[i]).count(it => it > 5) >= 6

  look.watch(4s)
  youngest = 25.0 + (look.now - 25.0).floor_mod(135.0)
  for older in 0..5 {
    expect steam_at(look, rim(youngest + 135.0 * F64(older), winds: second_day_winds)) >= 6
  }

  // The first two heights show that the rings go N and then WNW.
  labels = read_picture().filter(it => it.text[0].is_digit())
  expect labels[..2].map(it => it.text) == ["600", "900"] and labels.last()?.text == "2,400"
  for label in labels {
    meters = label.text.replace(",", "").to_float() else panic("{label.text} is a height")
    expect look.pixels_between(label, ring_at((meters - 300.0) * 0.4, winds: second_day_winds))
      < 25.0
  }
}

test "a ring's shadow is on the ground right below it" with test_tabs {
  var look = look_from(:side)
  look.tab.click("Pencil in the route")
  look.watch(500ms)

  // This is the third ring. In a second it has moved on, and the next hasn't yet come.
  below = rim(look.now - 270.0).map(it => Place { ..it, up: 0.0 })
  shaded = below.map(it => look.color(it).g)
  look.watch(1s)
  for i, place in below { expect look.color(place).g > shaded[i] + 5 }
}

test "the dotted thread runs along the rings' way, and no higher than the first has risen"
    with test_tabs, Lettering = Reader {} {
  var look = look_from(:side)

  // The first ring is 580 seconds old, and will be in the layer below 2,700 m from 840 to 960.
  dots = List.filled_by(16, i => ring_at(900.0 + F64(i)))
  expect not dots.any(it => is_violet(look.color(it)))
  look.watch(5s)
  expect dots.any(it => is_violet(look.color(it)))
}

fn is_violet(color: TestColor) -> Bool { color.r > color.g + 10 and color.b > 230 }
