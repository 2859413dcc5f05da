import ./rules/logbook { Logbook }
import ./rules/round { DayNumber }
import ./rules/wind { Wind }

test "a direction is named by the nearest of sixteen points" {
  expect compass_point(0, 5) == "N" and compass_point(-1, 50) == "N"
  expect compass_point(5, 0) == "E" and compass_point(-5, -5) == "SW"
  expect compass_point(-10, 4) == "WNW" and compass_point(4, -10) == "SSE"
}

test "a ring's reading is rough, and a flight's is to a tenth" {
  breeze = Wind { east: -45, north: 60 }
  expect wind_speed(Reading { wind: breeze, error: 2, flights: 1 }) == "7.5 m/s"
  expect wind_speed(Reading { wind: Wind { east: 30, north: 30 }, error: 7, flights: 0 })
    == "~4 m/s"
}

// A page test reads every kind of space as a plain one, so this is tested here.
fn showing_ties(sentence: Str) -> Text { sentence.replace("\u{a0}", "_") }

test "a number is tied to its unit, so that a line can't break between them" {
  var today = Logbook {}.replay()
  today.advance(10_000)
  chosen = Settings { lift: 5, release: 4, parachute: 4 }
  expect showing_ties(outlook(today.forecast(chosen), :pumice_green))
    == "The chart says 540_m NW of Pumice Green, give or take 570_m each way."
  expect showing_ties(settings(chosen)) == "1,200_m · 5_kg · 4_m²"
  expect showing_ties(limit(:fragile(6))) == "Fragile: 6_m² or more"
  expect showing_ties(limit(:urgent(35))) == "Urgent: 35_min"
  expect showing_ties(caution(:urgent(35), chosen, none)) == "Takes 10_min."

  expect today.release(Launch { address: :pumice_green, settings: chosen })
  expect showing_ties(news(today, true)) == "The parcel for Pumice Green is climbing to 1,200_m…"
  today.advance(10_000)
  expect showing_ties(news(today, true)) == "Lost in the wilds, 560_m WNW of Pumice Green."
  expect showing_ties(summary(today)).ends_with(": 0_delivered, 1_lost.")
}

test "by a sure chart, the note warns just when the parcel goes astray, and names who gets it" (
  day_number: DayNumber,
  choice: u8,
) {
  set_time_limit(120s)

  // Three flights to the top make the whole chart exact. On the least lift, they leave enough in
  // the smallest tank for any setting.
  var today = Logbook { day_number }.replay()
  for _ in 0..3 {
    survey = Settings { lift: 1, release: 10, parachute: 4 }
    expect today.release(Launch { address: today.waiting()[0], settings: survey })
    today.advance(10_000)
  }

  address = today.waiting()[choice % today.waiting().size]
  for chosen in round.every_setting() {
    var flown = copy today
    expect flown.release(Launch { address, settings: chosen })
    flown.advance(10_000)
    flight = flown.landed()[3]
    warning = match flight.outcome() {
      :astray(finder) => " {finder.title} would get it there."
      :delivered | :spoiled(_) | :lost => ""
    }

    expect outlook(today.forecast(chosen), address)
      == "The chart is sure that it will land {whereabouts(flight.track.end, address)}.{warning}"
  }
}

test "by a rough chart, the note names whoever is at the cross, unless it could land anywhere" (
  day_number: DayNumber,
  address: Village,
) {
  set_time_limit(120s)
  today = Logbook { day_number }.replay()
  for chosen in round.every_setting() {
    expected = today.forecast(chosen)
    note = outlook(expected, address)
    for village in Village.all {
      expect note.ends_with(" {village.title} would get it there.")
        == (not note.starts_with("It could land anywhere.")
          and village != address
          and villages.finder_of(expected.track.end) == village)
    }
  }
}
