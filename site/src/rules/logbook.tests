import ./balloon { Settings }

test "a day that's replayed from its logbook has the same flights and the same chart" (
  day_number: DayNumber,
  attempts: List<(Settings, u8)>,
) {
  set_time_limit(120s)
  var played = Logbook { day_number }.replay()
  played.advance(10_000)
  for (settings, choice) in attempts {
    _ = played.release(Launch { address: played.round.orders[choice % 5].village, settings })
    played.advance(10_000)
  }

  saved = json.encode(Logbook { day_number, launches: played.launches() })
  var replayed = json.decode<Logbook>(saved).replay()
  expect replayed.landed().map(it => it.track) == played.landed().map(it => it.track)
  replayed.advance(10_000)
  expect replayed.chart() == played.chart() and replayed.waiting() == played.waiting()
}

test "launches that the rules would refuse are left out" {
  settings = Settings { lift: 9, release: 2, parachute: 1 }
  expect Logbook { launches: [Launch { address: :ashby, settings }] }.replay().balloons_used() == 0
  too_many = List.filled(20, Launch { address: :gull_quay, settings })
  expect Logbook { launches: too_many }.replay().balloons_used() == 8
}
