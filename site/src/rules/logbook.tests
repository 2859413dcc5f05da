import ./balloon { Settings }

const hop = Settings { lift: 9, release: 2, parachute: 1 }

test "a day that's replayed from its logbook has the same flights and the same chart" (
  day_number: DayNumber,
  attempts: List<(Settings, u8)>,
  is_older_save: Bool,
  calls_it_a_day: Bool,
) {
  set_time_limit(120s)
  book = Logbook { day_number }
  var played = if is_older_save { Day.without_marks_or_tank(day_number) } else { book.replay() }
  played.advance(10_000)

  // An older save's try has had a flight.
  if is_older_save {
    expect played.release(Launch { address: played.waiting()[0], settings: hop })
    played.advance(10_000)
  }

  for (settings, choice) in attempts {
    _ = played.release(Launch { address: played.round.orders[choice % 5].village, settings })
    played.advance(10_000)
  }

  if calls_it_a_day { played.call_it_a_day() }
  saved = json.encode(book.with_moves_of(played))
  var replayed = json.decode<Logbook>(saved).replay()
  expect replayed.landed().map(it => it.track) == played.landed().map(it => it.track)
  replayed.advance(10_000)
  expect replayed.chart() == played.chart() and replayed.waiting() == played.waiting()
  expect replayed.round == played.round and replayed.gas_left() == played.gas_left()
  expect replayed.landed().map(it => it.outcome()) == played.landed().map(it => it.outcome())
  expect replayed.is_over() == played.is_over() and replayed.is_called_off == played.is_called_off
}

test "launches that the rules would refuse are left out" {
  settings = Settings { lift: 9, release: 2, parachute: 1 }
  expect Logbook { launches: [Launch { address: :ashby, settings }] }.replay().balloons_used() == 0
  too_many = List.filled(20, Launch { address: :gull_quay, settings })
  expect Logbook { launches: too_many }.replay().balloons_used() == 8
}

test "a launch that there was no gas for is left out, unless its try had no tank" {
  launches = List.filled(8, Launch { address: :gull_quay, settings: hop })
  expect Logbook { day_number: 2, launches, has_marks_and_tank: true }.replay().gas_left() == 3
  expect Logbook { day_number: 2, launches }.replay().balloons_used() == 8
}

test "an older save gets marks and a tank at its next try or day, or at once if it has no flights" {
  expect json.decode<Logbook>(`{"day_number":2,"launches":[]}`).replay().gas_left() == 39

  older = Logbook { day_number: 2, launches: [Launch { address: :gull_quay, settings: hop }] }
  today = older.replay()
  expect today.gas_left() is none and today.round.mark_on(:gull_quay) is none
  expect older.for_another_try(today).replay().gas_left() == 39
  expect older.for_next_day(today).replay().gas_left() == 41
}

test "a try that was ended with its last possible balloon up comes back as it was ended" {
  (day_number, lifts) = each((1, List.filled(8, 9)), (13, [9, 6]))
  book = Logbook { day_number }
  var played = book.replay()
  for lift in lifts {
    played.advance(10_000)
    expect played.release(Launch {
      address: :gull_quay,
      settings: Settings { ..hop, lift: balloon.Lift(lift) },
    })
  }

  played.call_it_a_day()
  replayed = book.with_moves_of(played).replay()
  expect replayed.is_called_off and not replayed.ran_out_of_gas()
}

test "the next try or day isn't called off, and nor is a save that has no flights" {
  ended = Logbook { launches: [Launch { address: :gull_quay, settings: hop }], is_called_off: true }
  today = ended.replay()
  expect today.is_over()
  for book in [
    ended.for_another_try(today),
    ended.for_next_day(today),
    Logbook { is_called_off: true },
  ] {
    var next = book.replay()
    expect next.release(ended.launches[0])
    expect book.with_moves_of(next).replay().is_under_way()
  }
}

test "calling it a day adds this try's star, unless an earlier try earned as many" {
  (best_stars, total) = each((0, 11), (1, 11), (3, 13))
  launches =
    Day(1).round.orders[..3].map(it => Launch { address: it.village, settings: it.solution })
  book = Logbook { launches, earlier_stars: 10, best_stars: Stars(best_stars) }
  expect book.total_after_calling_it_a_day(book.replay()) == total
}

test "a logbook continues a try only if that's unfinished, on its day and where its launches begin" {
  (first, second) =
    (Launch { address: :gull_quay, settings: hop }, Launch { address: :windlass, settings: hop })
  book = Logbook { launches: [first] }
  today = book.replay()
  ended = Logbook { ..book, is_called_off: true }
  for later in [book, ended, Logbook { launches: [first, second] }] {
    expect later.continues(today)
  }

  for other in [
    Logbook {},
    Logbook { launches: [second, first] },
    Logbook { ..book, day_number: 2 },
  ] {
    expect not other.continues(today)
  }

  expect not ended.continues(ended.replay())
}
