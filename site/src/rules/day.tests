fn new_try(number: DayNumber, is_older_save: Bool) -> Day {
  if is_older_save { Day.without_marks_or_tank(number) } else { Day(number) }
}

fn solution(day: Day, index: Int) -> Launch {
  order = day.round.orders[index]
  Launch { address: order.village, settings: order.solution }
}

// The quickest flight there is, which comes down close to the post office.
fn hop(day: Day) -> Launch {
  Launch { address: day.waiting()[0], settings: Settings { lift: 9, release: 2, parachute: 1 } }
}

fn fly(edit day: Day, launch: Launch) {
  expect day.release(launch)
  day.advance(10_000)
}

fn flights_by_layer(day: Day) -> List<Int> {
  day.chart().readings.map(reading => Int(reading?.flights else return -1))
}

test "the chart starts blank, and follows the first ring from the crater to where it melts" {
  var day = Day(1)
  day.advance(119)
  expect flights_by_layer(day) == [-1, -1, -1, -1, -1, -1, -1, -1, -1, -1]
  day.advance(1)
  expect flights_by_layer(day) == [-1, 0, -1, -1, -1, -1, -1, -1, -1, -1]
  day.advance(100_000)
  expect flights_by_layer(day) == [-1, 0, 0, 0, 0, 0, 0, 0, 0, -1]
}

test "a balloon measures each layer as it leaves it, and none above its release" {
  var day = new_try(5, each(false, true))
  day.advance(10_000)
  settings = Settings { lift: 5, release: 7, parachute: 1 }
  expect day.release(Launch { address: day.waiting()[0], settings })
  day.advance(59)
  expect flights_by_layer(day) == [-1, 0, 0, 0, 0, -1, -1, -1, -1, -1]
  day.advance(1)
  expect flights_by_layer(day) == [1, 0, 0, 0, 0, -1, -1, -1, -1, -1]
  day.advance(10_000)
  fly(edit day, hop(day))
  expect flights_by_layer(day) == [2, 2, 1, 1, 1, 1, 1, -1, -1, -1]
}

test "a journey is seen only as far as the layer that it's in" {
  var day = Day(1)
  settings = Settings { lift: 5, release: 2, parachute: 1 }
  expect day.release(Launch { address: day.waiting()[0], settings })

  // The balloon's legs end after 60, 123, 153 and 185 seconds, and the ring's first after 120.
  for (now, balloon_legs, ring_legs) in [
    (0, 1, 1), (59, 1, 1), (60, 2, 1), (122, 2, 2), (123, 3, 2), (184, 4, 2),
  ] {
    day.advance(Size(now - day.now))
    flight = day.aloft() else panic("it's still in the air")
    expect flight.seen.stretches == day.flights[0].track.stretches[..balloon_legs]
    expect flight.has_let_go() == (now >= 123) and day.landed().is_empty()
    expect day.first_ring().stretches == day.ring.stretches[..ring_legs]
  }
}

test "a village is served when its parcel lands, and takes no more mail" {
  var day = Day(1)
  first = solution(day, 0)
  expect day.release(first)
  expect not day.release(solution(day, 1))
  day.advance(Size(day.flights[0].track.seconds - 1))
  expect day.served_count() == 0 and day.landed().is_empty()
  day.advance(1)
  expect day.served_count() == 1 and day.aloft() is none
  expect not day.release(first)
}

test "a parcel that comes down in another village serves neither" {
  var day = Day(1)
  other = solution(day, 1)
  fly(edit day, Launch { address: day.waiting()[0], settings: other.settings })
  expect day.flights[0].outcome() == :astray(other.address)
  expect day.served_count() == 0
}

test "the day ends when the mail or the balloons run out, and misses cost stars" {
  for (misses, served, stars) in [
    (0, 5, 3), (1, 5, 3), (2, 5, 2), (4, 4, 1), (5, 3, 1), (6, 2, 0),
  ] {
    var day = Day.without_marks_or_tank(2)
    for _ in 0..misses { fly(edit day, hop(day)) }
    for i in 0..served {
      expect not day.is_over() and day.hints().is_empty()
      fly(edit day, solution(day, i))
    }

    expect day.is_over() and day.served_count() == served and day.stars() == stars
    expect day.hints() == day.round.orders[served..]
    expect not day.release(solution(day, 4))
  }
}

// The player trusts the chart, heeds the pad's warnings, and makes whichever delivery it's surest
// of.
fn best_guess(day: Day) -> Launch {
  var best = hop(day), best_odds = -F64.infinity()
  known = day.chart()
  for settings in round.every_setting() {
    if not can_spare(day, settings.lift) { continue }
    expected = forecast.forecast(known, settings)
    for address in day.waiting() {
      if day.risk(Launch { address, settings }) is not none { continue }
      leeway = 4_000.0 - F64(address.spot.squared_distance(expected.track.end)).sqrt()
      odds = leeway / F64(expected.margin + 1)
      if odds > best_odds { (best, best_odds) = (Launch { address, settings }, odds) }
    }
  }

  best
}

// No parcel gets more than its share of the gas that's left.
fn can_spare(day: Day, lift: Lift) -> Bool {
  gas = day.gas_left() else return true
  lift <= gas.ceil_div(day.waiting().size)
}

test "a careful player can deliver all the mail by the chart alone" {
  var day = new_try(each(1..=10), each(false, true))
  day.advance(10_000)
  while not day.is_over() { fly(edit day, best_guess(day)) }
  expect day.served_count() == 5
}

test "the rings chart less of the sky each day, until Day 6 starts over" {
  is_older_save = each(false, true)
  for (number, meters) in [
    (1, 2_700), (2, 2_400), (3, 2_100), (4, 1_800), (5, 1_500), (6, 2_700), (8, 2_100), (10, 1_500),
    (11, 2_700), (1_004, 1_800),
  ] {
    var day = new_try(number, is_older_save)
    day.advance(10_000)
    expect flights_by_layer(day).find_last_where(flights => flights == 0) == meters / 300 - 1
  }
}

fn launch(address: Village, meters: Int, lift: Int, parachute: Int) -> Launch {
  Launch { address, settings: Settings { release: meters / 300, lift, parachute } }
}

test "a parcel is spoiled only if it reaches its own village without meeting its mark" {
  launches: List<(Int, Launch, Harm?, flight.Outcome)> = [
    (2, launch(:windlass, 3_000, 2, 6), :late, :spoiled(:late)),
    (2, launch(:windlass, 3_000, 2, 5), none, :delivered),
    (2, launch(:gull_quay, 2_400, 5, 5), :broken, :spoiled(:broken)),
    (2, launch(:gull_quay, 2_400, 5, 6), none, :delivered),
    (2, launch(:gull_quay, 1_200, 2, 1), :broken, :astray(:saltmarsh)),
    (2, launch(:gull_quay, 600, 9, 1), :broken, :lost),
    (2, launch(:pumice_green, 2_400, 5, 5), none, :astray(:gull_quay)),
    (3, launch(:lantern_head, 900, 3, 7), none, :delivered),
    (13, launch(:pumice_green, 1_200, 5, 8), :late, :spoiled(:late)),
  ]

  for (number, sent, risk, outcome) in launches {
    var day = Day(number)
    expect day.risk(sent) == risk
    fly(edit day, sent)
    expect day.flights[0].outcome() == outcome
    expect day.can_release(sent.address) == (outcome != :delivered)
    expect day.served_count() == Int(outcome == :delivered)
  }
}

test "a release takes its lift from the tank at once, and the day ends when the last of it lands" {
  var day = Day(2)
  for gas in [30, 21, 12, 3] {
    expect day.release(hop(day)) and day.gas_left() == gas
    day.advance(10_000)
  }

  expect not day.release(launch(:pumice_green, 600, 4, 1))
  expect day.gas_left() == 3 and day.balloons_left() == 4 and day.can_release(:gull_quay)
  expect day.release(launch(:pumice_green, 600, 3, 1))
  expect day.gas_left() == 0 and not day.is_over() and not day.ran_out_of_gas()
  day.advance(10_000)
  expect day.is_over() and day.ran_out_of_gas() and not day.can_release(:gull_quay)
}

test "the gas has run out only if the tank is empty, whether or not the balloons have too" {
  for (last_lift, ran_out) in [(3, false), (4, true)] {
    var day = Day(2)
    for lift in [5, 5, 5, 5, 5, 5, 5, last_lift] { fly(edit day, launch(:windlass, 600, lift, 1)) }
    expect day.is_over() and day.ran_out_of_gas() == ran_out
  }
}

test "the play that's proved to earn three stars runs to its end" {
  expect played_perfectly(Day(each(1, 2, 13))).stars() == 3
}

test "any day's hints earn three stars on a full tank, with the spare left over" (
  number: DayNumber,
) {
  set_time_limit(120s)
  var day = Day(max(number, 2))

  // The shortest of flights can't reach the farthest village.
  var wasted = copy day
  while not wasted.is_over() {
    fly(edit wasted, launch(day.waiting()[4], 600, min(wasted.gas_left() else 0, 9), 1))
  }

  for hint in wasted.hints() {
    fly(edit day, Launch { address: hint.village, settings: hint.solution })
  }

  expect day.is_over() and day.stars() == 3 and day.has_gas_for(8)
}

test "calling it a day does nothing before the first release" {
  var day = Day(1)
  day.call_it_a_day()
  expect not day.is_under_way() and not day.is_over() and day.release(hop(day))
}

test "calling it a day ends the try, with stars for its deliveries and hints for the rest" {
  (served, stars) = each((1, 0), (2, 0), (3, 1), (4, 1))
  var day = new_try(2, each(false, true))
  for i in 0..served { fly(edit day, solution(day, i)) }
  expect day.is_under_way()
  day.call_it_a_day()
  expect day.is_over() and not day.is_under_way() and day.stars() == stars
  expect day.balloons_used() == served and day.hints() == day.round.orders[served..]
  expect not day.release(solution(day, 4))
}

test "calling it a day lands a balloon that's up, and its parcel counts" {
  var day = Day(1)
  for i in 0..2 { fly(edit day, solution(day, i)) }
  expect day.release(solution(day, 2))
  day.advance(each(0, 100))
  day.call_it_a_day()
  expect day.is_over() and day.aloft() is none and day.served_count() == 3 and day.stars() == 1
}

test "the gas hasn't run out if the player calls it a day while the last of it is up" {
  var day = Day(13)
  fly(edit day, hop(day))
  expect day.release(launch(:gull_quay, 600, 6, 1)) and day.gas_left() == 0
  day.call_it_a_day()
  expect day.is_over() and day.is_called_off and not day.ran_out_of_gas()
}
