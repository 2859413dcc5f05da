import math { tau }
import ./wind { Wind }

fn degrees_between(a: Wind, b: Wind) -> F64 {
  turn = F64(a.east).atan2(F64(a.north)) - F64(b.east).atan2(F64(b.north))
  min(turn.floor_mod(tau), (-turn).floor_mod(tau)).to_degrees()
}

test "a day has mail for five different villages, and a different wind at every height" (
  number: DayNumber,
) {
  round = Round.without_marks_or_tank(number)
  expect Set.of(round.orders.map(order => order.village)).size == 5
  for upper in 0..layer_count {
    for lower in 0..upper {
      expect degrees_between(round.sky.winds[lower], round.sky.winds[upper]) > 20.0
    }
  }
}

test "a day is the same each time that it's made, and differs from the next" {
  expect Round(3) == Round(3)
  expect Round.without_marks_or_tank(3) == Round.without_marks_or_tank(3)
  expect Round(3).sky != Round(4).sky
}

// A saved game is rebuilt from its day's number, so a day must never change once it has been
// published. If this file stops matching, mend the code, and don't write the file again.
const published_days: [u8] = embed "published_days.txt"

// The day's number, its air, its winds from the ground up, and then its mail. Each order has its
// solution's release, lift and parachute, and where that comes down.
fn line_for(number: DayNumber) -> Text {
  round = Round.without_marks_or_tank(number)
  winds = round.sky.winds.map(it => "{it.east},{it.north}")
  mail = round.orders.map(order => {
    Settings { release, lift, parachute } = order.solution
    landing = balloon.fly(round.sky, order.solution).end
    "{order.village.name} {release}/{lift}/{parachute} {landing.east},{landing.north}"
  })

  "{number} | {round.air.name} | {winds.join(" ")} | {mail.join(" | ")}"
}

test "Days 1 to 60, and a spread of later ones, have the wind and mail that they were published with" {
  set_time_limit(120s)
  lines = published_days.utf8_lossy().lines()
  expect lines.size == 72
  for line in lines {
    number = line.cut(' ').0.to_int() else panic("each line begins with its day")
    expect line_for(number) == line
  }
}

// The file above pins how a day is dealt. This covers the days that it doesn't list.
test "every day is dealt in the same way, from its own stream of seed 10" (number: DayNumber) {
  var rng = random.stream(10, number)
  var sky = weather.random_sky(edit rng)
  while possible_orders(sky).size < 5 { sky = weather.random_sky(edit rng) }
  var mail = possible_orders(sky)
  rng.shuffle(edit mail)

  round = Round.without_marks_or_tank(number)
  expect round.sky == sky
  expect Set.of(round.orders) == Set.of(mail[..5])
}

test "the marks and the tanks of six days" {
  days: List<(DayNumber, Int?, List<(Village, Mark)>)> = [
    (1, none, []),
    (2, 39, [(:gull_quay, :fragile(6)), (:windlass, :urgent(35))]),
    (
      3,
      41,
      [(:great_kettle, :fragile(7)), (:little_kettle, :urgent(31)), (:lantern_head, :urgent(10))],
    ),
    (12, 23, [(:pumice_green, :fragile(3)), (:great_kettle, :fragile(3))]),
    (
      13,
      15,
      [(:pumice_green, :urgent(13)), (:great_kettle, :fragile(8)), (:lantern_head, :urgent(26))],
    ),
    (50, 20, [(:great_kettle, :urgent(24)), (:little_kettle, :fragile(6))]),
  ]

  for (number, tank, marked) in days {
    round = Round(number)
    expect round.tank == tank
    expect Village.all.filter_map(village => (village, try round.mark_on(village))) == marked
  }
}

// A slow model of the marks and the tank, which tries each limit in turn and times the flights
// themselves.
data Way { settings: Settings, minutes: Int }

fn slow_ways(sky: Sky, village: Village) -> List<Way> {
  var ways = List<Way>()
  for code in 0..729 {
    settings = Settings { lift: 1 + code % 9, parachute: 1 + code / 9 % 9, release: 2 + code / 81 }
    flown = balloon.fly(sky, settings)
    if villages.finder_of(flown.end) == village {
      ways.push(Way { settings, minutes: (flown.seconds + 59) / 60 })
    }
  }

  ways
}

fn Way.meets(self, mark: Mark?) -> Bool {
  match mark {
    none => true
    some(:fragile(size)) => @settings.parachute >= size
    some(:urgent(minutes)) => @minutes <= minutes
  }
}

fn slow_mark(care: Care?, ways: [Way]) -> Mark? {
  strictest_first = match try care {
    :fragile => List.filled_by(9, i => Mark.fragile(9 - i))
    :urgent => List.filled_by(99, i => Mark.urgent(i))
  }

  strictest_first.first_where(mark => 2 * ways.count(way => way.meets(mark)) >= ways.size)
}

fn expect_like_the_model(number: DayNumber) {
  dealt = Round.without_marks_or_tank(number)
  marked = Round(number)
  expect marked.sky == dealt.sky and marked.villages() == dealt.villages()

  var tank = 30
  for _ in 2..min(number, 13) { tank -= 2 }
  for i, order in marked.orders {
    ways = slow_ways(dealt.sky, order.village)
    expect order.mark == slow_mark(goods.packed_on(number, i).care, ways)
    unspoiled = ways.filter(way => way.meets(order.mark)).map(way => way.settings)
    expect unspoiled.has(order.solution)
    expect unspoiled.all(it => it.lift >= order.solution.lift)
    tank += order.solution.lift
  }

  expect marked.tank == tank
}

test "Days 2 to 20 have the marks, solutions and tanks that a slow model gives" {
  set_time_limit(120s)
  expect_like_the_model(each(2..=20))
}

test "so does any later day" (number: DayNumber) {
  set_time_limit(120s)
  expect_like_the_model(max(number, 21))
}
