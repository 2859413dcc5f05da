import math { tau }
import ./wind { Wind }

fn degrees_between(a: Wind, b: Wind) -> F64 {
  turn = F64(a.east).atan2(F64(a.north)) - F64(b.east).atan2(F64(b.north))
  min(turn.floor_mod(tau), (-turn).floor_mod(tau)).to_degrees()
}

test "a day has mail for five different villages, and a different wind at every height" (
  number: DayNumber,
) {
  round = Round(number)
  expect Set.of(round.orders.map(order => order.village)).size == 5
  for upper in 0..layer_count {
    for lower in 0..upper {
      expect degrees_between(round.sky.winds[lower], round.sky.winds[upper]) > 20.0
    }
  }
}

test "a day is the same each time that it's made, and differs from the next" {
  expect Round(3) == Round(3)
  expect Round(3).sky != Round(4).sky
}

// A saved game is rebuilt from its day's number, so a day must never change once it has been
// published. If this file stops matching, mend the code, and don't write the file again.
const published_days: [u8] = embed "published_days.txt"

// The day's number, its air, its winds from the ground up, and then its mail. Each order has its
// solution's release, lift and parachute, and where that comes down.
fn line_for(number: DayNumber) -> Text {
  round = Round(number)
  winds = round.sky.winds.map(it => "{it.east},{it.north}")
  mail = round.orders.map(order => {
    Settings { release, lift, parachute } = order.solution
    landing = balloon.fly(round.sky, order.solution).end
    "{order.village.name} {release}/{lift}/{parachute} {landing.east},{landing.north}"
  })

  "{number} | {round.air.name} | {winds.join(" ")} | {mail.join(" | ")}"
}

test "Days 1 to 60, and a spread of later ones, have the wind and mail that they were published with" {
  set_time_limit(120s)
  lines = published_days.utf8_lossy().lines()
  expect lines.size == 72
  for line in lines {
    number = line.cut(' ').0.to_int() else panic("each line begins with its day")
    expect line_for(number) == line
  }
}

// The file above pins how a day is dealt. This covers the days that it doesn't list.
test "every day is dealt in the same way, from its own stream of seed 10" (number: DayNumber) {
  var rng = random.stream(10, number)
  var sky = weather.random_sky(edit rng)
  while possible_orders(sky).size < 5 { sky = weather.random_sky(edit rng) }
  var mail = possible_orders(sky)
  rng.shuffle(edit mail)

  round = Round(number)
  expect round.sky == sky
  expect Set.of(round.orders) == Set.of(mail[..5])
}
