import math { tau }
import ./wind { Wind }

fn degrees_between(a: Wind, b: Wind) -> F64 {
  turn = F64(a.east).atan2(F64(a.north)) - F64(b.east).atan2(F64(b.north))
  min(turn.floor_mod(tau), (-turn).floor_mod(tau)).to_degrees()
}

test "a day has mail for five different villages, and a different wind at every height" (
  number: DayNumber,
) {
  round = Round(number)
  expect Set.of(round.orders.map(order => order.village)).size == 5
  for upper in 0..layer_count {
    for lower in 0..upper {
      expect degrees_between(round.sky.winds[lower], round.sky.winds[upper]) > 20.0
    }
  }
}

test "a day is the same each time that it's made, and differs from the next" {
  expect Round(3) == Round(3)
  expect Round(3).sky != Round(4).sky
}
