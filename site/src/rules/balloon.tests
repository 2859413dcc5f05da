import ./helpers { sample_sky }

test "a parcel drifts with each layer on the way up, and again on the way down" {
  flown = fly(sample_sky(), Settings { lift: 4, release: 2, parachute: 2 })
  expect flown.stretches.map(it => Int(it.leg.seconds)) == [66, 70, 45, 48]
  expect flown.seconds == 229

  // It spends 66 + 48 seconds going east at 1 m/s, and 70 + 45 going north at 4 m/s.
  expect flown.end == Spot { east: -2_500 + 1_140, north: -8_000 + 4_600 }
}

test "each notch of lift climbs faster, and each notch of parachute falls slower" {
  for layer in 0..layer_count {
    for size in 1..largest_size {
      expect climb_seconds(size + 1, layer) < climb_seconds(size, layer)
      expect fall_seconds(size + 1, layer) > fall_seconds(size, layer)
    }
  }
}

test "a layer counts as climbed only once the balloon has left its top" {
  flown = fly(sample_sky(), Settings { lift: 4, release: 2, parachute: 2 })
  expect not flown.has_climbed(1, 135) and flown.has_climbed(1, 136)
  expect not flown.has_climbed(2, 10_000)
}

// A saved flight is flown again from its settings, so these times must never change.
test "the time that each lift takes to climb to 3,000 m, and each parachute to fall from there" {
  flights = List.filled_by(9, i => fly(sample_sky(), Settings {
    lift: i + 1,
    release: 10,
    parachute: i + 1,
  }))

  expect flights.map(it => it.stretches[9].ends_at)
    == [1_923, 1_400, 1_115, 930, 800, 702, 627, 566, 516]
  expect flights.map(it => it.seconds - it.stretches[9].ends_at)
    == [230, 345, 460, 575, 690, 805, 920, 1_035, 1_150]
}
