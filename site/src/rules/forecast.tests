import ./wind { Wind, layer_count }

test "a blank layer is taken as calm, and widens the margin by all that it could blow" {
  var readings: [chart.Reading?; layer_count] = [none; layer_count]
  readings[1] = chart.measure(Wind { north: 40 }, 0)
  expected = forecast(Chart { readings }, Settings { lift: 4, release: 2, parachute: 2 })

  // The parcel spends 114 seconds in the blank layer, and 115 in one that's read as 4.5 m/s.
  expect expected.track.end == Spot { east: -2_500, north: -8_000 + 45 * 115 }
  expect expected.margin == 20 * 114 + 7 * 115
}
