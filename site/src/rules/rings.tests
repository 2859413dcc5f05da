import ./helpers { sample_sky }

test "a ring starts at the crater, above the lowest layer, and drifts with each layer in turn" {
  ring = ring_track(sample_sky(), 3)
  expect ring.stretches.map(it => it.to)
    == [Spot { north: 4_800 }, Spot { east: -7_560, north: 2_160 }]
  expect not ring.has_climbed(0, 10_000)
}
