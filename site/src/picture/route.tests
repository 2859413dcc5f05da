import ../rules/balloon { Settings }
import ../rules/helpers { sample_sky }
import ../rules/rings

test "a ring is drawn where the wind has taken it, from the crater up" {
  ring = rings.ring_track(sample_sky(), 3).stretches
  expect traveled(ring, 0.0).map(it => it.to) == [Point { up: 800.0 }]

  // Half way through layer 1, it has gone north at 4 m/s for 60 seconds.
  expect traveled(ring, 60.0).map(it => it.to) == [Point { north: 240.0, up: 1_015.0 }]
  expect traveled(ring, 9_999.0).last()?.to == Point { east: -756.0, north: 216.0, up: 1_660.0 }
}

test "a parcel's route ends on the ground, even on the side of the volcano" {
  flown = balloon.fly(sample_sky(), Settings { lift: 4, release: 2, parachute: 2 })
  end = whole(flown)[3].to
  expect end.ground_distance(Point { east: -136.0, north: -340.0 }) < 0.01
  expect end.up.is_near(417.0, 1.0)
}
