test "villagers walk 400 m for a parcel, and not a step more" {
  expect finder_of(Spot { east: 1_000 + 2_400, north: 21_500 + 3_200 }) == Village.ashby
  expect finder_of(Spot { east: 1_000 + 2_400, north: 21_500 + 3_201 }) is none
}

test "between the two Kettles, the nearer gets the parcel, and a tie goes to Great Kettle" {
  expect finder_of(Spot { east: 16_249, north: -9_250 }) == Village.great_kettle
  expect finder_of(Spot { east: 16_250, north: -9_250 }) == Village.great_kettle
  expect finder_of(Spot { east: 16_251, north: -9_250 }) == Village.little_kettle
}

test "a parcel in the crater or far out at sea is lost" {
  expect finder_of(Spot {}) is none
  expect finder_of(Spot { east: -900_000, north: 900_000 }) is none
  expect finder_of(Spot { east: Int.min_value(), north: Int.max_value() }) is none
}

// Who got a saved parcel is worked out again from these, so they must never change.
test "the villages are where they were published" {
  expect Village.all.map(it => (it.spot.east, it.spot.north)) == [
    (-14_500, -15_000), (3_500, -23_000), (14_000, -12_000), (18_500, -6_500),
    (16_500, 10_500), (1_000, 21_500), (-16_000, 12_500), (-22_500, -2_500),
  ]
}
