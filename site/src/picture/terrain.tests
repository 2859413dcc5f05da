test "nobody's walking range reaches the sea" {
  for village in Village.all {
    for degrees in 0..360 {
      edge =
        point_at(village.spot) + toward(F64(degrees).to_radians(), F64(villages.walking_meters))
      expect meters_inland(edge) > 0.0
    }
  }
}

test "the ground rises only on the volcano" {
  expect on_ground(Point { east: 800.0, up: 50.0 }).up == 0.0
  expect on_ground(Point { north: -650.0 }).up == 85.0
  expect on_ground(Point {}).up == 800.0
}
