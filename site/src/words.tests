import ./rules/wind { Wind }

test "a direction is named by the nearest of sixteen points" {
  expect compass_point(0, 5) == "N" and compass_point(-1, 50) == "N"
  expect compass_point(5, 0) == "E" and compass_point(-5, -5) == "SW"
  expect compass_point(-10, 4) == "WNW" and compass_point(4, -10) == "SSE"
}

test "a ring's reading is rough, and a flight's is to a tenth" {
  breeze = Wind { east: -45, north: 60 }
  expect wind_speed(Reading { wind: breeze, error: 2, flights: 1 }) == "7.5 m/s"
  expect wind_speed(Reading { wind: Wind { east: 30, north: 30 }, error: 7, flights: 0 })
    == "~4 m/s"
}
