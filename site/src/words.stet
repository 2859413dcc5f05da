// Puts the game's numbers into words.
import ./rules/chart { Reading }
import ./rules/wind { Level, meters_per_layer }

const compass_points = [
  "N", "NNE", "NE", "ENE", "E", "ESE", "SE", "SSE", "S", "SSW", "SW", "WSW", "W", "WNW", "NW",
  "NNW",
]

// Degrees clockwise from north.
pub fn bearing(east: Int, north: Int) -> F64 {
  F64(east).atan2(F64(north)).to_degrees().floor_mod(360.0)
}

pub fn compass_point(east: Int, north: Int) -> Str {
  compass_points[(bearing(east, north) / 22.5).round().to_int_clamped(0, 16) % 16]
}

pub fn height(level: Level) -> Text { "{(level * meters_per_layer).with_commas()} m" }

// A speed that was judged from the rings doesn't deserve a decimal place.
pub fn wind_speed(reading: Reading) -> Text {
  speed = F64(reading.wind.east).hypot(F64(reading.wind.north)) / 10.0
  if reading.flights == 0 { "~{speed.to_fixed(0)} m/s" } else { "{speed.to_fixed(1)} m/s" }
}

pub fn source(reading: Reading) -> Text {
  if reading.flights == 0 { "rings" } else { reading.flights.with_noun("flight", "flights") }
}
