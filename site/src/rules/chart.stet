// The wind chart, which is all that the player is told about the wind.
import ./wind { Layer, Sky, Speed, Wind, layer_count, top_speed }

// How far out each of a wind's two parts may be, in tenths of a meter a second.
pub type Error = Int where 0 <= it <= top_speed

// `flights` is how many balloons have measured the layer. It's 0 if only rings have been through.
pub data Reading { wind: Wind, error: Error, flights: Size }

// A layer that nothing has passed through has no reading.
pub data Chart { readings: [Reading?; layer_count] }

// Rings are judged by eye, and each balloon's instruments sharpen the reading.
table error_after(flights: Size) -> Int {
  0    => 7
  1    => 2
  2    => 1
  else => 0
}

pub spec fn is_near(guess: Wind, actual: Wind, error: Int) -> Bool {
  -error <= guess.east - actual.east <= error and -error <= guess.north - actual.north <= error
}

pub fn measure(actual: Wind, flights: Size) -> Reading {
  claim is_near(result.wind, actual, result.error)
  claim result.flights == flights
  claim result.error == (if flights == 0 { 7 } else { max(3 - flights, 0) })

  error = error_after(flights)
  rough = Wind { east: blur(actual.east, error), north: blur(actual.north, error) }
  Reading { wind: rough, error, flights }
}

// Rounds to the coarsest step that keeps the speed within `error`.
fn blur(speed: Speed, error: Error) -> Speed {
  claim -error <= result - speed <= error

  step = 2 * error + 1
  (speed + error - (speed + error).floor_mod(step)).clamp(-top_speed, top_speed)
}

// Where the chart is blank, the best guess is a calm, and it may be out by any wind at all.
pub fn Chart.guess(self) -> Sky {
  claim every layer: Layer { result.winds[layer] == (@readings[layer]?.wind else Wind {}) }

  var winds = [Wind {}; layer_count]
  for layer in 0..layer_count {
    if @readings[layer] is some(reading) { winds[layer] = reading.wind }
  }

  Sky { winds }
}

pub fn Chart.error(self, layer: Layer) -> Error {
  // A blank layer may be out by 15 m/s, or by 2 if it's the sheltered one.
  claim result == (@readings[layer]?.error else (if layer == 0 { 20 } else { 150 }))

  @readings[layer]?.error else wind.speed_limit(layer)
}

// Each reading is as near to the real wind as it says.
pub spec fn Chart.is_true_of(self, sky: Sky) -> Bool {
  every layer: Layer {
    if @readings[layer] is some(reading) { is_near(reading.wind, sky.winds[layer], reading.error) }
  }
}
