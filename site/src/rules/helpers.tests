import ./wind { Sky, Wind, layer_count }

// The wind blows east at 1 m/s in layer 0, north at 4 m/s in layer 1, and southwest in layer 2.
// Above that it's calm.
pub fn sample_sky() -> Sky {
  var winds = [Wind {}; layer_count]
  winds[0] = Wind { east: 10 }
  winds[1] = Wind { north: 40 }
  winds[2] = Wind { east: -63, north: -22 }
  Sky { winds }
}
