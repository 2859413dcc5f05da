test "a reading sharpens with each flight, and is exact after three" {
  actual = Wind { east: -63, north: 23 }
  expect measure(actual, 0).wind == Wind { east: -60, north: 30 }
  expect measure(actual, 1).wind == Wind { east: -65, north: 25 }
  expect measure(actual, 2).wind == Wind { east: -63, north: 24 }
  expect measure(actual, 3).wind == actual
}
