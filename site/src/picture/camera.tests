fn is_at(pixel: Pixel, x: F64, y: F64) -> Bool { pixel.distance(Pixel { x, y }) < 0.01 }

test "from overhead, north is up, east is right and height doesn't show" {
  lens = Camera { pitch: overhead_pitch }.lens(690.0, 720.0)
  expect is_at(lens.pixel(Point { east: 1_000.0, north: 2_000.0, up: 900.0 }), 445.0, 160.0)
}

test "a quarter turn brings east to the top" {
  lens = Camera { turn: pi / 2.0, pitch: overhead_pitch }.lens(690.0, 720.0)
  expect is_at(lens.pixel(Point { east: 1_000.0 }), 345.0, 260.0)
}
