fn is_at(pixel: Pixel, x: F64, y: F64) -> Bool { pixel.distance(Pixel { x, y }) < 0.01 }

test "from overhead, north is up, east is right and height doesn't show" {
  lens = Camera { pitch: overhead_pitch }.lens(690.0, 720.0)
  expect is_at(lens.pixel(Point { east: 1_000.0, north: 2_000.0, up: 900.0 }), 445.0, 160.0)
}

test "a quarter turn brings east to the top" {
  lens = Camera { turn: pi / 2.0, pitch: overhead_pitch }.lens(690.0, 720.0)
  expect is_at(lens.pixel(Point { east: 1_000.0 }), 345.0, 260.0)
}

test "the camera pulls back for a point far out at sea, and not for one on the island" {
  overhead = Camera { pitch: overhead_pitch }
  expect overhead.zoomed_to_fit([Point { east: 2_000.0 }], 690.0, 720.0).zoom == 1.0
  far = Point { east: -9_000.0, north: 3_000.0 }
  expect 0.0 < overhead.zoomed_to_fit([far], 690.0, 720.0).lens(690.0, 720.0).pixel(far).x < 30.0
}

test "a canvas that's only 160 pixels high doesn't shrink the island to a dot" {
  pumice_green = Point { east: -1_450.0, north: -1_500.0 }
  expect Camera {}.zoomed_to_fit([pumice_green], 568.0, 160.0).zoom == 1.0
}

type Side = Int where 80 <= it <= 2_000
type Degrees = Int where 0 <= it < 360

test "on any canvas, the camera keeps a landing in view, and hardly pulls back for one on the island" (
  width: Side,
  height: Side,
  bearing: Degrees,
  turn: Degrees,
  is_overhead: Bool,
) {
  (across, down) = (F64(width), F64(height))
  start = Camera {
    turn: F64(turn).to_radians(),
    pitch: if is_overhead { overhead_pitch } else { side_pitch },
  }

  // No village's walking range reaches farther than 2,750 m from the crater.
  for meters in [2_750.0, 20_000.0] {
    landing = toward(F64(bearing).to_radians(), meters)
    fitted = start.zoomed_to_fit([landing], across, down)
    pixel = fitted.lens(across, down).pixel(landing)
    expect 0.0 < pixel.x < across and 10.0 < pixel.y < down - 10.0
    expect fitted.zoom > 0.6 * 2_750.0 / meters
  }
}
