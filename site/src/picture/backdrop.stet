// The sky and the sea. `evening` runs from 0 at the start of the day to 1 at its end.
import browser
import ./brush { Brush }
import ./camera { Pixel, Point, toward }
import ./color { Color, hex }
import ./terrain

pub const sea_level = -90.0

pub fn draw(brush: Brush, evening: F64, seconds: F64) {
  lens = brush.lens

  // The horizon slides off the top of the picture as the camera goes overhead.
  distance = 3_700.0 / max(lens.height_squash, 0.05)
  horizon = lens.center.y - distance * lens.ground_squash * lens.scale
  if horizon > 0.0 {
    wash(brush, 0.0, horizon, [
      hex(0x2f6fbd).mix(hex(0x3b3f86), evening),
      hex(0x6aaee0).mix(hex(0xb9719b), evening),
      hex(0xfbe3c4).mix(hex(0xffb56b), evening),
    ])
    draw_sun(brush, horizon, evening)
  }

  wash(brush, max(horizon, 0.0), lens.height, [
    hex(0x62b4cf).mix(hex(0x8a8fb4), evening),
    hex(0x2587b0).mix(hex(0x2f6d9c), evening),
    hex(0x165f8f).mix(hex(0x1c4675), evening),
  ])
  draw_waves(brush, horizon, seconds)
}

fn wash(brush: Brush, top: F64, bottom: F64, colors: [Color]) {
  gradient = brush.pen.create_linear_gradient(0, top, 0, bottom)
  for i, color in colors {
    gradient.add_color_stop(F64(i) / F64(colors.size - 1), color.css())
  }

  brush.pen.fill_style = gradient
  brush.pen.fill_rect(0, top, brush.lens.width, bottom - top + 1.0)
}

fn draw_sun(brush: Brush, horizon: F64, evening: F64) {
  scale = brush.lens.scale
  sun = Pixel {
    x: brush.lens.width * (0.86 - 0.72 * evening),
    y: horizon - (100.0 + 8_000.0 * evening * (1.0 - evening)) * scale,
  }

  for radius in [740.0, 500.0, 340.0] { brush.dot(sun, radius * scale, "rgb(255 240 200 / 0.16)") }
  brush.dot(sun, 230.0 * scale, hex(0xfff8e0).mix(hex(0xffe2a0), evening).css())
}

// The glints swell and fade where they are, so they give no hint of the wind.
fn draw_waves(brush: Brush, horizon: F64, seconds: F64) {
  brush.pen.begin_path()
  for i in 0..170 {
    at = toward(F64(i) * 2.399, 3_200.0 + F64(i) * 24.0).at_height(sea_level)
    pixel = brush.lens.pixel(at)
    length = 90.0 * brush.lens.scale * (seconds * 0.6 + F64(i * i)).sin()
    if length <= 0.0 or pixel.y < horizon + 4.0 or terrain.meters_inland(at) > -380.0 { continue }
    brush.pen.move_to(pixel.x - length, pixel.y)
    brush.pen.quadratic_curve_to(pixel.x, pixel.y + length * 0.4, pixel.x + length, pixel.y)
  }

  brush.stroke("rgb(255 255 255 / 0.3)", 1.3)
}
