// The forecast, as it's penciled over the island.
import browser
import ../rules/chart { Chart }
import ../rules/forecast { Forecast }
import ./brush { Brush }
import ./camera { Pixel, Point, point_at }
import ./color
import ./route
import ./terrain

const points_on_a_side = 24

// The square in which the parcel will come down. It's draped over the volcano, as a landing there
// would be.
pub fn draw_square(brush: Brush, expected: Forecast) {
  if expected.is_hopeless() { return }
  center = point_at(expected.track.end)
  var corner = Point { east: 1.0, north: 1.0 } * (F64(expected.margin) / 10.0)
  var outline = List<Point>()
  for _ in 0..4 {
    next = Point { east: corner.north, north: -corner.east }
    for i in 0..points_on_a_side {
      along = corner + (next - corner) * (F64(i) / F64(points_on_a_side))
      outline.push(terrain.on_ground(center + along))
    }

    corner = next
  }

  brush.trace(outline)
  brush.pen.close_path()
  brush.fill("rgb(36 50 77 / 0.1)")
  brush.stroke("rgb(36 50 77 / 0.75)", 1.2, dashes: [5.0, 4.0])
}

// The route runs straight up and down through an uncharted layer, with a question mark.
pub fn draw_route(brush: Brush, expected: Forecast, known: Chart, seconds: F64) {
  segments = route.whole(expected.track)
  for segment in segments {
    brush.line([segment.from, segment.to], "rgb(255 255 255 / 0.5)", 3.6)
  }

  // The dashes creep along, to show which way the parcel will go.
  brush.pen.line_dash_offset = -seconds * 10.0
  for segment in segments {
    brush.line([segment.from, segment.to], color.ink, 1.5, dashes: [4.0, 5.0])
  }

  brush.pen.line_dash_offset = 0

  for segment in segments {
    if segment.is_rising and known.readings[segment.layer] is none {
      middle = brush.lens.pixel(segment.from + (segment.to - segment.from) * 0.75)
      brush.dot(middle, 6.5, color.ink)
      brush.write("?", middle, "700 10px system-ui, sans-serif", "white")
    }
  }

  release = brush.lens.pixel(segments[segments.size / 2].from)
  brush.dot(release, 5.0, "white")
  brush.dot(release, 3.2, color.ink)
}

pub fn draw_cross(brush: Brush, expected: Forecast) {
  Pixel { x, y } = brush.lens.pixel(route.point_on_level(expected.track.end, 0))
  brush.pen.begin_path()
  for slope in [-4.5, 4.5] {
    brush.pen.move_to(x - 6.0, y - slope)
    brush.pen.line_to(x + 6.0, y + slope)
  }

  brush.stroke("white", 6.5)
  brush.stroke(color.ink, 3.0)
}
