// The balloon, its parcel and the parachute.
import browser
import math { pi, tau }
import ../rules/balloon { Lift, Parachute }
import ../rules/flight { Aloft, Flight }
import ./brush { Brush }
import ./camera { Pixel, Point }
import ./color
import ./route { Segment }
import ./terrain

// How long the shreds of a balloon show after it has let go and burst, on the day's clock.
const burst_seconds = 50.0

pub fn draw_tethered(brush: Brush, lift: Lift, seconds: F64) {
  hang_at(
    brush,
    route.point_on_level(balloon.post_office, 0),
    seconds,
    () => draw_balloon(brush, lift),
  )
}

pub fn draw_flight(brush: Brush, flight: Aloft, now: F64, seconds: F64) {
  elapsed = now - F64(flight.released_at)
  trail = route.traveled(flight.seen.stretches, elapsed)
  latest = trail.last() else return
  draw_trail(brush, trail)

  below = terrain.on_ground(latest.to)
  brush.disc(below, 70.0, "rgb(20 40 50 / 0.4)")
  brush.line([below, latest.to], "rgb(255 255 255 / 0.7)", 1.0, dashes: [2.0, 3.0])

  settings = flight.launch.settings
  if latest.is_rising {
    hang_at(brush, latest.to, seconds, () => draw_balloon(brush, settings.lift))
  } else {
    falling_for = elapsed - F64(flight.seen.stretches[settings.release - 1].ends_at)
    draw_burst(brush, trail[settings.release - 1].to, falling_for / burst_seconds)
    opened = min(0.2 + falling_for / 20.0, 1.0)
    hang_at(brush, latest.to, seconds, () => draw_parachute(brush, settings.parachute, opened))
  }
}

// The trail of a flight that's over.
pub fn draw_faded_trail(brush: Brush, flight: Flight) {
  brush.pen.global_alpha = 0.7
  draw_trail(brush, route.whole(flight.track))
  brush.pen.global_alpha = 1.0
}

fn draw_trail(brush: Brush, trail: [Segment]) {
  for segment in trail {
    brush.line([segment.from, segment.to], "rgb(28 52 88 / 0.45)", 4.5)
  }

  for segment in trail {
    brush.line([segment.from, segment.to], color.layer_colors[segment.layer], 2.5)
  }
}

// Draws the parcel at `at`, swaying under whatever `draw_carrier` draws above the origin.
fn hang_at(brush: Brush, at: Point, seconds: F64, draw_carrier: fn()) {
  pixel = brush.lens.pixel(at)
  size = max(brush.lens.scale * 10.0, 0.7)
  brush.pen.save()
  brush.pen.translate(pixel.x, pixel.y)
  brush.pen.scale(size, size)
  brush.pen.rotate(0.08 * (seconds * 2.2).sin())
  draw_carrier()
  draw_parcel(brush, Pixel { x: 0.0, y: 0.0 })
  brush.pen.restore()
}

pub fn draw_parcel(brush: Brush, foot: Pixel) {
  brush.pen.begin_path()
  brush.pen.rect(foot.x - 5.0, foot.y - 8.0, 10, 8)
  brush.fill("#dfae6c")
  brush.pen.move_to(foot.x, foot.y - 8.0)
  brush.pen.line_to(foot.x, foot.y)
  brush.stroke("#6d4423", 1.0)
}

fn draw_cords(brush: Brush, spread: F64, top: F64) {
  brush.pen.begin_path()
  for share in [-1.0, -0.35, 0.35, 1.0] {
    brush.pen.move_to(0, -8)
    brush.pen.line_to(spread * share, top)
  }

  brush.stroke(color.ink, 0.6)
}

fn draw_balloon(brush: Brush, lift: Lift) {
  radius = 8.0 + F64(lift)
  middle = -14.0 - radius * 1.35
  draw_cords(brush, radius * 0.45, middle + radius)

  // Each stripe is a narrower copy of the whole envelope.
  for (width, stripe) in [(1.0, color.post_red), (0.66, color.paper), (0.26, color.post_red)] {
    half = radius * width
    brush.pen.begin_path()
    brush.pen.ellipse(0, middle, half, radius, 0, pi, tau)
    brush.pen.quadratic_curve_to(half, middle + radius * 0.7, half * 0.2, middle + radius * 1.35)
    brush.pen.line_to(-half * 0.2, middle + radius * 1.35)
    brush.pen.quadratic_curve_to(-half, middle + radius * 0.7, -half, middle)
    brush.fill(stripe)
    if width == 1.0 { brush.stroke("#7d2016", 1.0) }
  }
}

fn draw_parachute(brush: Brush, parachute: Parachute, opened: F64) {
  radius = 8.0 + 1.5 * F64(parachute)
  hem = -16.0 - radius * 0.6
  draw_cords(brush, radius * opened, hem)
  for (width, stripe) in [(1.0, color.paper), (0.68, color.post_blue), (0.26, color.paper)] {
    brush.pen.begin_path()
    brush.pen.ellipse(0, hem, radius * width * opened, radius * 0.8, 0, pi, tau)
    brush.pen.close_path()
    brush.fill(stripe)
    if width == 1.0 { brush.stroke(color.ink, 1.0) }
  }
}

fn draw_burst(brush: Brush, at: Point, share: F64) {
  if share >= 1.0 { return }
  pixel = brush.lens.pixel(at)
  reach = 8.0 + 30.0 * share.sqrt()
  for i in 0..12 {
    angle = F64(i) * tau / 12.0
    shred = Pixel { x: pixel.x + reach * angle.cos(), y: pixel.y - 28.0 + reach * angle.sin() }
    brush.dot(shred, 3.5 * (1.0 - share), if i % 2 == 0 { color.post_red } else { color.paper })
  }
}
