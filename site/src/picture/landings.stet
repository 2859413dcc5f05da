// Where the day's parcels came down, and the villager who walks out to fetch the latest.
import browser
import ../rules/flight { Flight, Outcome }
import ../rules/villages
import ./brush { Brush }
import ./camera { Pixel, Point, point_at }
import ./color
import ./mail
import ./route

// These are on the day's clock.
const fetching_seconds = 200.0
const cheering_seconds = 130.0

table pin_color(outcome: Outcome) -> Str {
  :delivered                => color.post_green
  :astray(_) or :spoiled(_) => color.amber
  :lost                     => color.post_red
}

// `number` is the flight's number in the ledger. Its pin goes in once the excitement is over.
pub fn draw_pin(brush: Brush, flight: Flight, number: Int, now: F64) {
  if now - F64(flight.lands_at()) < fetching_seconds { return }
  pixel = brush.lens.pixel(route.point_on_level(flight.track.end, 0))
  brush.dot(pixel, 8.5, "white")
  brush.dot(pixel, 7.2, pin_color(flight.outcome()))
  brush.write("{number}", pixel, "700 9px system-ui, sans-serif", "white")
}

pub fn draw_arrival(brush: Brush, flight: Flight, now: F64) {
  since = now - F64(flight.lands_at())
  if since >= fetching_seconds { return }
  landing = route.point_on_level(flight.track.end, 0)
  match villages.finder_of(flight.track.end) {
    some(finder) => draw_fetching(brush, point_at(finder.spot), landing, since / fetching_seconds)
    none => draw_ripples(brush, landing, since / fetching_seconds)
  }

  if flight.outcome() == :delivered and since < cheering_seconds {
    draw_confetti(brush, point_at(flight.launch.address.spot), since / cheering_seconds)
  }
}

// The villager walks out for the first half of the time, and carries the parcel home in the second.
fn draw_fetching(brush: Brush, home: Point, landing: Point, share: F64) {
  feet = brush.lens.pixel(home + (landing - home) * (1.0 - (2.0 * share - 1.0).abs()))
  hop = 2.5 * (share * 40.0).sin().abs()
  brush.dot(Pixel { x: feet.x, y: feet.y - 4.0 - hop }, 4.0, color.post_blue)
  brush.dot(Pixel { x: feet.x, y: feet.y - 10.5 - hop }, 3.0, "#c98f63")
  overhead = Pixel { x: feet.x, y: feet.y - 13.0 - hop }
  mail.draw_parcel(brush, if share < 0.5 { brush.lens.pixel(landing) } else { overhead })
}

fn draw_ripples(brush: Brush, at: Point, share: F64) {
  for meters in [180.0, 340.0] {
    brush.trace_disc(at, 40.0 + meters * share)
    brush.stroke("rgb(255 255 255 / {1.0 - share})", 2.0)
  }

  mail.draw_parcel(brush, brush.lens.pixel(at))
}

fn draw_confetti(brush: Brush, at: Point, share: F64) {
  for i in 0..40 {
    thrown = camera.toward(F64(i) * 2.4, 300.0 + 24.0 * F64(i)) * share
    up = (1_500.0 + 400.0 * F64(i % 7)) * share * (1.0 - share)
    size = 3.2 * min(1.0, 4.0 * (1.0 - share))
    brush.dot(
      brush.lens.pixel(at + thrown.at_height(up)),
      size,
      color.layer_colors[i % color.layer_colors.size],
    )
  }
}
