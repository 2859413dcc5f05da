// The steam rings, and the thread that shows where they've been.
import browser
import math { tau }
import ../rules/track { Sighting }
import ./brush { Brush }
import ./camera { Point, toward }
import ./color
import ./route

const seconds_between_rings = 135.0
const puffs_in_a_ring = 26

// `now` is on the day's clock, which started with the first ring.
pub fn draw_shadows(brush: Brush, ring: Sighting, now: F64) {
  for steam in rings_aloft(ring, now) {
    brush.trace_disc(steam.at.at_height(0.0), steam.radius)
    brush.stroke("rgb(20 50 60 / {0.13 * steam.opacity})", 60.0 * brush.lens.scale)
    brush.line(
      [steam.at, steam.at.at_height(0.0)],
      "rgb(255 255 255 / {0.22 * steam.opacity})",
      1.0,
    )
  }
}

pub fn draw_thread(brush: Brush, thread: [route.Segment]) {
  for segment in thread {
    brush.line([segment.from, segment.to], color.layer_colors[segment.layer], 2.2, dashes: [
      0.1, 5.0,
    ])
  }
}

pub fn draw_rings(brush: Brush, ring: Sighting, now: F64) {
  for steam in rings_aloft(ring, now) { draw_ring(brush, steam, now) }
}

// `number` counts the day's rings, and gives each its own shape.
data Ring { number: Int, at: Point, radius: F64, opacity: F64 }

// The youngest comes first, since it's the lowest.
fn rings_aloft(ring: Sighting, now: F64) -> List<Ring> {
  var aloft = List<Ring>()
  for number in reverse 0..=(now / seconds_between_rings).to_int_clamped() {
    age = now - F64(number) * seconds_between_rings
    seconds_left = F64(ring.seconds) - age
    if seconds_left <= 0.0 { break }
    segment = route.traveled(ring.stretches, age).last() else continue
    aloft.push(Ring {
      number,
      at: segment.to,
      radius: 80.0 + 6.5 * age.sqrt(),
      opacity: min(min(age / 25.0, seconds_left / 90.0), 0.94),
    })
  }

  aloft
}

fn draw_ring(brush: Brush, steam: Ring, now: F64) {
  brush.pen.global_alpha = steam.opacity
  draw_puffs(brush, steam, now, -16.0, 1.0, "#c4d3e6")
  draw_puffs(brush, steam, now, 6.0, 0.84, "#ffffff")
  brush.pen.global_alpha = 1.0
}

// The puffs are filled as one shape, so that they don't show through each other.
fn draw_puffs(brush: Brush, steam: Ring, now: F64, raised: F64, size: F64, tint: Str) {
  brush.pen.begin_path()
  for i in 0..puffs_in_a_ring {
    billow = (F64(i * i + 7 * steam.number) + now / 45.0).sin()
    at = steam.at + toward(F64(i) * tau / F64(puffs_in_a_ring), steam.radius).at_height(raised)
    pixel = brush.lens.pixel(at)
    radius = (30.0 + steam.radius * 0.09) * (1.0 + 0.2 * billow) * size
    brush.add_circle(pixel.x, pixel.y, radius * brush.lens.scale)
  }

  brush.fill(tint)
}
