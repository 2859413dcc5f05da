// The lie of the land, and where things stand on it. None of this affects a flight.
import math { tau }
import random { Rng }
import ../rules/balloon
import ../rules/villages { Village }
import ./camera { Point, point_at, toward }

pub fn coast_distance(bearing: F64) -> F64 {
  2_830.0
    + 130.0 * (3.0 * bearing - 2.1).sin().abs()
    + 110.0 * (2.0 * bearing + 4.4).sin()
    + 70.0 * (5.0 * bearing + 0.6).sin()
    + 45.0 * (9.0 * bearing).sin()
    + 22.0 * (17.0 * bearing + 1.0).sin()
}

// How far a point is from the sea, which is negative if it's in the water.
pub fn meters_inland(point: Point) -> F64 {
  coast_distance(point.east.atan2(point.north)) - point.ground_distance(Point {})
}

pub data Contour { radius: F64, up: F64 }

// The volcano's outline, from its foot to its rim.
pub const contours = [
  Contour { radius: 760.0, up: 0.0 },
  Contour { radius: 540.0, up: 170.0 },
  Contour { radius: 350.0, up: 440.0 },
  Contour { radius: 215.0, up: 800.0 },
]

pub const rim = contours[3]

pub fn on_ground(point: Point) -> Point {
  radius = point.ground_distance(Point {})
  if radius >= contours[0].radius { return point.at_height(0.0) }
  for i in 1..contours.size {
    (outer, inner) = (contours[i - 1], contours[i])
    if radius >= inner.radius {
      share = (outer.radius - radius) / (outer.radius - inner.radius)
      return point.at_height(outer.up + (inner.up - outer.up) * share)
    }
  }

  point.at_height(rim.up)
}

pub type Kind = tree | pine | house | post_office | lighthouse | windmill | boat

// `variety` is from 0 to 1, and varies a prop's size, color and heading.
pub data Prop { kind: Kind, at: Point, variety: F64 }

pub const props: List<Prop> = place_props()

fn place_props() -> List<Prop> {
  var rng = random.new(4)
  var placed: List<Prop> = [
    Prop {
      kind: :post_office,
      at: point_at(balloon.post_office) + Point { east: -210.0 },
      variety: 0.0,
    },
    Prop { kind: :lighthouse, at: Point { east: -2_380.0, north: 1_130.0 }, variety: 0.0 },
    Prop { kind: :windmill, at: Point { east: 2_300.0, north: 750.0 }, variety: 0.0 },
    Prop { kind: :boat, at: Point { east: 800.0, north: -3_350.0, up: -90.0 }, variety: 0.2 },
    Prop { kind: :boat, at: Point { east: 1_250.0, north: -3_550.0, up: -90.0 }, variety: 0.9 },
    Prop { kind: :boat, at: Point { east: -2_900.0, north: 2_300.0, up: -90.0 }, variety: 0.5 },
  ]

  for village in Village.all { placed.append(houses_of(village, edit rng)) }
  for _ in 0..900 {
    at = toward(rng.float() * tau, rng.float().sqrt() * 3_000.0)
    if is_woodland(at) {
      placed.push(Prop {
        kind: if rng.chance(0.4) { :pine } else { :tree },
        at,
        variety: rng.float(),
      })
    }
  }

  placed
}

fn houses_of(village: Village, edit rng: Rng) -> List<Prop> {
  first_bearing = rng.float() * tau
  List.filled_by(5, i => Prop {
    kind: :house,
    at: point_at(village.spot)
      + toward(first_bearing + F64(i) * tau / 5.0, 160.0 + 70.0 * rng.float()),
    variety: rng.float(),
  })
}

// Trees grow in clumps, and keep clear of the shore, the volcano and wherever people live.
fn is_woodland(at: Point) -> Bool {
  clump = (at.east / 410.0 + 1.0).sin() + (at.north / 330.0 + at.east / 900.0).sin()
  clump > 0.25
    and meters_inland(at) > 260.0
    and at.ground_distance(Point {}) > 820.0
    and at.ground_distance(point_at(balloon.post_office)) > 520.0
    and Village.all.all(village => at.ground_distance(point_at(village.spot)) > 520.0)
}
