// Turns places on the island into pixels. There's no perspective, so equal distances look equal.
import math { pi }
import ../rules/wind { Spot }

// A place in the picture, in meters from the foot of the crater.
pub data Point { east: F64 = 0.0, north: F64 = 0.0, up: F64 = 0.0 }
pub Point is vector

pub data Pixel { x: F64, y: F64 }

pub fn point_at(spot: Spot) -> Point {
  Point { east: F64(spot.east) / 10.0, north: F64(spot.north) / 10.0 }
}

// A bearing is in radians, clockwise from north.
pub fn toward(bearing: F64, meters: F64) -> Point {
  Point { east: bearing.sin() * meters, north: bearing.cos() * meters }
}

pub fn Point.at_height(self, up: F64) -> Point { Point { ..self, up } }

pub fn Point.ground_distance(self, other: Point) -> F64 {
  (@east - other.east).hypot(@north - other.north)
}

pub fn Pixel.distance(self, other: Pixel) -> F64 { (@x - other.x).hypot(@y - other.y) }

pub const side_pitch = 0.48
pub const overhead_pitch = pi / 2.0

// `turn` is how far the island has been turned counterclockwise, and `pitch` is how steeply the
// camera looks down. Both are in radians.
pub data Camera { turn: F64 = 0.0, pitch: F64 = side_pitch, zoom: F64 = 1.0 }

// A camera that has been fitted to a canvas. `scale` is in pixels a meter.
pub data Lens {
  width: F64,
  height: F64,
  center: Pixel,
  scale: F64,
  sin_turn: F64,
  cos_turn: F64,
  ground_squash: F64,
  height_squash: F64,
}

pub fn Camera.lens(self, width: F64, height: F64) -> Lens {
  Lens {
    width,
    height,
    // From the side, the island sits low to leave room for the sky.
    center: Pixel { x: width / 2.0, y: height * (0.5 + 0.22 * @pitch.cos()) },
    scale: min(width / 6_900.0, height / 7_200.0) * @zoom,
    sin_turn: @turn.sin(),
    cos_turn: @turn.cos(),
    ground_squash: @pitch.sin(),
    height_squash: @pitch.cos(),
  }
}

// How far beyond the crater a point is, as the camera sees it.
pub fn Lens.depth(self, point: Point) -> F64 { point.east * @sin_turn + point.north * @cos_turn }

pub fn Lens.pixel(self, point: Point) -> Pixel {
  across = point.east * @cos_turn - point.north * @sin_turn
  upward = @depth(point) * @ground_squash + point.up * @height_squash
  Pixel { x: @center.x + across * @scale, y: @center.y - upward * @scale }
}
