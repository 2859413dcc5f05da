// Turns places on the island into pixels. There's no perspective, so equal distances look equal.
import math { pi }
import ../rules/wind { Spot }

// A place in the picture, in meters from the foot of the crater.
pub data Point { east: F64 = 0.0, north: F64 = 0.0, up: F64 = 0.0 }
pub Point is vector

pub data Pixel { x: F64, y: F64 }

pub fn point_at(spot: Spot) -> Point {
  Point { east: F64(spot.east) / 10.0, north: F64(spot.north) / 10.0 }
}

// A bearing is in radians, clockwise from north.
pub fn toward(bearing: F64, meters: F64) -> Point {
  Point { east: bearing.sin() * meters, north: bearing.cos() * meters }
}

pub fn Point.at_height(self, up: F64) -> Point { Point { ..self, up } }

pub fn Point.ground_distance(self, other: Point) -> F64 {
  (@east - other.east).hypot(@north - other.north)
}

pub fn Pixel.distance(self, other: Pixel) -> F64 { (@x - other.x).hypot(@y - other.y) }

// A rectangle on the canvas, in pixels.
pub data Patch { middle: Pixel, width: F64 = 0.0, height: F64 = 0.0 }

// Patches that only touch count too.
pub fn Patch.overlaps(self, other: Patch) -> Bool {
  (@middle.x - other.middle.x).abs() <= (@width + other.width) / 2.0
    and (@middle.y - other.middle.y).abs() <= (@height + other.height) / 2.0
}

pub const side_pitch = 0.48
pub const overhead_pitch = pi / 2.0

// `turn` is how far the island has been turned counterclockwise, and `pitch` is how steeply the
// camera looks down. Both are in radians.
pub data Camera { turn: F64 = 0.0, pitch: F64 = side_pitch, zoom: F64 = 1.0 }

// A camera that has been fitted to a canvas. `scale` is in pixels a meter.
pub data Lens {
  width: F64,
  height: F64,
  center: Pixel,
  scale: F64,
  sin_turn: F64,
  cos_turn: F64,
  ground_squash: F64,
  height_squash: F64,
}

pub fn Camera.lens(self, width: F64, height: F64) -> Lens {
  Lens {
    width,
    height,
    // From the side, the island sits low to leave room for the sky.
    center: Pixel { x: width / 2.0, y: height * (0.5 + 0.22 * @pitch.cos()) },
    scale: min(width / 6_900.0, height / 7_200.0) * @zoom,
    sin_turn: @turn.sin(),
    cos_turn: @turn.cos(),
    ground_squash: @pitch.sin(),
    height_squash: @pitch.cos(),
  }
}

// This many pixels are kept clear above and below, for the balloon and for the news. A short canvas
// can't spare them, and gives up only half of its room.
const edge_room = 52.0

// Pulls back, if it has to, until all the points are well inside the canvas.
pub fn Camera.zoomed_to_fit(self, points: [Point], width: F64, height: F64) -> Camera {
  lens = Camera { ..self, zoom: 1.0 }.lens(width, height)
  var overflow = 1.0
  for point in points {
    pixel = lens.pixel(point)
    room = if pixel.y < lens.center.y { lens.center.y } else { height - lens.center.y }
    overflow = max(overflow, (pixel.x - lens.center.x).abs() / (lens.center.x * 0.94))
    overflow = max(overflow, (pixel.y - lens.center.y).abs() / max(room - edge_room, room / 2.0))
  }

  Camera { ..self, zoom: 1.0 / overflow }
}

pub fn Camera.glided_to(self, wanted: Camera, seconds: F64) -> Camera {
  Camera {
    turn: ease(@turn, wanted.turn, seconds * 6.0),
    pitch: ease(@pitch, wanted.pitch, seconds * 6.0),
    zoom: ease(@zoom, wanted.zoom, seconds * 4.0),
  }
}

// It arrives exactly, so that the scenery can stop being repainted.
pub fn ease(from: F64, to: F64, step: F64) -> F64 {
  if (to - from).abs() < 0.001 { to } else { from + (to - from) * min(step, 1.0) }
}

// How far beyond the crater a point is, as the camera sees it.
pub fn Lens.depth(self, point: Point) -> F64 { point.east * @sin_turn + point.north * @cos_turn }

pub fn Lens.pixel(self, point: Point) -> Pixel {
  across = point.east * @cos_turn - point.north * @sin_turn
  upward = @depth(point) * @ground_squash + point.up * @height_squash
  Pixel { x: @center.x + across * @scale, y: @center.y - upward * @scale }
}

// The place on level ground that's drawn at this pixel.
pub fn Lens.spot_under(self, pixel: Pixel) -> Spot {
  across = (pixel.x - @center.x) / @scale
  depth = (@center.y - pixel.y) / @scale / @ground_squash
  Spot {
    east: ((across * @cos_turn + depth * @sin_turn) * 10.0).round().to_int_clamped(),
    north: ((depth * @cos_turn - across * @sin_turn) * 10.0).round().to_int_clamped(),
  }
}
