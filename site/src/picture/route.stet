// Where a track runs in the picture.
import ../rules/track { Stretch, Track }
import ../rules/wind { Layer, Level, Spot }
import ./camera { Point, point_at }
import ./terrain

// The lowest layer is drawn deeper than the rest, to make room for a volcano worth looking at.
const drawn_layer_depth = 430.0

pub fn point_on_level(spot: Spot, level: Level) -> Point {
  if level == 0 { return terrain.on_ground(point_at(spot)) }
  point_at(spot).at_height(terrain.rim.up + F64(level - 1) * drawn_layer_depth)
}

// A straight piece of a route, which lies within one layer.
pub data Segment { from: Point, to: Point, layer: Layer, is_rising: Bool }

// The part of a journey that has been traveled after `elapsed` seconds.
pub fn traveled(stretches: [Stretch], elapsed: F64) -> List<Segment> {
  stretches.filter_map(stretch => segment_of(stretch, elapsed))
}

pub fn whole(journey: Track) -> List<Segment> { traveled(journey.stretches, F64(journey.seconds)) }

fn segment_of(stretch: Stretch, elapsed: F64) -> Segment? {
  leg = stretch.leg
  share = 1.0 - (F64(stretch.ends_at) - elapsed) / F64(leg.seconds)
  if share < 0.0 { return none }
  from = point_on_level(stretch.from, leg.from_level())
  end = point_on_level(stretch.to, leg.to_level())
  to = from + (end - from) * min(share, 1.0)
  Segment { from, to, layer: leg.layer, is_rising: leg.is_rising }
}
