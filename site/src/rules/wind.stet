// The layers of the sky and the wind in each. The rules use whole numbers throughout, so a flight
// comes down in exactly the same place however it's animated.

pub const layer_count = 10
pub const meters_per_layer = 300

// Layer 0 is the lowest, and reaches from the ground to the height of the volcano's crater.
pub type Layer = Int where 0 <= it < layer_count

// A level is a boundary between layers. Layer n lies between level n and level n + 1.
pub type Level = Int where 0 <= it <= layer_count

// Speeds are in tenths of a meter a second.
pub const top_speed = 150
pub type Speed = Int where -top_speed <= it <= top_speed

// The way that the air moves, which is the way that it carries things.
pub data Wind { east: Speed = 0, north: Speed = 0 }

// The wind in each layer, from the ground up.
pub data Sky { winds: [Wind; layer_count] }

// The lowest layer is sheltered, so it never has more than a breeze.
pub fn speed_limit(layer: Layer) -> Int {
  if layer == 0 { 20 } else { top_speed }
}

pub spec fn Sky.is_within_limits(self) -> Bool {
  every layer: Layer {
    max(@winds[layer].east.abs(), @winds[layer].north.abs()) <= speed_limit(layer)
  }
}

// A place on the map, in tenths of a meter from the crater.
pub data Spot { east: Int = 0, north: Int = 0 }

pub fn Spot.squared_distance(self, other: Spot) -> Int {
  (@east - other.east) * (@east - other.east) + (@north - other.north) * (@north - other.north)
}
