// Makes up a day's wind.
import math { tau }
import random { Rng }
import ./rings { RingTop }
import ./wind { Layer, Sky, Wind, layer_count }

// Steam lasts longer in damp air, so the rings show more of the sky.
pub table Air | title: Str | ring_top: RingTop {
  muggy       | "Muggy"    | 9
  mild        | "Mild"     | 8
  crisp       | "Crisp"    | 7
  dry         | "Dry"      | 6
  parched     | "Parched"  | 5
}

// Most skies would sweep all the mail out to sea on one side, so this deals until one doesn't.
internal fn random_sky(edit rng: Rng) -> Sky {
  claim result.is_within_limits()

  loop {
    sky = deal_winds(edit rng)
    if circles_the_island(sky) { return sky }
  }
}

// Whether something that rises steadily would stay near the island, and pass over most sides of it.
fn circles_the_island(sky: Sky) -> Bool {
  var east = 0.0, north = 0.0, sides = Set<Int>()
  for layer_wind in sky.winds {
    east += F64(layer_wind.east)
    north += F64(layer_wind.north)
    if east.hypot(north) > 190.0 { return false }
    if east.hypot(north) > 60.0 {
      sides.add((east.atan2(north) * 8.0 / tau).floor().to_int_clamped())
    }
  }

  sides.size >= 7
}

// The compass is cut into as many slices as there are layers, and each layer is dealt a slice of
// its own. So no two layers blow the same way.
fn deal_winds(edit rng: Rng) -> Sky {
  claim result.is_within_limits()

  var slices = List.filled_by(layer_count, slice => F64(slice))
  rng.shuffle(edit slices)
  offset = rng.float()

  var winds = [Wind {}; layer_count]
  for layer in 0..layer_count {
    bearing = (slices[layer] + offset + 0.3 * rng.float()) * tau / F64(layer_count)
    winds[layer] = random_wind(edit rng, layer, bearing)
  }

  Sky { winds }
}

fn random_wind(edit rng: Rng, layer: Layer, bearing: F64) -> Wind {
  speed = F64(if layer == 0 { rng.between(12, 20) } else { rng.between(45, 85) + 4 * layer })
  limit = wind.speed_limit(layer)
  Wind {
    east: (speed * bearing.sin()).round().to_int_clamped(-limit, limit),
    north: (speed * bearing.cos()).round().to_int_clamped(-limit, limit),
  }
}
