// The volcano's steam rings. The wind is fixed for the day, so every ring takes the same track.
import ./track { Leg, Track }
import ./wind { Sky, Spot, layer_count }

pub const crater = Spot {}
pub const crater_level = 1
pub const seconds_per_layer = 120

// The level at which the rings melt away.
pub type RingTop = Int where crater_level < it <= layer_count

pub spec fn rises_from_crater(ring: Track, top: Int) -> Bool {
  ring.stretches.size == top - crater_level
    and (every i, stretch in ring.stretches {
      stretch.leg.is_rising and stretch.leg.layer == crater_level + i
    })
}

pub fn ring_track(sky: Sky, top: RingTop) -> Track {
  claim track.rides_the_wind(result, sky, crater)
  claim rises_from_crater(result, top)

  legs = List.filled_by(top - crater_level, i => Leg {
    layer: crater_level + i,
    seconds: seconds_per_layer,
    is_rising: true,
  })

  track.carry(sky, crater, legs)
}
