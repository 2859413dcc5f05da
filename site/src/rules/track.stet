// How the wind carries things. Steam rings, balloons and parachutes all move by `carry`.
import ./wind { Layer, Level, Sky, Spot, layer_count }

pub type Crossing = Int where 1 <= it <= 600

// One trip through one layer, up or down.
pub data Leg { layer: Layer, seconds: Crossing, is_rising: Bool }

pub fn Leg.from_level(self) -> Level {
  if @is_rising { @layer } else { @layer + 1 }
}

pub fn Leg.to_level(self) -> Level {
  if @is_rising { @layer + 1 } else { @layer }
}

// A leg as it was flown. Its times are in seconds from the start of the journey.
pub data Stretch { leg: Leg, from: Spot, to: Spot, ends_at: Size }

// A whole journey, which ends at `end` after `seconds`.
pub data Track { stretches: List<Stretch>, end: Spot, seconds: Size }

// Each stretch moves by just the wind of its layer for the time that it lasts, and starts where
// and when the one before it ended.
pub spec fn rides_the_wind(track: Track, sky: Sky, start: Spot) -> Bool {
  stretches = track.stretches
  (every stretch in stretches {
    is_blown_by(stretch, sky) and stretch.ends_at <= track.seconds
  })
    and (every i in 1..stretches.size {
      stretches[i].from == stretches[i - 1].to
        and stretches[i].ends_at == stretches[i - 1].ends_at + stretches[i].leg.seconds
    })
    and (if stretches.is_empty() {
      track.end == start and track.seconds == 0
    } else {
      stretches[0].from == start
        and stretches[0].ends_at == stretches[0].leg.seconds
        and stretches[stretches.size - 1].to == track.end
        and stretches[stretches.size - 1].ends_at == track.seconds
    })
}

spec fn is_blown_by(stretch: Stretch, sky: Sky) -> Bool {
  wind = sky.winds[stretch.leg.layer]
  stretch.to.east - stretch.from.east == wind.east * stretch.leg.seconds
    and stretch.to.north - stretch.from.north == wind.north * stretch.leg.seconds
}

pub spec fn drift_east(sky: Sky, legs: [Leg]) -> Int {
  legs.sum(leg => sky.winds[leg.layer].east * leg.seconds)
}

pub spec fn drift_north(sky: Sky, legs: [Leg]) -> Int {
  legs.sum(leg => sky.winds[leg.layer].north * leg.seconds)
}

pub fn carry(sky: Sky, start: Spot, legs: [Leg]) -> Track {
  // Nothing crosses a layer more than twice, or starts far from the crater, so no sum can overflow.
  proved require legs.size <= 2 * layer_count
  proved require -10_000 <= start.east <= 10_000 and -10_000 <= start.north <= 10_000
  claim never panics
  claim rides_the_wind(result, sky, start)
  claim result.stretches.size == legs.size
  claim every i in 0..legs.size { result.stretches[i].leg == legs[i] }
  claim result.seconds == legs.sum(leg => leg.seconds)
  claim result.end.east == start.east + drift_east(sky, legs)
  claim result.end.north == start.north + drift_north(sky, legs)

  var track = Track { stretches: [], end: start, seconds: 0 }
  for leg in legs {
    wind = sky.winds[leg.layer]
    from = track.end
    to = Spot {
      east: from.east + wind.east * leg.seconds,
      north: from.north + wind.north * leg.seconds,
    }

    track.seconds += leg.seconds
    track.stretches.push(Stretch { leg, from, to, ends_at: track.seconds })
    track.end = to
  }

  track
}

// What can be seen of a journey that's under way, and will take `seconds` in all. The stretch that
// the traveler is on is given whole, so that the picture can glide along it.
pub data Sighting { stretches: List<Stretch>, seconds: Size }

// It has all the stretches that have been begun, and none that lies ahead.
pub spec fn Sighting.is_seen_of(self, journey: Track, elapsed: Int) -> Bool {
  @seconds == journey.seconds
    and @stretches == journey.stretches.filter(it => it.ends_at - it.leg.seconds <= elapsed)
}

pub fn Track.seen_after(self, elapsed: Int) -> Sighting {
  claim result.is_seen_of(self, elapsed)

  Sighting {
    stretches: @stretches.filter(it => it.ends_at - it.leg.seconds <= elapsed),
    seconds: @seconds,
  }
}

// Whether the traveler has risen all the way through `layer`, `elapsed` seconds into its journey.
pub fn Track.has_climbed(self, layer: Layer, elapsed: Int) -> Bool {
  @stretches.any(it => it.leg.is_rising and it.leg.layer == layer and it.ends_at <= elapsed)
}
