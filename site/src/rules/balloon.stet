// How a balloon rises and its parcel falls.
import json { Json }
import ./track { Crossing, Leg, Track }
import ./wind { Layer, Sky, Spot, layer_count, meters_per_layer }

pub const post_office = Spot { east: -2_500, north: -8_000 }

pub const largest_size = 9
pub const lowest_release = 2

pub type Lift = Int where 1 <= it <= largest_size
pub type Parachute = Int where 1 <= it <= largest_size

// The level at which the balloon lets go of its parcel.
pub type Release = Int where lowest_release <= it <= layer_count

pub data Settings { lift: Lift, release: Release, parachute: Parachute }
pub Settings is Json

// A balloon slows as the air thins, and a weak one slows most. So less lift gives the high winds
// more of a say.
pub fn climb_seconds(lift: Lift, layer: Layer) -> Crossing {
  quarter_meters_a_second = 10 + 2 * lift - layer
  meters_per_layer * 4 / quarter_meters_a_second
}

// A parachute bites harder in thick air. So a larger one gives the low winds more of a say.
pub fn fall_seconds(parachute: Parachute, layer: Layer) -> Crossing {
  (parachute + 1) * (16 - layer)
}

pub fn Settings.legs(self) -> List<Leg> { List.filled_by(2 * @release, i => @leg(i)) }

// How long the flight takes from release to landing, whatever the wind.
pub fn Settings.seconds(self) -> Int { @legs().sum(leg => leg.seconds) }

pub fn Settings.minutes(self) -> Int {
  claim 60 * (result - 1) < @seconds() <= 60 * result

  @seconds().ceil_div(60)
}

fn Settings.leg(self, index: Int) -> Leg {
  require 0 <= index < 2 * @release

  if index < @release {
    return Leg { layer: index, seconds: climb_seconds(@lift, index), is_rising: true }
  }

  layer = 2 * @release - 1 - index
  Leg { layer, seconds: fall_seconds(@parachute, layer), is_rising: false }
}

// The track goes up through each layer below the release, and then down through each of them.
pub spec fn goes_up_and_down(flown: Track, release: Int) -> Bool {
  flown.stretches.size == 2 * release
    and (every i, stretch in flown.stretches {
      stretch.leg.is_rising == (i < release)
        and stretch.leg.layer == (if i < release { i } else { 2 * release - 1 - i })
    })
}

pub fn fly(sky: Sky, settings: Settings) -> Track {
  claim track.rides_the_wind(result, sky, post_office)
  claim goes_up_and_down(result, settings.release)
  claim result.seconds == settings.seconds()

  track.carry(sky, post_office, settings.legs())
}
