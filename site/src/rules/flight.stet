// One balloon, from its release to what becomes of its parcel.
import json { Json }
import ./balloon { Settings }
import ./track { Sighting, Track }
import ./villages { Village }
import ./wind { Layer }

// All that the player decides about a flight.
pub data Launch { address: Village, settings: Settings }
pub Launch is Json

// A parcel is astray if a village other than its address picked it up.
pub type Outcome = delivered | astray(Village) | lost

// `released_at` and each `now` are on the day's clock, in seconds.
pub data Flight { launch: Launch, track: Track, released_at: Size }

pub fn Flight.lands_at(self) -> Int { @released_at + @track.seconds }

pub fn Flight.has_climbed(self, layer: Layer, now: Size) -> Bool {
  @track.has_climbed(layer, now - @released_at)
}

pub fn Flight.outcome(self) -> Outcome {
  claim never panics
  spec finder = villages.finder_of(@track.end)
  claim (result == :lost) == (finder is none)
  claim (result == :delivered) == (finder == @launch.address)
  claim if result is :astray(village) { finder == village }

  found_by = villages.finder_of(@track.end) else return :lost
  if found_by == @launch.address { :delivered } else { :astray(found_by) }
}

// All that the page is told of a flight that hasn't landed.
pub data Aloft { launch: Launch, seen: Sighting, released_at: Size }

pub fn Aloft.has_let_go(self) -> Bool { @seen.stretches.any(it => not it.leg.is_rising) }
