// One balloon, from its release to what becomes of its parcel.
import json { Json }
import ./balloon { Settings }
import ./marks { Harm, Mark }
import ./track { Sighting, Track }
import ./villages { Village }
import ./wind { Layer }

// All that the player decides about a flight.
pub data Launch { address: Village, settings: Settings }
pub Launch is Json

// A parcel is astray if a village other than its address picked it up, and spoiled if it reached
// its address without meeting its mark.
pub type Outcome = delivered | spoiled(Harm) | astray(Village) | lost

// `released_at` and each `now` are on the day's clock, in seconds.
pub data Flight { launch: Launch, mark: Mark?, track: Track, released_at: Size }

pub fn Flight.lands_at(self) -> Int { @released_at + @track.seconds }

pub fn Flight.has_climbed(self, layer: Layer, now: Size) -> Bool {
  @track.has_climbed(layer, now - @released_at)
}

pub fn Flight.outcome(self) -> Outcome {
  claim never panics
  spec finder = villages.finder_of(@track.end)
  spec harm_done = marks.harm(@mark, @launch.settings)
  claim (result == :lost) == (finder is none)
  claim (result == :delivered) == (finder == @launch.address and harm_done is none)
  claim every harm: Harm {
    (result == :spoiled(harm)) == (finder == @launch.address and harm_done == harm)
  }

  claim if result is :astray(village) { finder == village }

  found_by = villages.finder_of(@track.end) else return :lost
  if found_by != @launch.address { return :astray(found_by) }
  if marks.harm(@mark, @launch.settings) is some(harm) { :spoiled(harm) } else { :delivered }
}

// All that the page is told of a flight that hasn't landed.
pub data Aloft { launch: Launch, seen: Sighting, released_at: Size }

pub fn Aloft.has_let_go(self) -> Bool { @seen.stretches.any(it => not it.leg.is_rising) }
