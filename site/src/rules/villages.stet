// The island's villages, and who gets a parcel that has come down.
import json { Json }
import ./wind { Spot }

pub const walking_meters = 400
const walking_range = walking_meters * 10

// Beyond this there's only sea, and a distance might be too large to square.
const map_edge = 100_000

pub table Village | title: Str      | spot: Spot {
  pumice_green    | "Pumice Green"  | Spot { east: -14_500, north: -15_000 }
  gull_quay       | "Gull Quay"     | Spot { east: 3_500, north: -23_000 }
  great_kettle    | "Great Kettle"  | Spot { east: 14_000, north: -12_000 }
  little_kettle   | "Little Kettle" | Spot { east: 18_500, north: -6_500 }
  windlass        | "Windlass"      | Spot { east: 16_500, north: 10_500 }
  ashby           | "Ashby"         | Spot { east: 1_000, north: 21_500 }
  lantern_head    | "Lantern Head"  | Spot { east: -16_000, north: 12_500 }
  saltmarsh       | "Saltmarsh"     | Spot { east: -22_500, north: -2_500 }
}

pub Village is Json

spec fn squared_walk(village: Village, landing: Spot) -> Int {
  east = village.spot.east - landing.east
  north = village.spot.north - landing.north
  east * east + north * north
}

// The nearest village within walking range, or none if the parcel is lost. A tie goes to the
// village that's listed first.
pub fn finder_of(landing: Spot) -> Village? {
  claim never panics
  claim (result is none)
    == (every village: Village { squared_walk(village, landing) > 4_000 * 4_000 })
  claim if result is some(finder) {
    every other: Village {
      squared_walk(finder, landing) <= squared_walk(other, landing)
        and (if Int(other) < Int(finder) {
          squared_walk(finder, landing) < squared_walk(other, landing)
        })
    }
  }

  if min(landing.east, landing.north) < -map_edge or max(landing.east, landing.north) > map_edge {
    return none
  }

  nearest = try Village.all.min_by(village => village.spot.squared_distance(landing))
  if nearest.spot.squared_distance(landing) > walking_range * walking_range { return none }
  nearest
}
