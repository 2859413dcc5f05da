import ../rules/helpers { sample_sky }
import ../rules/rings

test "each ring follows the one before it, and is gone once it reaches the top" {
  ring = rings.ring_track(sample_sky(), 3)

  // The first two rings are 195 and 60 seconds old.
  aloft = rings_aloft(ring, 195.0)
  expect aloft.map(it => (it.at.east, it.at.north)) == [(0.0, 240.0), (-472.5, 315.0)]
  expect rings_aloft(ring, 241.0).map(it => it.number) == [1]
}
