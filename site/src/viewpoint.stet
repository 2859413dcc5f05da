// Where the player is looking from.
import math { pi, tau }
import ./clock
import ./game
import ./picture/camera { Camera, Point, overhead_pitch, side_pitch }
import ./picture/route

const radians_per_pixel = 0.006

// How long the camera keeps a landing in view, on the day's clock.
const lingering_seconds = 240

pub var camera = Camera {}
pub var is_overhead = false

// The camera glides toward this.
var wanted_turn = 0.0

pub live turn_degrees = @camera.turn.to_degrees().round()

pub fn toggle_overhead() { @is_overhead = not @is_overhead }

pub fn drag(pixels: F64) {
  @camera.turn = (@camera.turn + pixels * radians_per_pixel + pi).floor_mod(tau) - pi
  @wanted_turn = @camera.turn
}

pub fn face_north() { @wanted_turn = 0.0 }

// Moves the camera on by one frame, on a canvas of this size.
pub fn glide(seconds: F64, width: F64, height: F64) {
  wanted = Camera {
    turn: @wanted_turn,
    pitch: if @is_overhead { overhead_pitch } else { side_pitch },
  }

  @camera = @camera.glided_to(wanted.zoomed_to_fit(points_of_interest(), width, height), seconds)
}

// A flight counts only as far as it has gone, so that the camera doesn't give its landing away.
fn points_of_interest() -> List<Point> {
  var segments = List<route.Segment>()
  if game.penciled is some(expected) { segments.append(route.whole(expected.track)) }
  if game.today.aloft() is some(flight) {
    segments.append(route.traveled(flight.seen.stretches, clock.now - F64(flight.released_at)))
  } else if game.landed.last() is some(flight)
      and flight.lands_at() + lingering_seconds > game.today.now {
    segments.append(route.whole(flight.track))
  }

  segments.map(segment => segment.to)
}
