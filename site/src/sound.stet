// A few notes for each moment of a flight.
import ./game
import ./preferences
import ./rules/flight { Outcome }
import ./speaker { Speaker }

// Tunes are in semitones above middle C.
const rising_tune: List<Int> = [0, 7, 12]
const letting_go_tune: List<Int> = [24, 19]
const seconds_a_note = 0.11

table landing_tune(outcome: Outcome) -> List<Int> {
  :delivered                => [12, 16, 19, 24, 28]
  :astray(_) or :spoiled(_) => [12, 11, 12]
  :lost                     => [3, 0, -5]
}

// Call this just after a release.
pub action accompany_flight() {
  restart if running

  if not game.is_flying { return }
  number = game.landed.size
  play(rising_tune)
  await until game.today.aloft()?.has_let_go() else true
  if game.is_flying { play(letting_go_tune) }
  await until not game.is_flying
  if game.landed.get(number) is some(flight) { play(landing_tune(flight.outcome())) }
}

fn play(tune: [Int]) {
  if not preferences.has_sound { return }
  for i, semitones in tune {
    Speaker.sound(261.63 * (F64(semitones) / 12.0).exp2(), F64(i) * seconds_a_note)
  }
}
