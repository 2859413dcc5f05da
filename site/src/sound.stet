// A few notes for each moment of a flight.
import browser
import ./game
import ./preferences
import ./rules/flight { Outcome }

// Tunes are in semitones above middle C.
const rising_tune: List<Int> = [0, 7, 12]
const letting_go_tune: List<Int> = [24, 19]
const seconds_a_note = 0.11

table landing_tune(outcome: Outcome) -> List<Int> {
  :delivered => [12, 16, 19, 24, 28]
  :astray(_) => [12, 11, 12]
  :lost      => [3, 0, -5]
}

// A browser allows sound only after a click or a key press, so this is made for the first note.
var audio: AudioContext? = none

// Call this just after a release.
pub action accompany_flight() {
  restart if running

  if not game.is_flying { return }
  number = game.landed.size
  play(rising_tune)
  await until game.today.aloft()?.has_let_go() else true
  if game.is_flying { play(letting_go_tune) }
  await until not game.is_flying
  if game.landed.get(number) is some(flight) { play(landing_tune(flight.outcome())) }
}

fn play(tune: [Int]) {
  if not preferences.has_sound { return }
  if @audio is none and window.supports("AudioContext") { @audio = AudioContext() }
  context = @audio else return
  for i, semitones in tune {
    start = context.current_time + F64(i) * seconds_a_note
    tone =
      OscillatorNode(context, frequency: 261.63 * (F64(semitones) / 12.0).exp2(), type: :triangle)
    volume = GainNode(context)
    volume.gain.set_value_at_time(0.12, start)
    volume.gain.exponential_ramp_to_value_at_time(0.001, start + 0.6)
    tone.connect(volume)
    volume.connect(context.destination)
    tone.start(start)
    tone.stop(start + 0.6)
  }
}
