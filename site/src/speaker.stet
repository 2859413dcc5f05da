// Every note goes through this port, since a test can't listen.
import browser

pub port Speaker {
  // `delay` is in seconds from now.
  sound(hertz: F64, delay: F64) keeps
}

// A browser allows sound only after a click or a key press, so this is made for the first note.
var audio: AudioContext? = none

pub data BrowserSpeaker {}

pub BrowserSpeaker is Speaker {
  fn sound(self, hertz: F64, delay: F64) { ring(hertz, delay) }
}

fn ring(hertz: F64, delay: F64) {
  if @audio is none and window.supports("AudioContext") { @audio = AudioContext() }
  context = @audio else return
  start = context.current_time + delay
  tone = OscillatorNode(context, frequency: hertz, type: :triangle)
  volume = GainNode(context)
  volume.gain.set_value_at_time(0.12, start)
  volume.gain.exponential_ramp_to_value_at_time(0.001, start + 0.6)
  tone.connect(volume)
  volume.connect(context.destination)
  tone.start(start)
  tone.stop(start + 0.6)
}
