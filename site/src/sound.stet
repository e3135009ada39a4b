// The knife and the till.
import browser
import storage

live muting = storage.slot("is_muted", false)
pub live is_muted = @muting.value

// A browser allows sound only after a click or a key press, so this is made for the first note.
var audio: AudioContext? = none

pub fn toggle() { @muting.set(not @is_muted) }

pub fn slice() { play(2600.0, 900.0, 0.025, 0.09) }

pub fn ring_till() {
  play(1319.0, 1319.0, 0.05, 0.12)
  play(1976.0, 1976.0, 0.05, 0.4, delay: 0.07)
}

// Plays a note that slides from one pitch to another as it fades.
fn play(from_hertz: F64, to_hertz: F64, loudness: F64, seconds: F64, delay: F64 = 0.0) {
  if @is_muted { return }
  if @audio is none and window.supports("AudioContext") { @audio = AudioContext() }
  context = @audio else return
  start = context.current_time + delay
  tone = OscillatorNode(context, type: :triangle)
  tone.frequency.set_value_at_time(from_hertz, start)
  tone.frequency.exponential_ramp_to_value_at_time(to_hertz, start + seconds)
  volume = GainNode(context)
  volume.gain.set_value_at_time(loudness, start)
  volume.gain.exponential_ramp_to_value_at_time(0.001, start + seconds)
  tone.connect(volume)
  volume.connect(context.destination)
  tone.start(start)
  tone.stop(start + seconds)
}
