// The game's few sounds, which are all made from plain tones.
import browser
import storage

// A pentatonic scale, so that any run of notes sounds well.
const scale = [293.66, 329.63, 369.99, 440.0, 493.88]

live saved = storage.slot("is-muted", false)
pub live is_muted = @saved.value

// A browser allows sound only after a click or a key press, so this is made for the first note.
var audio: AudioContext? = none

pub fn switch_mute() {
  @saved.set(not @is_muted)
  link(3)
}

// Each link of a chain is a note higher than the last.
pub fn link(chain_size: Int) { tone(pitch(chain_size), 0.22) }

pub fn lifted(letters: Int) {
  for note in 0..letters { tone(pitch(note + 4), 0.7, delay: 0.07 * F64(note)) }
}

pub fn refused() { tone(150.0, 0.25, bend: 0.8) }

pub fn pump(is_shut: Bool) {
  if is_shut { tone(196.0, 0.45, bend: 0.4) } else { tone(98.0, 0.35, bend: 2.0) }
}

pub fn wave() { tone(110.0, 0.8, bend: 1.4) }

fn pitch(step: Int) -> F64 {
  note = step.clamp(0, 14)
  scale[note % scale.size] * F64(1 << (note / scale.size))
}

// The pitch slides to `bend` times what it was.
fn tone(frequency: F64, seconds: F64, delay: F64 = 0.0, bend: F64 = 1.0) {
  if @is_muted { return }
  if @audio is none and window.supports("AudioContext") { @audio = AudioContext() }
  context = @audio else return
  start = context.current_time + delay

  oscillator = OscillatorNode(context, type: :triangle)
  oscillator.frequency.set_value_at_time(frequency, start)
  oscillator.frequency.exponential_ramp_to_value_at_time(frequency * bend, start + seconds)
  volume = GainNode(context, gain: 0.0)
  volume.gain.set_value_at_time(0.001, start)
  volume.gain.exponential_ramp_to_value_at_time(0.11, start + 0.015)
  volume.gain.exponential_ramp_to_value_at_time(0.001, start + seconds)
  oscillator.connect(volume)
  volume.connect(context.destination)
  oscillator.start(start)
  oscillator.stop(start + seconds)
}
