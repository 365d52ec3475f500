// The fairground's few sounds, each of which is a tone or several that slide and fade.
import browser
import storage
import ./ride/turn { Stars }

live muted = storage.slot("muted", false)
pub live is_muted = @muted.value

// A browser allows sound only after a click or a key press, so this is made for the first tone.
var audio: AudioContext? = none

// These are C, E, G and the next C, in hertz.
const chord = [523.25, 659.25, 783.99, 1046.5]

pub fn toggle() { @muted.set(not @is_muted) }

pub fn pop() { tone(900.0, 240.0, 0.08) }
pub fn blow() { tone(190.0, 430.0, 0.45) }
pub fn rewet() { tone(1100.0, 1700.0, 0.07) }
pub fn jump() { tone(300.0, 720.0, 0.2) }

// Each star adds a note to the chime, and a child who leaves early gets a sigh.
pub fn farewell(stars: Stars) {
  if stars == 0 { tone(330.0, 165.0, 0.6) }
  for index, pitch in chord[..stars] { tone(pitch, pitch, 0.6, delay: 0.11 * F64(index)) }
}

pub fn fanfare() {
  for index in 0..8 {
    pitch = chord[index % 4] * if index < 4 { 0.5 } else { 1.0 }
    tone(pitch, pitch, 1.2, delay: 0.1 * F64(index))
  }
}

fn tone(from_pitch: F64, to_pitch: F64, seconds: F64, delay: F64 = 0.0) {
  if @is_muted { return }
  if @audio is none and window.supports("AudioContext") { @audio = AudioContext() }
  context = @audio else return
  start = context.current_time + delay
  voice = OscillatorNode(context, type: :sine)
  voice.frequency.set_value_at_time(from_pitch, start)
  voice.frequency.exponential_ramp_to_value_at_time(to_pitch, start + seconds)
  volume = GainNode(context)
  volume.gain.set_value_at_time(0.0, start)
  volume.gain.linear_ramp_to_value_at_time(0.14, start + 0.01)
  volume.gain.exponential_ramp_to_value_at_time(0.001, start + seconds)
  voice.connect(volume)
  volume.connect(context.destination)
  voice.start(start)
  voice.stop(start + seconds)
}
