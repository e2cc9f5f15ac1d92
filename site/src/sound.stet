// A note for each flock that takes off, and the airport's chime when the runway is clear.
import browser
import storage

// A pentatonic scale, in hertz, so that a longer chain climbs higher. It has a note for each
// species.
const scale = [392.0, 440.0, 523.3, 587.3, 659.3, 784.0, 880.0, 1046.5]

live setting = storage.slot("falconer-sound", true)

pub live is_on = @setting.value

pub fn toggle() { @setting.set(not @is_on) }

pub fn takeoff(link: Int) { ring(scale[link], delay: 0.0, length: 0.6) }

pub fn chime() {
  for i, pitch in [523.3, 659.3, 784.0, 1046.5] { ring(pitch, delay: 0.2 * F64(i), length: 1.6) }
}

fn ring(pitch: F64, delay: F64, length: F64) {
  if @is_on { Speaker.play(pitch, delay, length) }
}

// The delay and the length are in seconds.
pub port Speaker {
  play(pitch: F64, delay: F64, length: F64)
}

// A browser allows sound only after a click or a key press, so this is made for the first note.
var audio: AudioContext? = none

pub data WebAudio {}

pub WebAudio is Speaker {
  fn play(self, pitch: F64, delay: F64, length: F64) {
    if sound.audio is none and window.supports("AudioContext") { sound.audio = AudioContext() }
    context = sound.audio else return
    start = context.current_time + delay
    tone = OscillatorNode(context, frequency: pitch, type: :triangle)
    volume = GainNode(context)
    volume.gain.set_value_at_time(0.0, start)
    volume.gain.linear_ramp_to_value_at_time(0.1, start + 0.01)
    volume.gain.exponential_ramp_to_value_at_time(0.001, start + length)
    tone.connect(volume)
    volume.connect(context.destination)
    tone.start(start)
    tone.stop(start + length)
  }
}
