// The shutter and the piano, which are synthesized.
import browser
import storage
import ./movie/tune { frequency }

live setting = storage.slot("sound", true)
pub live is_on = @setting.value

// A browser allows sound only after a click or a key press, so this is made for the first note.
var audio: AudioContext? = none

pub fn toggle() { @setting.set(not @is_on) }

pub fn shutter() {
  tone(1400.0, :square, loudness: 0.04, seconds: 0.03)
  tone(500.0, :square, loudness: 0.05, seconds: 0.05, delay: 0.06)
}

pub fn piano(notes: [Int], seconds: F64 = 0.5) {
  for note in notes { tone(frequency(note), :triangle, loudness: 0.06, seconds) }
}

pub fn fanfare() {
  for i, note in [72, 76, 79, 84] {
    tone(frequency(note), :triangle, loudness: 0.1, seconds: 0.7, delay: 0.09 * F64(i))
  }
}

fn tone(pitch: F64, wave: OscillatorType, loudness: F64, seconds: F64, delay: F64 = 0.0) {
  if not @is_on { return }
  if @audio is none and window.supports("AudioContext") { @audio = AudioContext() }
  context = @audio else return
  start = context.current_time + delay
  source = OscillatorNode(context, frequency: pitch, type: wave)
  volume = GainNode(context)
  volume.gain.set_value_at_time(loudness, start)
  volume.gain.exponential_ramp_to_value_at_time(0.0005, start + seconds)
  source.connect(volume)
  volume.connect(context.destination)
  source.start(start)
  source.stop(start + seconds)
}
