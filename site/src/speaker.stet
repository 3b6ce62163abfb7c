// The page's only way to make a sound. It's a port, so that a test can listen.
import browser

pub type Wave = square | triangle

// A note starts at once. One that was booked for later could start after the sound was turned off.
pub data Note { pitch: F64, wave: Wave, loudness: F64, seconds: F64 }

pub port Speaker {
  play(note: Note)
}

// A browser allows sound only after a click or a key press, so this is made for the first note.
var audio: AudioContext? = none

pub data WebAudio {}

pub WebAudio is Speaker {
  fn play(self, note: Note) {
    if speaker.audio is none and window.supports("AudioContext") { speaker.audio = AudioContext() }
    context = speaker.audio else return
    start = context.current_time
    wave: OscillatorType = if note.wave == :square { :square } else { :triangle }
    source = OscillatorNode(context, frequency: note.pitch, type: wave)
    volume = GainNode(context)
    volume.gain.set_value_at_time(note.loudness, start)
    volume.gain.exponential_ramp_to_value_at_time(0.0005, start + note.seconds)
    source.connect(volume)
    volume.connect(context.destination)
    source.start(start)
    source.stop(start + note.seconds)
  }
}
