// The shutter and the piano, which are synthesized.
import storage
import ./movie/tune { frequency }
import ./speaker { Note, Speaker, Wave }

live setting = storage.slot("sound", true)
pub live is_on = @setting.value

pub fn toggle() { @setting.set(not @is_on) }

pub action shutter() {
  overlap if running

  tone(1400.0, :square, loudness: 0.04, seconds: 0.03)
  await sleep(60ms)
  tone(500.0, :square, loudness: 0.05, seconds: 0.05)
}

pub fn piano(notes: [Int], seconds: F64 = 0.5) {
  for note in notes { tone(frequency(note), :triangle, loudness: 0.06, seconds) }
}

pub action fanfare() {
  overlap if running

  for note in [72, 76, 79, 84] {
    tone(frequency(note), :triangle, loudness: 0.1, seconds: 0.7)
    await sleep(90ms)
  }
}

fn tone(pitch: F64, wave: Wave, loudness: F64, seconds: F64) {
  claim before Speaker.play(_) { @is_on }

  if not @is_on { return }
  Speaker.play(Note { pitch, wave, loudness, seconds })
}
