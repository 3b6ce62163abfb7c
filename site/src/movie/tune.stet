// The pianist's rag. Pitches are MIDI numbers, in which 60 is middle C.

// Each bar has its bass note, its chord, and eight beats of melody, in which 0 is a rest.
data Bar { bass: Int, chord: List<Int>, melody: List<Int> }

const bars: List<Bar> = [
  Bar { bass: 48, chord: [55, 60, 64], melody: [75, 76, 79, 76, 0, 72, 74, 76] },
  Bar { bass: 45, chord: [55, 61, 64], melody: [81, 0, 79, 76, 0, 73, 76, 0] },
  Bar { bass: 50, chord: [54, 60, 62], melody: [77, 78, 81, 78, 0, 74, 76, 78] },
  Bar { bass: 43, chord: [53, 59, 62], melody: [79, 0, 77, 74, 0, 71, 67, 0] },
  Bar { bass: 48, chord: [55, 58, 64], melody: [75, 76, 79, 84, 0, 82, 79, 76] },
  Bar { bass: 41, chord: [57, 60, 65], melody: [81, 0, 84, 81, 0, 77, 74, 75] },
  Bar { bass: 43, chord: [53, 59, 62], melody: [76, 79, 0, 74, 77, 0, 71, 74] },
  Bar { bass: 48, chord: [55, 60, 64], melody: [72, 0, 67, 69, 72, 0, 0, 74] },
]

pub const last_chord: List<Int> = [36, 48, 64, 67, 72, 84]

// The left hand strides between a bass note and the chord.
pub fn notes_on(beat: Size) -> List<Int> {
  bar = bars[beat / 8 % bars.size]
  left_hand: List<Int> = match beat % 8 {
    0 => [bar.bass]
    4 => [bar.bass - 5]
    2 | 6 => bar.chord
    else => []
  }

  left_hand + [bar.melody[beat % 8]].filter(note => note != 0)
}

pub fn frequency(note: Int) -> F64 { 440.0 * (F64(note - 69) / 12.0).exp2() }

expect notes_on(0) == [48, 75] and notes_on(4) == [43] and notes_on(64) == notes_on(0)
expect frequency(81).is_near(880.0, 0.001)
