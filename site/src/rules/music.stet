// What there is to hear. Each pendulum chimes at the far right of its swing, so a snake is a run of
// notes, rows are chords, and the line-up is all fifteen at once.
import ./acrobat { Acrobat }
import ./wave { Cord, cord_count }

// `pitch` is in semitones above middle C, and `delay` is in seconds.
pub data Note { pitch: Int, volume: F64, delay: F64 = 0.0 }

pub fn Note.frequency(self) -> F64 { 261.63 * (F64(@pitch) / 12.0).exp2() }

// The scale is pentatonic, so no two cords clash.
fn pitch_of(cord: Cord) -> Int {
  degree = cord_count - cord
  [0, 2, 4, 7, 9][degree % 5] + 12 * (degree / 5 - 1)
}

// The notes for one tick.
pub fn notes_between(before: Acrobat, after: Acrobat) -> List<Note> {
  var notes = List<Note>()
  if after.tick != before.tick + 1 { return notes }
  for cord in 1..=cord_count {
    if wave.phase(cord, after.tick) < wave.phase(cord, before.tick) {
      notes.push(Note { pitch: pitch_of(cord), volume: 0.025 })
    }
  }

  if after.ribbons > before.ribbons {
    for i, pitch in [19, 24, 28] {
      notes.push(Note { pitch, volume: 0.1, delay: 0.06 * F64(i) })
    }
  }

  if after.falls > before.falls {
    for i, pitch in [-5, -12] {
      notes.push(Note { pitch, volume: 0.18, delay: 0.12 * F64(i) })
    }
  }

  notes
}
