// The names of notes, such as F#4, as numbers with the first byte lowest.
import ./notes { Note }
import ./pitch { Pitch }

const names = all_names()

fn all_names() -> List<u32> {
  var all = List.filled(notes.step_count * notes.fifth_count, u32(0))
  for step in 0..notes.step_count {
    for accidental in -2..=2 {
      var text = List<u8>()
      Pitch(step, accidental).write(edit text)
      all[position(notes.of(Pitch(step, accidental)))] = u32(text.load_le64_padded())
    }
  }

  all
}

inline fn position(note: Note) -> Size {
  Int(notes.step(note)) + notes.step_count * Int(notes.fifth(note))
}

pub inline fn of(note: Note) -> u32 { names[position(note)] }
