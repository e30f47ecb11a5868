// The names of notes, such as F#4, as numbers with the first byte lowest.
import ./notes { Note }
import ./pitch { Pitch }

pub spec fn text(note: Note) -> [u8] {
  pitch.name(notes.step(note), Int(notes.fifth(note)) / 7 - 2)
}

// A pitch keeps its name when it's turned into a note.
pub proof fn name_survives(written: Pitch) {
  claim notes.is_valid(notes.of(written))
  claim text(notes.of(written)) == pitch.name(written.staff_step(), written.accidental())
}

pub inline fn size(name: u32) -> Size { 4 - name.leading_zeros() / 8 }

spec fn spells(name: u32, letters: [u8]) -> Bool { name.le_bytes()[..size(name)] == letters }

const name_count = notes.step_count * notes.fifth_count

type Names { all: List<u32> } where all.size == name_count
  claim every at, name in @all {
    spells(name, pitch.name(at % notes.step_count, at / notes.step_count / 7 - 2))
  }

const names = all_names()

fn all_names() -> Names {
  var all = List<u32>()
  for at in 0..name_count {
    all.push(name_of(Pitch(at % notes.step_count, at / notes.step_count / 7 - 2)))
  }

  Names { all }
}

fn name_of(written: Pitch) -> u32 {
  claim spells(result, pitch.name(written.staff_step(), written.accidental()))

  var letters = List<u8>()
  written.write(edit letters)
  letters.grow_to(4, 0)
  letters.load_le32(0)
}

pub inline fn of(note: Note) -> u32 {
  claim if notes.is_valid(note) { spells(result, text(note)) }

  names.all[Int(notes.step(note)) + notes.step_count * Int(notes.fifth(note))]
}
