// Remembers the events that a parser has read, so that it can recognize them in one step.
//
// A rest or a chord is remembered by its whole text. A lone note is remembered by what follows its
// pitch, so that one entry serves for every pitch.
import masks
import ./music { Word }
import ./note_names
import ./notes
import ./pitch

// An event's text has to be shorter than this to be remembered.
const max_size = 32

// How many bytes are looked at for each event: the longest pitch, and then the longest text.
pub const reach = 4 + max_size

const slot_bits = 10

// If the text comes after a pitch, `word` has no note, and `tag` is 1 more than twice the text's
// size. Otherwise `tag` is just twice the size, which is 0 in an empty entry.
data Entry { text: [u8; max_size] = [0; max_size], word: Word = 0, tag: u32 = 0 }

pub type Glossary { entries: List<Entry> } where entries.size == 1 << slot_bits

pub spec fn Glossary.is_all_of(self, kind_count: Int) -> Bool {
  every entry in @entries {
    entry.tag == 0 or 0 < music.low_kind(entry.word) < kind_count
  }
}

pub fn Glossary.new() -> Glossary { Glossary { entries: List.filled(1 << slot_bits, Entry {}) } }

// A word that has just a note.
type NoteWord = Word where it & 0xffff == 0

// A pitch's name, with its first byte lowest.
data Name { bytes: u32 = 0, word: NoteWord = 0 }

// No two names have the same slot.
inline fn name_slot(bytes: u32) -> Int { Int((bytes *% 0x0aff_01fd) >> 22) }

const names = all_names()

fn all_names() -> List<Name> {
  var all = List.filled(1 << 10, Name {})
  for step in 0..notes.step_count {
    for accidental in -2..=2 {
      note = notes.of(pitch.Pitch(step, accidental))
      edit slot = all[name_slot(note_names.of(note))]
      if slot.bytes != 0 { panic("two names have the same slot") }
      slot = Name { bytes: note_names.of(note), word: music.with_note(0, note) }
    }
  }

  all
}

// How the event at the start of some text is looked up. It ends at `end`, and its entry has the
// text from `start` on.
data Key { start: Int, end: Int, note: Word, tag: u32, slot: Int }

inline fn Key.new(text: [u8]) -> Key {
  require text.size == reach
  claim result.note & 0xffff == 0

  end = masks.bitmask_x32(k => text[k] <= ' ').trailing_zeros()

  // A name ends with the first digit.
  name_size = 1 + (masks.bitmask_x16(k => text[k] -% '0' <= 9) | 8).trailing_zeros() % 4
  bytes = text.load_le32(0) & (u32.max_value() >> (32 - 8 * name_size))
  name = names[name_slot(bytes)]

  // A chord's first + comes after a name and perhaps a tie, so within six bytes.
  may_be_chord = masks.bitmask_x16(k => text[k] == '+') % 64 != 0
  is_lone = u32((name.bytes == bytes) & (not may_be_chord))
  start = name_size * Int(is_lone)
  size = end - start
  head = text.load_le64(start) <<% (8 * max(8 - size, 0) % 64)
  tail = if size > 8 { text.load_le64(end - 8) } else { 0 }
  hash = (head ^ (head >> 32) ^ tail.rotate_left(19)) *% 0x9e37_79b9_7f4a_7c15
  Key {
    start,
    end,
    note: name.word * is_lone,
    tag: u32.wrap(2 * size) | is_lone,
    slot: Int(hash >> (64 - slot_bits)),
  }
}

// Returns the event that the text starts with, and its size, if it's been remembered. The
// caller still has to check what follows it.
pub inline fn Glossary.find(self, text: [u8]) -> (Word, Int)? {
  require text.size == reach
  claim if result is some((word, _)) {
    any entry in @entries { entry.tag != 0 and music.is_same_kind(word, entry.word) }
  }

  key = Key(text)
  entry = @entries[key.slot]
  row = text[key.start..key.start + max_size]
  alike = masks.bitmask_x32(k => row[k] != entry.text[k]).trailing_zeros()
  if entry.tag == key.tag and alike >= key.end - key.start and key.tag > 0 {
    (entry.word | key.note, key.end)
  } else {
    none
  }
}

// Remembers that the text starts with this event, which takes `size` bytes.
pub simd fn Glossary.add(edit self, text: [u8], size: Size, word: Word) {
  require text.size == reach
  claim every slot, entry in @entries {
    entry == (old @entries)[slot] or music.is_same_kind(entry.word, word)
  }

  key = Key(text)
  if key.end != size or size == max_size { return }
  edit entry = @entries[key.slot]
  entry.text.copy_from(text[key.start..key.start + max_size])
  (entry.word, entry.tag) = (word ^ key.note, key.tag)
}
