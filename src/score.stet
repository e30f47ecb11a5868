// A score in memory.
import ./kinds { Kind }
import ./music { Music, Word }
import ./note_names
import ./notes { Note }
import ./pitch { Interval, Pitch }

// A position in one of a Vocabulary's lists.
pub type Id = u32

// One note of an event, measured from the event's first note.
pub data Tone { interval: Interval, is_tied: Bool }

pub fn Tone.pitch(self, first: Note) -> Pitch {
  // It's the pitch whose name is printed.
  claim pitch.name(result.staff_step(), result.accidental())
    == note_names.text(notes.transposed(first, notes.offset(@interval)))

  note = notes.transposed(first, notes.offset(@interval))
  Pitch(notes.step(note), Int(notes.fifth(note)) / 7 - 2)
}

// All that a score's events can refer to. Each list has its commonest item first, because small
// ids have the shortest codes.
pub data Vocabulary {
  shapes: List<List<Tone>> = [],  // A rest has no tones, and a single note has one.
  lengths: List<List<u8>> = [],   // as written, such as "4." or "8/3"
  marks: List<List<u8>> = [],     // all of one event's markings, such as "[ff][accent]" or ""
}

// The sizes of a Vocabulary's lists.
pub data Counts { shapes: Size = 0, lengths: Size = 0, marks: Size = 0 }

pub fn Vocabulary.counts(self) -> Counts {
  Counts { shapes: @shapes.size, lengths: @lengths.size, marks: @marks.size }
}

// Whether it's possible to make an event at all.
pub spec fn Counts.has_any(self) -> Bool { @shapes > 0 and @lengths > 0 and @marks > 0 }

// `names` has one for each of the music's staves.
pub data Score { heading: List<Text>, names: List<Text>, vocabulary: Vocabulary, music: Music }

pub spec fn Vocabulary.has(self, kind: Kind) -> Bool {
  kind.shape < @shapes.size and kind.length < @lengths.size and kind.marks < @marks.size
}

// Each note of the chord is on the staff and has a name.
pub spec fn is_spelled(first: Note, tones: [Tone]) -> Bool {
  every tone in tones {
    notes.is_valid(first) and notes.is_valid(notes.transposed(first, notes.offset(tone.interval)))
  }
}

pub spec fn Vocabulary.spells(self, kinds: [Kind], word: Word, group: Int) -> Bool {
  id = music.kind_number(word, group)
  0 < id < kinds.size
    and @has(kinds[id])
    and is_spelled(music.note(word), @shapes[kinds[id].shape])
    and word & 3 == music.flags_for(@shapes[kinds[id].shape])
}

// What comes out of a packed file. Whatever was in the file, each event can be written as text.
pub type Unpacked { pub readonly vocabulary: Vocabulary, pub readonly music: Music }
  claim can_be_written(@vocabulary, @music)

spec fn can_be_written(vocabulary: Vocabulary, bars: Music) -> Bool {
  (every id in 1..bars.kinds.size { vocabulary.has(bars.kinds[id]) })
    and every at in 0..bars.event_count {
      vocabulary.spells(bars.kinds, bars.events.words[at], bars.events.group(at))
    }
}

pub fn Unpacked.new(take vocabulary: Vocabulary, take bars: Music) -> Unpacked {
  proved require can_be_written(vocabulary, bars)

  Unpacked { vocabulary, music: bars }
}

pub fn Unpacked.into_vocabulary(take self) -> Vocabulary { take @vocabulary }
