// A score in memory.
import ./music { Music }
import ./pitch { Interval }

// A position in one of a Vocabulary's lists.
pub type Id = u32

// One note of an event, measured from the event's first note.
pub data Tone { interval: Interval, is_tied: Bool }

// All that a score's events can refer to. Each list has its commonest item first, because small
// ids have the shortest codes.
pub data Vocabulary {
  shapes: List<List<Tone>> = [],  // A rest has no tones, and a single note has one.
  lengths: List<List<u8>> = [],   // as written, such as "4." or "8/3"
  marks: List<List<u8>> = [],     // all of one event's markings, such as "[ff][accent]" or ""
}

// The sizes of a Vocabulary's lists.
pub data Counts { shapes: Size = 0, lengths: Size = 0, marks: Size = 0 }

pub fn Vocabulary.counts(self) -> Counts {
  Counts { shapes: @shapes.size, lengths: @lengths.size, marks: @marks.size }
}

// Whether it's possible to make an event at all.
pub spec fn Counts.has_any(self) -> Bool { @shapes > 0 and @lengths > 0 and @marks > 0 }

// `names` has one for each of the music's staves.
pub data Score { heading: List<Text>, names: List<Text>, vocabulary: Vocabulary, music: Music }
