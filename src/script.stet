// What a part's bits say to do. part_reader writes it on one core while player carries out the part
// before on another.
import ./kinds { Kind }
import ./notes { Offset }
import ./passage { Passage }
import ./score { Id }

// Which of some events are notes, as a bit for each with the first lowest, and then a 1. That's all
// that has to be known about a bar to read the bits of one that follows it.
pub type Pattern = u32

pub const max_pattern_size = 30

// A bar that's too long for one pattern has a number in its place that's at least this.
pub const long: u32 = 1 << 31

pub inline fn event_count(pattern: Pattern) -> Int { 31 - pattern.leading_zeros() }

pub inline fn has_notes(pattern: Pattern) -> Bool { pattern & (pattern -% 1) != 0 }

// Makes the passage that stops before the bar `end`. Unless it's written out, it starts as a copy
// of the bars from `model` on. Bars are positions in the layout.
pub data Step { model: Int, end: Int, offset: Offset, is_written: Bool, has_leaps: Bool }

// `offset` is on top of the passage's.
pub data Correction { bar: Int, event: Int, change: Id, offset: Offset }

// The top byte has the fifths that a change of accidental adds, and the next has the steps from the
// previous pitch, which wrap. The low half is the reader's, for counting bits.
pub type Leap = u32

// A passage, and how many of its bars have a note.
pub data Entry { passage: Passage, playing_bars: Size }

// A change is a Kind in which 0 keeps what the event had, and every other id is one too high.
// Changes are numbered through the whole score, and each script has those that are new.
pub data Script {
  part: Size = 0,
  head: Size = 0,  // of its stave
  patterns: List<Pattern> = [],
  long_bar_sizes: List<Int> = [],
  steps: List<Step> = [],
  corrections: List<Correction> = [],
  written: List<Id> = [],  // a change for each event that's written out
  leaps: List<Leap> = [],  // followed by any number that aren't used
  new_changes: List<Kind> = [],
  entries: List<Entry> = [],  // only if they were asked for
}

// Guesses how much room a part of this many packed bytes will need.
pub fn Script.new(bytes: Size) -> Script {
  var empty = Script {}
  empty.steps.reserve(bytes / 6)
  empty.corrections.reserve(bytes / 4)
  empty.written.reserve(bytes)
  empty.leaps.reserve(bytes + 1024)
  empty
}

pub fn Script.clear(edit self) {
  @patterns.clear()
  @long_bar_sizes.clear()
  @steps.clear()
  @corrections.clear()
  @written.clear()
  @new_changes.clear()
  @entries.clear()
}

pub fn changed(kind: Kind, change: Kind) -> Kind {
  Kind {
    shape: if change.shape == 0 { kind.shape } else { change.shape - 1 },
    length: if change.length == 0 { kind.length } else { change.length - 1 },
    marks: if change.marks == 0 { kind.marks } else { change.marks - 1 },
  }
}
