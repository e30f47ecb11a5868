// What a part's bits say to do. part_reader writes it on one core while player carries out the part
// before on another.
import ./kinds { Kind }
import ./notes { Offset }
import ./passage { Passage }
import ./score { Counts, Id }

// Which of some events are notes, as a bit for each with the first lowest, and then a 1. That's all
// that has to be known about a bar to read the bits of one that follows it.
pub type Pattern = u32

pub const max_pattern_size = 30

// A bar that's too long for one pattern has a number in its place that's at least this.
pub const long: u32 = 1 << 31

pub inline fn event_count(pattern: Pattern) -> Int { 31 - pattern.leading_zeros() }

pub inline fn has_notes(pattern: Pattern) -> Bool { pattern & (pattern -% 1) != 0 }

// Makes the passage that stops before the bar `end`. Unless it's written out, it starts as a copy
// of the bars from `model` on. Bars are positions in the layout.
pub data Step { model: Int, end: Int, offset: Offset, is_written: Bool, has_leaps: Bool }

// `offset` is on top of the passage's.
pub data Correction { bar: Int, event: Int, change: Id, offset: Offset }

pub spec fn Correction.is_before(self, bar: Int, event: Int) -> Bool {
  @bar < bar or (@bar == bar and @event < event)
}

// They're in order, and all come before this event.
pub spec fn lead_up_to(corrections: [Correction], bar: Int, event: Int) -> Bool {
  (every i in 1..corrections.size {
    corrections[i - 1].is_before(corrections[i].bar, corrections[i].event)
  }) and every correction in corrections { correction.is_before(bar, event) }
}

// The change only has ids that are in the vocabulary.
pub spec fn is_allowed(change: Kind, counts: Counts) -> Bool {
  change.shape <= counts.shapes and change.length <= counts.lengths and change.marks <= counts.marks
}

// The top byte has the fifths that a change of accidental adds, and the next has the steps from the
// previous pitch, which wrap. The low half is the reader's, for counting bits.
pub type Leap = u32

// What the proofs know of one of a script's bars.
pub spec data Bar { size: Int, is_written: Bool }

pub spec fn written_count(bars: [Bar]) -> Int {
  bars.sum(bar => if bar.is_written { bar.size } else { 0 })
}

// A change is a Kind in which 0 keeps what the event had, and every other id is one too high.
// Changes are numbered through the whole score, and each script has those that are new.
pub data Script {
  part: Size = 0,
  head: Size = 0,  // of its stave
  patterns: List<Pattern> = [],
  long_bar_sizes: List<Size> = [],
  steps: List<Step> = [],
  corrections: List<Correction> = [],
  written: List<Id> = [],  // a change for each event that's written out
  leaps: List<Leap> = [],  // followed by any number that aren't used
  leap_count: Size = 0,
  new_changes: List<Kind> = [],
  change_count: Size = 0,        // with those of earlier scripts
  counts: Counts = Counts {},    // of the vocabulary that it was read with
  passages: List<Passage> = [],  // only if they were asked for
  bars: ProofOnly<List<Bar>> = proof_only([]),
}

pub spec fn Script.next_bar(self) -> Int { @head + 1 + @bars.size }

// It has a change for each event that's written out, and each correction is to an event of a
// borrowed bar.
pub spec fn Script.fills_its_bars(self, counts: Counts, change_count: Int) -> Bool {
  (every bar in @bars { bar.size > 0 })
    and @written.size == written_count(@bars)
    and (every change in @written { 0 < change < change_count and counts.has_any() })
    and lead_up_to(@corrections, @next_bar(), 0)
    and every correction in @corrections {
      0 < correction.change < change_count
        and is_borrowed(@bars, correction.bar - @head - 1, correction.event)
    }
}

pub spec fn is_borrowed(bars: [Bar], bar: Int, event: Int) -> Bool {
  0 <= bar < bars.size and not bars[bar].is_written and 0 <= event < bars[bar].size
}

// The first bar that a step makes.
pub spec fn start_of(steps: [Step], head: Int, number: Int) -> Int {
  if 0 < number <= steps.size { steps[number - 1].end } else { head + 1 }
}

// The steps make each bar once, in order.
pub spec fn steps_make(steps: [Step], head: Int, bars: [Bar]) -> Bool {
  start_of(steps, head, steps.size) == head + 1 + bars.size
    and every number, step in steps { step.makes(start_of(steps, head, number), head, bars) }
}

// A step's model is earlier in its own part, or else wholly above it.
pub spec fn Step.makes(self, start: Int, head: Int, bars: [Bar]) -> Bool {
  head < start < @end <= head + 1 + bars.size
    and 0 < @model <= start
    and (@is_written or head < @model < start or @model + @end - start <= head)
    and every bar in start - head - 1..@end - head - 1 { bars[bar].is_written == @is_written }
}

// `patterns` and `long_bar_sizes` give the size of each bar.
pub spec fn Script.has_sizes(self) -> Bool {
  @patterns.size == @bars.size and every bar, pattern in @patterns {
    if pattern < long {
      event_count(pattern) == @bars[bar].size
    } else {
      @long_bar_sizes.get(long_count(@patterns, bar)) is some(size) and size == @bars[bar].size
    }
  }
}

pub spec fn long_count(patterns: [Pattern], end: Int) -> Int {
  decreases end
  claim 0 <= result <= patterns.size and result <= max(end, 0)

  if not (0 < end <= patterns.size) { return 0 }
  long_count(patterns, end - 1) + Int(patterns[end - 1] >= long)
}

pub spec fn Script.is_playable(self) -> Bool {
  @fills_its_bars(@counts, @change_count)
    and steps_make(@steps, @head, @bars)
    and @has_sizes()
    and every change in @new_changes { is_allowed(change, @counts) }
}

// The script of a whole part.
pub type Playable { pub readonly script: Script }
  claim @script.is_playable()

pub fn Playable.new(take finished: Script) -> Playable {
  proved require finished.is_playable()

  Playable { script: finished }
}

// This is so that its memory can be reused.
pub fn Playable.into_spare(take self) -> Script { take @script }

// Guesses how much room a part of this many packed bytes will need.
pub fn Script.new(bytes: Size) -> Script {
  claim never panics

  var empty = Script {}
  empty.steps.reserve(bytes / 6)
  empty.corrections.reserve(bytes / 4)
  empty.written.reserve(bytes)
  empty.leaps.reserve(bytes + 1024)
  empty
}

// Empties the lists that grow as a part is read.
pub fn Script.begin(edit self, part: Size, head: Size) {
  (@part, @head, @leap_count, @bars) = (part, head, 0, proof_only([]))
  @steps.clear()
  @corrections.clear()
  @written.clear()
  @passages.clear()
}

pub fn changed(kind: Kind, change: Kind) -> Kind {
  Kind {
    shape: if change.shape == 0 { kind.shape } else { change.shape - 1 },
    length: if change.length == 0 { kind.length } else { change.length - 1 },
    marks: if change.marks == 0 { kind.marks } else { change.marks - 1 },
  }
}
