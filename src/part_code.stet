// Writes the bits of one part, which is a series of passages. FORMAT.md describes them.
import ./bar_code { Melody }
import ./codes { Counter, Sink, Width, Writer, put_flag, put_number, put_signed }
import ./music { Music, Span }
import ./passage { Borrowing, Passage, Place, Reference }

pub const distance_order = 2
pub const shift_order = 5

// Packs a part that `plan` divides into passages. A passage that the plan borrows is written out
// after all, unless borrowing it is smaller.
pub simd fn write(score: Music, part: Size, plan: [Passage]) -> List<u8> {
  claim never uses put_passage except [write_passage]

  // Whatever the plan, borrowing never makes a part larger.
  claim result.size <= all_written_out(score, part, plan).bits.size.ceil_div(8)

  var writer = Writer(), melody = Melody()
  for done, proposed in plan {
    spec plain = all_written_out(score, part, plan[..done])

    invariant writer.bits().size <= plain.bits.size and melody == plain.melody

    write_passage(edit writer, score, part, proposed, edit melody)
  }

  writer.finish()
}

fn write_passage(
  edit writer: Writer,
  score: Music,
  part: Size,
  proposed: Passage,
  edit melody: Melody,
) {
  // A passage is borrowed only when the reference and its corrections are smaller than writing it
  // out. Both sizes are those of real bits, so the planner's meter has no say in this.
  spec plain = written_out(score, part, proposed, old melody)
  spec if_written_out = (old writer).bits() + plain.bits
  claim writer.bits() == if_written_out or writer.bits().size < if_written_out.size

  // Either way, the passages before and after it get the same bits.
  claim (old writer).bits().is_prefix_of(writer.bits()) and melody == plain.melody

  if proposed.reference is not none {
    (start, heard) = (writer.size(), melody)
    put_passage(edit writer, score, part, proposed, edit melody)
    if saves_space(writer.size() - start, score, part, proposed, heard) { return }
    writer.truncate(start)
    melody = heard
  }

  put_passage(edit writer, score, part, proposed.written_out(), edit melody)
}

// Whether writing the passage out would take more than `size` bits. A bar or two usually shows
// that.
fn saves_space(size: Int, score: Music, part: Size, passage: Passage, heard: Melody) -> Bool {
  claim result == (size < written_out(score, part, passage, heard).bits.size)

  var counter = Counter(), melody = heard
  put_reference(edit counter, part, none)
  put_marker(edit counter, :end_of_passage)
  for bar in passage.start..passage.end {
    spec plain = written_bars(score, part, passage.start, bar, heard)

    invariant counter.bits().size == 3 + plain.bits.size and melody == plain.melody

    proof more_bars_take_more_bits(score, part, passage.start, bar, passage.end, heard)
    if size < counter.total { return true }
    put_written_bar(edit counter, score, bar_at(score, part, bar), edit melody)
  }

  size < counter.total
}

// Some bits, and the melody after them.
spec data Code { bits: List<Bool>, melody: Melody }

// What FORMAT.md says that a passage is, if it's written out.
spec fn written_out(score: Music, part: Size, passage: Passage, melody: Melody) -> Code {
  bars = written_bars(score, part, passage.start, passage.end, melody)
  Code { bits: [false] + bars.bits + [false, false], melody: bars.melody }
}

spec fn all_written_out(score: Music, part: Size, plan: [Passage]) -> Code {
  last = plan.last() else return Code { bits: [], melody: Melody {} }
  earlier = all_written_out(score, part, plan[..plan.size - 1])
  more = written_out(score, part, last, earlier.melody)
  Code { bits: earlier.bits + more.bits, melody: more.melody }
}

spec fn written_bars(score: Music, part: Size, start: Int, end: Int, melody: Melody) -> Code {
  decreases end - start

  if end <= start { return Code { bits: [], melody } }
  earlier = written_bars(score, part, start, end - 1, melody)
  more = written_bar(score, events_of(score, part, end - 1), earlier.melody)
  Code { bits: earlier.bits + more.bits, melody: more.melody }
}

spec fn written_bar(score: Music, events: Span, melody: Melody) -> Code {
  words = if events.start + events.size <= score.event_count {
    score.events.words[events.start..events.start + events.size]
  } else {
    []
  }

  Code {
    bits: [true] + bar_code.rhythm_code(score, events) + melody.pitches_code(words),
    melody: melody.after(words),
  }
}

// A bar that the score doesn't have is empty.
spec fn events_of(score: Music, part: Size, bar: Int) -> Span {
  stave = score.layout.staves.get(part) else return Span { start: 0, size: 0 }
  (ends, at) = (score.layout.ends, stave.head + 1 + bar)
  if not (0 < at < ends.size and ends[at - 1] <= ends[at]) { return Span { start: 0, size: 0 } }
  Span { start: ends[at - 1], size: ends[at] - ends[at - 1] }
}

proof fn more_bars_take_more_bits(
  score: Music,
  part: Size,
  start: Int,
  middle: Int,
  end: Int,
  melody: Melody,
) {
  require middle <= end
  claim written_bars(score, part, start, middle, melody).bits.size
    <= written_bars(score, part, start, end, melody).bits.size
}

inline fn bar_at(score: Music, part: Size, bar: Size) -> Span {
  claim result == events_of(score, part, bar) and result.start + result.size <= score.event_count

  score.span(score.position(part, bar))
}

fn put_passage<S: Sink>(
  edit sink: S,
  score: Music,
  part: Size,
  passage: Passage,
  edit melody: Melody,
) {
  spec plain = written_out(score, part, passage, old melody)
  claim (old sink).bits().is_prefix_of(sink.bits()) and melody == plain.melody
  claim if passage.reference is none { sink.bits() == (old sink).bits() + plain.bits }

  put_reference(edit sink, part, passage.reference)
  for bar in passage.start..passage.end {
    spec so_far = written_bars(score, part, passage.start, bar, old melody)

    invariant (old sink).bits().is_prefix_of(sink.bits()) and melody == so_far.melody
    invariant if passage.reference is none {
      sink.bits() == (old sink).bits() + [false] + so_far.bits
    }

    events = bar_at(score, part, bar)
    if passage.reference is some(reference) {
      model =
        reference.model(score, Place { part, bar }) else panic("the plan follows a missing bar")
      put_borrowed_bar(edit sink, score, events, model, reference.borrowing, edit melody)
    } else {
      put_written_bar(edit sink, score, events, edit melody)
    }
  }

  put_marker(edit sink, :end_of_passage)
}

// What comes next in a passage.
type Marker = bar | corrected_bar | end_of_passage

inline fn put_marker<S: Sink>(edit sink: S, marker: Marker) {
  put_flag(edit sink, marker is :bar)
  if marker is not :bar { put_flag(edit sink, marker is :corrected_bar) }
}

fn put_written_bar<S: Sink>(edit sink: S, score: Music, events: Span, edit melody: Melody) {
  proved require events.start + events.size <= score.event_count
  spec plain = written_bar(score, events, old melody)
  claim sink.bits() == (old sink).bits() + plain.bits and melody == plain.melody

  put_marker(edit sink, :bar)
  bar_code.put_rhythm(edit sink, score, events)
  bar_code.put_pitches(edit sink, score.words(events), edit melody)
}

fn put_borrowed_bar<S: Sink>(
  edit sink: S,
  score: Music,
  events: Span,
  model: Span,
  borrowing: Borrowing,
  edit melody: Melody,
) {
  claim (old sink).bits().is_prefix_of(sink.bits())
  claim melody == (old melody).after(score.words(events))

  has_corrections = bar_code.needs_corrections(score, events, model.start, borrowing.offset())
  put_marker(edit sink, if has_corrections { :corrected_bar } else { :bar })
  if has_corrections {
    bar_code.put_corrections(edit sink, score, events, model.start, borrowing.offset())
  }

  match borrowing {
    :notes(_) => melody.hear_bar(score.words(events))
    :rhythm => bar_code.put_pitches(edit sink, score.words(events), edit melody)
  }
}

// Returns how many bits it takes to name one of the parts above this one.
pub fn leader_width(part: Size) -> Width { u64(max(part - 1, 0)).bit_width() }

fn put_reference<S: Sink>(edit sink: S, part: Size, optional: Reference?) {
  claim (old sink).bits().is_prefix_of(sink.bits())
  claim if optional is none { sink.bits() == (old sink).bits() + [false] }

  put_flag(edit sink, optional is not none)
  reference = optional else return
  put_leader(edit sink, part, reference.part, reference.shift)
  put_flag(edit sink, reference.borrowing is :notes(_))
  if reference.borrowing is :notes(interval) { codes.put_interval(edit sink, interval) }
}

pub inline fn put_leader<S: Sink>(edit sink: S, part: Size, leader: Size, shift: Int) {
  require leader <= part
  claim (old sink).bits().is_prefix_of(sink.bits())

  put_flag(edit sink, leader == part)
  if leader == part {
    put_number(edit sink, -shift - 1, distance_order)
  } else {
    sink.put(leader, leader_width(part))
    put_flag(edit sink, shift != 0)
    if shift != 0 { put_signed(edit sink, shift, shift_order) }
  }
}
