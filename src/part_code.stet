// The bits of one part, which is a series of passages. FORMAT.md describes them.
import ./bar_code { Melody }
import ./codes { Counter, Sink, Width, Writer, put_flag, put_number, put_signed }
import ./music { Music, Span }
import ./passage { Borrowing, Passage, Place, Reference }
import ./planner { Sizes }

pub const distance_order = 2
pub const shift_order = 5

// Packs a part that `plan` divides into passages. A passage that the plan borrows is written out
// after all, unless borrowing it is smaller.
pub fn write(score: Music, part: Size, plan: [Passage]) -> List<u8> {
  var writer = Writer(), melody = Melody()
  for proposed in plan {
    passage = if saves_space(score, part, proposed, melody) {
      proposed
    } else {
      proposed.written_out()
    }

    write_passage(edit writer, score, part, passage, edit melody)
  }

  writer.finish()
}

fn write_passage(
  edit writer: Writer,
  score: Music,
  part: Size,
  passage: Passage,
  edit melody: Melody,
) {
  // A passage is borrowed only when the reference and its corrections are smaller than writing it
  // out.
  proved require passage.reference is none
    or size(score, part, passage, melody)
      < size(score, part, Passage { ..passage, reference: none }, melody)

  put_passage(edit writer, score, part, passage, edit melody)
}

fn saves_space(score: Music, part: Size, passage: Passage, melody: Melody) -> Bool {
  passage.reference is not none
    and size(score, part, passage, melody) < size(score, part, passage.written_out(), melody)
}

// Returns how many bits a passage takes.
fn size(score: Music, part: Size, passage: Passage, before: Melody) -> Int {
  var counter = Counter(), melody = before
  put_passage(edit counter, score, part, passage, edit melody)
  counter.total
}

fn put_passage<S: Sink>(
  edit sink: S,
  score: Music,
  part: Size,
  passage: Passage,
  edit melody: Melody,
) {
  put_reference(edit sink, part, passage.reference)
  for bar in passage.start..passage.end {
    events = score.span(score.position(part, bar))
    if passage.reference is some(reference) {
      model =
        reference.model(score, Place { part, bar }) else panic("the plan follows a missing bar")
      put_borrowed_bar(edit sink, score, events, model, reference.borrowing)
    } else {
      put_original_bar(edit sink, score, events)
    }

    if borrows_pitches(passage.reference) {
      melody.hear_bar(score.words(events))
    } else {
      bar_code.put_pitches(edit sink, score.words(events), edit melody)
    }
  }

  put_marker(edit sink, :end_of_passage)
}

// Tells the planner what `put_passage` would write for one part, a piece at a time.
pub type Meter { score: read Music, part: Size, pitch_sizes: List<Int> }

pub fn Meter.new(score: Music, part: Size) -> Meter {
  var melody = Melody()
  pitch_sizes = List.filled_by(score.layout.staves[part].bar_count, bar => {
    var counter = Counter()
    bar_code.put_pitches(
      edit counter,
      score.words(score.span(score.position(part, bar))),
      edit melody,
    )
    counter.total
  })

  Meter { score, part, pitch_sizes }
}

pub Meter is Sizes {
  fn overhead(self, reference: Reference?) -> Int {
    var counter = Counter()
    put_reference(edit counter, @part, reference)
    put_marker(edit counter, :end_of_passage)
    counter.total
  }

  fn bar_size(self, bar: Size, reference: Reference?) -> Int? {
    var counter = Counter()
    events = @score.span(@score.position(@part, bar))
    if reference is some(to) {
      model = try to.model(@score, Place { part: @part, bar })
      if model.size != events.size { return none }
      put_borrowed_bar(edit counter, @score, events, model, to.borrowing)
    } else {
      put_original_bar(edit counter, @score, events)
    }

    counter.total + if borrows_pitches(reference) { 0 } else { @pitch_sizes[bar] }
  }
}

fn borrows_pitches(reference: Reference?) -> Bool { reference?.borrowing is some(:notes(_)) }

// What comes next in a passage.
type Marker = bar | corrected_bar | end_of_passage

inline fn put_marker<S: Sink>(edit sink: S, marker: Marker) {
  put_flag(edit sink, marker is :bar)
  if marker is not :bar { put_flag(edit sink, marker is :corrected_bar) }
}

fn put_original_bar<S: Sink>(edit sink: S, score: Music, events: Span) {
  put_marker(edit sink, :bar)
  bar_code.put_rhythm(edit sink, score, events)
}

fn put_borrowed_bar<S: Sink>(
  edit sink: S,
  score: Music,
  events: Span,
  model: Span,
  borrowing: Borrowing,
) {
  has_corrections = bar_code.needs_corrections(score, events, model.start, borrowing.offset())
  put_marker(edit sink, if has_corrections { :corrected_bar } else { :bar })
  if has_corrections {
    bar_code.put_corrections(edit sink, score, events, model.start, borrowing.offset())
  }
}

// Returns how many bits it takes to name one of the parts above this one.
pub fn leader_width(part: Size) -> Width { u64(max(part - 1, 0)).bit_width() }

fn put_reference<S: Sink>(edit sink: S, part: Size, optional: Reference?) {
  put_flag(edit sink, optional is not none)
  reference = optional else return
  put_flag(edit sink, reference.part == part)
  if reference.part == part {
    put_number(edit sink, -reference.shift - 1, distance_order)
  } else {
    sink.put(reference.part, leader_width(part))
    put_flag(edit sink, reference.shift != 0)
    if reference.shift != 0 { put_signed(edit sink, reference.shift, shift_order) }
  }

  put_flag(edit sink, reference.borrowing is :notes(_))
  if reference.borrowing is :notes(interval) { codes.put_interval(edit sink, interval) }
}
