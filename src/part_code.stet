// Writes the bits of one part, which is a series of passages. FORMAT.md describes them.
import ./bar_code { Melody }
import ./codes { Sink, Width, Writer, put_flag, put_number, put_signed }
import ./meter { Meter }
import ./music { Music, Span }
import ./passage { Borrowing, Passage, Place, Reference }

pub const distance_order = 2
pub const shift_order = 5

// Packs a part that `plan` divides into passages. A passage that the plan borrows is written out
// after all, unless borrowing it is smaller.
pub simd fn write(score: Music, part: Size, meter: Meter, plan: [Passage]) -> List<u8> {
  var writer = Writer(), melody = Melody()
  for proposed in plan {
    passage = if saves_space(meter, proposed) { proposed } else { proposed.written_out() }

    write_passage(edit writer, score, part, meter, passage, edit melody)
  }

  writer.finish()
}

fn write_passage(
  edit writer: Writer,
  score: Music,
  part: Size,
  meter: Meter,
  passage: Passage,
  edit melody: Melody,
) {
  // A passage is borrowed only when the reference and its corrections are smaller than writing it
  // out.
  proved require passage.reference is none
    or meter.size(passage) < meter.size(Passage { ..passage, reference: none })

  put_passage(edit writer, score, part, passage, edit melody)
}

fn saves_space(meter: Meter, passage: Passage) -> Bool {
  passage.reference is not none and meter.size(passage) < meter.size(passage.written_out())
}

fn put_passage<S: Sink>(
  edit sink: S,
  score: Music,
  part: Size,
  passage: Passage,
  edit melody: Melody,
) {
  put_reference(edit sink, part, passage.reference)
  for bar in passage.start..passage.end {
    events = score.span(score.position(part, bar))
    if passage.reference is some(reference) {
      model =
        reference.model(score, Place { part, bar }) else panic("the plan follows a missing bar")
      put_borrowed_bar(edit sink, score, events, model, reference.borrowing)
    } else {
      put_original_bar(edit sink, score, events)
    }

    if borrows_pitches(passage.reference) {
      melody.hear_bar(score.words(events))
    } else {
      bar_code.put_pitches(edit sink, score.words(events), edit melody)
    }
  }

  put_marker(edit sink, :end_of_passage)
}

fn borrows_pitches(reference: Reference?) -> Bool { reference?.borrowing is some(:notes(_)) }

// What comes next in a passage.
type Marker = bar | corrected_bar | end_of_passage

inline fn put_marker<S: Sink>(edit sink: S, marker: Marker) {
  put_flag(edit sink, marker is :bar)
  if marker is not :bar { put_flag(edit sink, marker is :corrected_bar) }
}

fn put_original_bar<S: Sink>(edit sink: S, score: Music, events: Span) {
  put_marker(edit sink, :bar)
  bar_code.put_rhythm(edit sink, score, events)
}

fn put_borrowed_bar<S: Sink>(
  edit sink: S,
  score: Music,
  events: Span,
  model: Span,
  borrowing: Borrowing,
) {
  has_corrections = bar_code.needs_corrections(score, events, model.start, borrowing.offset())
  put_marker(edit sink, if has_corrections { :corrected_bar } else { :bar })
  if has_corrections {
    bar_code.put_corrections(edit sink, score, events, model.start, borrowing.offset())
  }
}

// Returns how many bits it takes to name one of the parts above this one.
pub fn leader_width(part: Size) -> Width { u64(max(part - 1, 0)).bit_width() }

fn put_reference<S: Sink>(edit sink: S, part: Size, optional: Reference?) {
  put_flag(edit sink, optional is not none)
  reference = optional else return
  put_leader(edit sink, part, reference.part, reference.shift)
  put_flag(edit sink, reference.borrowing is :notes(_))
  if reference.borrowing is :notes(interval) { codes.put_interval(edit sink, interval) }
}

pub inline fn put_leader<S: Sink>(edit sink: S, part: Size, leader: Size, shift: Int) {
  put_flag(edit sink, leader == part)
  if leader == part {
    put_number(edit sink, -shift - 1, distance_order)
  } else {
    sink.put(leader, leader_width(part))
    put_flag(edit sink, shift != 0)
    if shift != 0 { put_signed(edit sink, shift, shift_order) }
  }
}
