// The bits of one part, which is a series of passages. FORMAT.md describes them.
import ./archive { Section }
import ./bar_code { Melody }
import ./codes { Counter, Malformed, Reader, Sink, Width, Writer, put_flag, put_number, put_signed }
import ./passage { Borrowing, Passage, Place, Reference }
import ./planner { Sizes }
import ./score { Event, Part, Vocabulary }

const distance_order = 2
const shift_order = 5

// Packs a part that `plan` divides into passages. A passage that the plan borrows is written out
// after all, unless borrowing it is smaller.
pub fn write(parts: [Part], part: Size, plan: [Passage]) -> List<u8> {
  var writer = Writer(), melody = Melody()
  for proposed in plan {
    passage = if saves_space(parts, part, proposed, melody) {
      proposed
    } else {
      proposed.written_out()
    }

    write_passage(edit writer, parts, part, passage, edit melody)
  }

  writer.finish()
}

fn write_passage(
  edit writer: Writer,
  parts: [Part],
  part: Size,
  passage: Passage,
  edit melody: Melody,
) {
  put_passage(edit writer, parts, part, passage, edit melody)
}

fn saves_space(parts: [Part], part: Size, passage: Passage, melody: Melody) -> Bool {
  passage.reference is not none
    and size(parts, part, passage, melody) < size(parts, part, passage.written_out(), melody)
}

// Returns how many bits a passage takes.
fn size(parts: [Part], part: Size, passage: Passage, before: Melody) -> Int {
  var counter = Counter(), melody = before
  put_passage(edit counter, parts, part, passage, edit melody)
  counter.total
}

pub fn put_passage<S: Sink>(
  edit sink: S,
  parts: [Part],
  part: Size,
  passage: Passage,
  edit melody: Melody,
) {
  put_reference(edit sink, part, passage.reference)
  for bar in passage.start..passage.end {
    events = parts[part].bars.at(bar)
    if passage.reference is some(reference) {
      model =
        reference.model(parts, Place { part, bar }) else panic("the plan follows a missing bar")
      put_borrowed_bar(edit sink, events, model, reference.borrowing)
    } else {
      put_original_bar(edit sink, events)
    }

    if borrows_pitches(passage.reference) {
      melody.hear_bar(events)
    } else {
      bar_code.put_pitches(edit sink, events, edit melody)
    }
  }

  put_marker(edit sink, :end_of_passage)
}

// Tells the planner what `put_passage` would write for one part, a piece at a time.
pub type Meter { parts: [Part], part: Size, pitch_sizes: List<Int> }

pub fn Meter.new(parts: [Part], part: Size) -> Meter {
  var melody = Melody()
  pitch_sizes = List.filled_by(parts[part].bars.count(), bar => {
    var counter = Counter()
    bar_code.put_pitches(edit counter, parts[part].bars.at(bar), edit melody)
    counter.total
  })

  Meter { parts, part, pitch_sizes }
}

pub Meter is Sizes {
  fn overhead(self, reference: Reference?) -> Int {
    var counter = Counter()
    put_reference(edit counter, @part, reference)
    put_marker(edit counter, :end_of_passage)
    counter.total
  }

  fn bar_size(self, bar: Size, reference: Reference?) -> Int? {
    var counter = Counter()
    events = @parts[@part].bars.at(bar)
    if reference is some(to) {
      model = try to.model(@parts, Place { part: @part, bar })
      if model.size != events.size { return none }
      put_borrowed_bar(edit counter, events, model, to.borrowing)
    } else {
      put_original_bar(edit counter, events)
    }

    counter.total + if borrows_pitches(reference) { 0 } else { @pitch_sizes[bar] }
  }
}

fn borrows_pitches(reference: Reference?) -> Bool { reference?.borrowing is some(:notes(_)) }

// What comes next in a passage.
type Marker = bar | corrected_bar | end_of_passage

inline fn put_marker<S: Sink>(edit sink: S, marker: Marker) {
  put_flag(edit sink, marker is :bar)
  if marker is not :bar { put_flag(edit sink, marker is :corrected_bar) }
}

inline fn read_marker(edit reader: Reader) -> Marker fails Malformed {
  if reader.flag() { :bar } else if reader.flag() { :corrected_bar } else { :end_of_passage }
}

fn put_original_bar<S: Sink>(edit sink: S, events: [Event]) {
  put_marker(edit sink, :bar)
  bar_code.put_rhythm(edit sink, events)
}

fn put_borrowed_bar<S: Sink>(edit sink: S, events: [Event], model: [Event], borrowing: Borrowing) {
  has_corrections = bar_code.needs_corrections(events, model, borrowing)
  put_marker(edit sink, if has_corrections { :corrected_bar } else { :bar })
  if has_corrections {
    bar_code.put_corrections(edit sink, events, model, borrowing)
  }
}

// Returns how many bits it takes to name one of the parts above this one.
fn leader_width(part: Size) -> Width { u64(max(part - 1, 0)).bit_width() }

fn put_reference<S: Sink>(edit sink: S, part: Size, optional: Reference?) {
  put_flag(edit sink, optional is not none)
  reference = optional else return
  put_flag(edit sink, reference.part == part)
  if reference.part == part {
    put_number(edit sink, -reference.shift - 1, distance_order)
  } else {
    sink.put(reference.part, leader_width(part))
    put_flag(edit sink, reference.shift != 0)
    if reference.shift != 0 { put_signed(edit sink, reference.shift, shift_order) }
  }

  put_flag(edit sink, reference.borrowing is :notes(_))
  if reference.borrowing is :notes(interval) { codes.put_interval(edit sink, interval) }
}

fn read_reference(edit reader: Reader, part: Size) -> Reference? fails Malformed {
  if not reader.flag() { return none }
  var leader = part, shift = 0
  if reader.flag() {
    shift = -reader.number(distance_order) - 1
  } else {
    leader = reader.unsigned(leader_width(part))
    if leader >= part { fail Malformed {} }
    if reader.flag() { shift = reader.signed(shift_order) }
  }

  borrowing: Borrowing = if reader.flag() { :notes(reader.interval()) } else { :rhythm }
  Reference { part: leader, shift, borrowing }
}

// Unpacks one part. It can pause while a part that it follows is unpacked.
pub type PartReader {
  pub readonly part: Size,
  pub readonly passages: List<Passage> = [],
  bar_count: Size,
  reader: Reader,
  melody: Melody = Melody(),
  events: List<Event> = [],  // only kept so that its memory is reused
}

pub fn PartReader.new(part: Size, section: Section) -> PartReader {
  PartReader { part, bar_count: section.bar_count, reader: Reader(section.bits) }
}

// Adds bars to its part in `parts`, and returns none once they're all there. If it meets a leader
// that isn't ready, it returns that part's number, and can be called again later.
pub fn PartReader.resume(
  edit self,
  vocabulary: Vocabulary,
  edit parts: [Part],
  is_ready: fn(Size) -> Bool,
) -> Size? fails Malformed {
  while parts[@part].bars.count() < @bar_count {
    var ahead = @reader
    reference = read_reference(edit ahead, @part)
    if reference is some(to) and to.part < @part and not is_ready(to.part) { return to.part }
    @reader = ahead
    @read_passage(reference, vocabulary, edit parts)
  }

  @reader.expect_end()
  none
}

fn PartReader.read_passage(
  edit self,
  reference: Reference?,
  vocabulary: Vocabulary,
  edit parts: [Part],
) fails Malformed {
  start = parts[@part].bars.count()
  var end = start
  loop {
    marker = read_marker(edit @reader)
    if marker is :end_of_passage { break }
    if end == @bar_count { fail Malformed {} }
    has_corrections = marker is :corrected_bar
    if reference is some(to) {
      model = to.model(parts, Place { part: @part, bar: end }) else fail Malformed {}
      bar_code.read_borrowed(
        edit @reader,
        vocabulary,
        model,
        to.borrowing,
        has_corrections,
        edit @events,
      )
    } else {
      if has_corrections { fail Malformed {} }
      bar_code.read_rhythm(edit @reader, vocabulary, edit @events)
    }

    if borrows_pitches(reference) {
      @melody.hear_bar(@events)
    } else {
      bar_code.read_pitches(edit @reader, vocabulary, edit @melody, edit @events)
    }

    parts[@part].bars.push(@events)
    end += 1
  }

  if end == start { fail Malformed {} }
  @passages.push(Passage { start, end, reference })
}
