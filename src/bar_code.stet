// The bits of one bar. FORMAT.md describes them.
import ./codes { Malformed, Reader, Sink, put_flag, put_number, put_signed }
import ./pitch { Accidental, Pitch, Step }
import ./score { Event, Id, Vocabulary }

const count_order = 2
const leap_order = 2

// What a part's earlier notes suggest about its next pitch. It hears every note, borrowed or not,
// so the size of a bar doesn't depend on how the bars before it were stored. The planner needs
// that.
pub type Melody {
  step: Step = pitch.middle_c.staff_step(),
  accidentals: [Accidental; 7] = [0; 7],  // the last one that each letter had
}

pub fn Melody.new() -> Melody { Melody {} }

fn Melody.hear(edit self, note: Pitch) {
  @step = note.staff_step()
  @accidentals[@step % 7] = note.accidental()
}

// Writes all of a bar but its pitches.
pub fn put_rhythm<S: Sink>(edit sink: S, bar: [Event]) {
  put_number(edit sink, bar.size - 1, count_order)
  for event in bar {
    put_number(edit sink, event.shape)
    put_number(edit sink, event.length)
    put_number(edit sink, event.marks)
  }
}

pub fn put_pitches<S: Sink>(edit sink: S, bar: [Event], edit melody: Melody) {
  for event in bar {
    note = event.pitch else continue
    put_signed(edit sink, note.staff_step() - melody.step, leap_order)

    // An accidental that has changed is one of the other four.
    change = (note.accidental() - melody.accidentals[note.staff_step() % 7]).floor_mod(5)
    put_flag(edit sink, change != 0)
    if change != 0 { sink.put(change - 1, 2) }
    melody.hear(note)
  }
}

// Replaces `bar` with what put_rhythm wrote. Its pitches are left for read_pitches.
pub fn read_rhythm(edit reader: Reader, vocabulary: Vocabulary, edit bar: List<Event>)
    fails Malformed {
  bar.clear()
  for _ in 0..=reader.number(count_order) {
    shape = read_id(edit reader, vocabulary.shapes.size)
    length = read_id(edit reader, vocabulary.lengths.size)
    marks = read_id(edit reader, vocabulary.marks.size)
    bar.push(Event { pitch: none, shape, length, marks })
  }
}

pub fn read_pitches(
  edit reader: Reader,
  vocabulary: Vocabulary,
  edit melody: Melody,
  edit bar: [Event],
) fails Malformed {
  for edit event in bar {
    if vocabulary.is_rest(event.shape) { continue }
    step = Step.of(melody.step + reader.signed(leap_order)) else fail Malformed {}
    change = if reader.flag() { 1 + reader.unsigned(2) } else { 0 }
    note = Pitch(step, (melody.accidentals[step % 7] + 2 + change) % 5 - 2)
    if not vocabulary.can_spell(event.shape, note) { fail Malformed {} }
    event.pitch = note
    melody.hear(note)
  }
}

inline fn read_id(edit reader: Reader, id_count: Size) -> Id fails Malformed {
  id = reader.number()
  if id >= id_count { fail Malformed {} }
  Id(id)
}
