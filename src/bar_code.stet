// The bits of one bar. FORMAT.md describes them.
import ./codes { Sink, put_flag, put_interval, put_number, put_signed }
import ./passage { Borrowing }
import ./pitch { Accidental, Interval, Pitch, Step }
import ./score { Event, Id }

pub const count_order = 2
pub const leap_order = 2

// What a part's earlier notes suggest about its next pitch. It hears every note, borrowed or not,
// so the size of a bar doesn't depend on how the bars before it were stored. The planner needs
// that.
pub type Melody {
  step: Step = pitch.middle_c.staff_step(),
  accidentals: [Accidental; 7] = [0; 7],  // the last one that each letter had
}

pub fn Melody.new() -> Melody { Melody {} }

fn Melody.hear(edit self, note: Pitch) {
  @step = note.staff_step()
  @accidentals[@step % 7] = note.accidental()
}

pub fn Melody.hear_bar(edit self, bar: [Event]) {
  for event in bar {
    if event.pitch is some(note) { @hear(note) }
  }
}

// Writes all of a bar but its pitches.
pub fn put_rhythm<S: Sink>(edit sink: S, bar: [Event]) {
  put_number(edit sink, bar.size - 1, count_order)
  for event in bar {
    put_number(edit sink, event.shape)
    put_number(edit sink, event.length)
    put_number(edit sink, event.marks)
  }
}

pub fn put_pitches<S: Sink>(edit sink: S, bar: [Event], edit melody: Melody) {
  for event in bar {
    note = event.pitch else continue
    put_signed(edit sink, note.staff_step() - melody.step, leap_order)

    // An accidental that has changed is one of the other four.
    change = (note.accidental() - melody.accidentals[note.staff_step() % 7]).floor_mod(5)
    put_flag(edit sink, change != 0)
    if change != 0 { sink.put(change - 1, 2) }
    melody.hear(note)
  }
}

// A note that's borrowed from a rest is measured from middle C.
fn origin(model: Event) -> Pitch { model.pitch else pitch.middle_c }

// Returns the interval that an event needs, if the passage's own would give it the wrong pitch.
inline fn other_interval(event: Event, model: Event, borrowing: Borrowing) -> Interval? {
  :notes(usual) = borrowing else return none
  needed = origin(model).interval_to(try event.pitch)
  if needed == usual { none } else { needed }
}

inline fn differs(event: Event, model: Event, borrowing: Borrowing) -> Bool {
  event.shape != model.shape
    or event.length != model.length
    or event.marks != model.marks
    or other_interval(event, model, borrowing) is not none
}

pub fn needs_corrections(bar: [Event], model: [Event], borrowing: Borrowing) -> Bool {
  require bar.size == model.size

  for at, event in bar {
    if differs(event, model[at], borrowing) { return true }
  }

  false
}

// Writes how each event differs from the one that it's borrowed from.
pub fn put_corrections<S: Sink>(edit sink: S, bar: [Event], model: [Event], borrowing: Borrowing) {
  require bar.size == model.size

  for at, event in bar {
    is_corrected = differs(event, model[at], borrowing)
    put_flag(edit sink, is_corrected)
    if not is_corrected { continue }
    put_correction(edit sink, event.shape, model[at].shape)
    put_correction(edit sink, event.length, model[at].length)
    put_correction(edit sink, event.marks, model[at].marks)
    if borrowing is :notes(_) {
      interval = other_interval(event, model[at], borrowing)
      put_flag(edit sink, interval is not none)
      if interval is some(other) { put_interval(edit sink, other) }
    }
  }
}

inline fn put_correction<S: Sink>(edit sink: S, id: Id, borrowed: Id) {
  put_flag(edit sink, id != borrowed)
  if id != borrowed { put_number(edit sink, id) }
}
