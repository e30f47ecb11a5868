// Passages, and the references that let one borrow its bars from somewhere else in the score.
import ./pitch { Interval }
import ./score { Event, Part }

// What a passage takes from the bars that it follows. Either way it gets their lengths, rests,
// ties, chord shapes and markings.
pub type Borrowing = notes(Interval) | rhythm

// Each bar follows the bar of `part` that's `shift` bars later, or earlier if that's negative.
pub data Reference { part: Size, shift: Int, borrowing: Borrowing }

// The bars from `start` up to `end` of one part. With no reference, they're written out.
pub data Passage { start: Size, end: Size, reference: Reference? }

pub data Place { part: Size, bar: Size }

pub fn Passage.written_out(self) -> Passage { Passage { ..self, reference: none } }

// Returns the bar that a bar would follow. It has to be in a higher part, or earlier in the same
// part. Packing and unpacking both find every borrowed bar through this.
pub fn Reference.target(self, here: Place) -> Place? {
  if @part > here.part or (@part == here.part and @shift >= 0) { return none }
  Place { part: @part, bar: try Size.of(try here.bar.checked_add(@shift)) }
}

// Returns the events that a bar would borrow, or none if there's no such bar for it to follow.
pub fn Reference.model(self, parts: [Part], here: Place) -> [Event]? {
  from parts

  to = try @target(here)
  bars = parts[to.part].bars
  if to.bar < bars.count() { bars.at(to.bar) } else { none }
}
