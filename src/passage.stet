// Passages, and the references that let one borrow its bars from somewhere else in the score.
import ./music { Music, Span }
import ./notes { Offset }
import ./pitch { Interval }

// What a passage takes from the bars that it follows. Either way it gets their lengths, rests,
// ties, chord shapes and markings.
pub type Borrowing = notes(Interval) | rhythm

pub inline fn Borrowing.offset(self) -> Offset? {
  if self is :notes(interval) { notes.offset(interval) } else { none }
}

// Each bar follows the bar of `part` that's `shift` bars later, or earlier if that's negative.
pub data Reference { part: Size, shift: Int, borrowing: Borrowing }

// The bars from `start` up to `end` of one part. With no reference, they're written out.
pub data Passage { start: Size, end: Size, reference: Reference? }

pub data Place { part: Size, bar: Size }

pub fn Passage.written_out(self) -> Passage { Passage { ..self, reference: none } }

// Returns the bar that a bar would follow. It has to be in a higher part, or earlier in the same
// part. The writer asks this about every borrowed bar, and the reader about a passage's first.
pub inline fn Reference.target(self, here: Place) -> Place? {
  claim if result is some(to) { to.part == @part and to.bar == here.bar + @shift }
  claim (result is not none)
    == (0 <= here.bar + @shift <= 1 << 56
      and (@part < here.part or (@part == here.part and @shift < 0)))

  if @part > here.part or (@part == here.part and @shift >= 0) { return none }
  Place { part: @part, bar: try Size.of(try here.bar.checked_add(@shift)) }
}

// Returns the events that a bar would borrow, or none if there's no such bar for it to follow.
pub fn Reference.model(self, score: Music, here: Place) -> Span? {
  to = try @target(here)
  if to.bar >= score.layout.staves[to.part].bar_count { return none }
  score.span(score.position(to.part, to.bar))
}

// Follows any references at all, one after another, and returns whether they lead back to `start`.
pub fn is_loop(start: Place, references: [Reference]) -> Bool {
  claim not result

  var place = start
  for reference in references {
    invariant place.part < start.part or (place.part == start.part and place.bar <= start.bar)

    place = reference.target(place) else return false
    if place == start { return true }
  }

  false
}

test "a bar may follow any bar of a higher part, and only earlier bars of its own" {
  here = Place { part: 1, bar: 5 }
  for (part, shift, bar) in [(0, 0, 5), (0, 9, 14), (0, -5, 0), (1, -1, 4)] {
    expect Reference { part, shift, borrowing: :rhythm }.target(here) == Place { part, bar }
  }

  for (part, shift) in [(1, 0), (1, 1), (2, -1), (0, -6), (0, Int.max_value())] {
    expect Reference { part, shift, borrowing: :rhythm }.target(here) is none
  }
}
