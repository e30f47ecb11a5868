import ./codes { Writer }
import ./helpers
import ./notation

fn written_out(bar: [Event]) -> List<u8> {
  var writer = Writer(), melody = Melody()
  put_rhythm(edit writer, bar)
  put_pitches(edit writer, bar, edit melody)
  writer.finish()
}

fn read_written(bytes: [u8], vocabulary: Vocabulary) -> List<Event> {
  var reader = Reader(bytes), melody = Melody(), bar = List<Event>()
  read_rhythm(edit reader, vocabulary, edit bar)
  read_pitches(edit reader, vocabulary, edit melody, edit bar)
  reader.expect_end()
  bar
}

test "a bar, worked by hand" {
  // Two events, whose ids are all 0. D is a step above middle C and has a new sharp, which the
  // second D keeps.
  bar = notation.parse("part A\nD#4:4 D#4:4").parts[0].bars.at(0)
  expect written_out(bar) == [0b101_111_11, 0b1_110_1_00_1, 0b00_0_00000]
}

test "a bar that's written out is read back" (seed: u32) {
  score = notation.parse(helpers.made_up_score(seed, 1, 10))
  bars = score.parts[0].bars
  for bar in 0..bars.count() {
    expect read_written(written_out(bars.at(bar)), score.vocabulary) == bars.at(bar)
  }
}

test "an unknown id, or a chord that runs off the staff, is refused" {
  high = notation.parse("part A\nB9:4 B9:4 C4:2")
  expect read_written(
    written_out(high.parts[0].bars.at(0)),
    notation.parse("part A\nC4:4").vocabulary,
  ) fails Malformed {}

  chords = notation.parse("part A\nC4+E4:4 C4+E4:2")
  expect read_written(written_out(high.parts[0].bars.at(0)), chords.vocabulary) fails Malformed {}
}

// Borrows `bar` from `model`, and returns what's read back.
fn borrowed(
  bar: [Event],
  model: [Event],
  borrowing: Borrowing,
  vocabulary: Vocabulary,
) -> List<Event> {
  var writer = Writer(), melody = Melody()
  has_corrections = needs_corrections(bar, model, borrowing)
  if has_corrections { put_corrections(edit writer, bar, model, borrowing) }
  if borrowing is :rhythm { put_pitches(edit writer, bar, edit melody) }
  bytes = writer.finish()

  var reader = Reader(bytes), restored = List<Event>()
  melody = Melody()
  read_borrowed(edit reader, vocabulary, model, borrowing, has_corrections, edit restored)
  if borrowing is :rhythm {
    read_pitches(edit reader, vocabulary, edit melody, edit restored)
  }

  reader.expect_end()
  restored
}

test "corrections turn any bar into any other of its size" (seed: u32, borrowing: Borrowing) {
  score = notation.parse(helpers.made_up_score(seed, 1, 12))
  bars = score.parts[0].bars
  for first in 0..bars.count() {
    for second in 0..bars.count() {
      (bar, model) = (bars.at(first), bars.at(second))
      if bar.size == model.size {
        expect borrowed(bar, model, borrowing, score.vocabulary) == bar
      }
    }
  }
}

const octave: Borrowing = :notes(Interval { steps: 7, semitones: 12 })

test "another spelling, tie, length or marking is a difference" {
  bars = notation.parse("""
    part A
    F#4:4 r:4
    F#5:4 r:4
    Gb5:4 r:4
    F#5~:4 r:4
    F#5:4[f] r:4
    F#5:4 r:8
    F#5:4 C5:4
    """).parts[0].bars

  expect not needs_corrections(bars.at(1), bars.at(0), octave)
  expect not needs_corrections(bars.at(2), bars.at(0), :rhythm)
  for bar in 2..7 { expect needs_corrections(bars.at(bar), bars.at(0), octave) }
  for bar in 3..7 { expect needs_corrections(bars.at(bar), bars.at(0), :rhythm) }
}

test "a correction, worked by hand" {
  // The first event is as borrowed. The second has marks number 1, and is at the unison.
  bars = notation.parse("part A\nC4:4 D4:4\nC5:4 D4:4[f]").parts[0].bars
  var writer = Writer()
  put_corrections(edit writer, bars.at(1), bars.at(0), octave)
  expect writer.finish() == [0b0_1_0_0_1_010, 0b1_111_0000]
}

test "a borrowed note or chord that can't be spelled is refused" {
  score = notation.parse("part A\n{each("C9:4", "B8+C9:4")}")
  var reader = Reader([]), bar = List<Event>()
  expect read_borrowed(
    edit reader,
    score.vocabulary,
    score.parts[0].bars.at(0),
    octave,
    false,
    edit bar,
  ) fails Malformed {}
}
