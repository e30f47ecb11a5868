import ./codes { Writer }
import ./helpers
import ./notation

fn written_out(bar: [Event]) -> List<u8> {
  var writer = Writer(), melody = Melody()
  put_rhythm(edit writer, bar)
  put_pitches(edit writer, bar, edit melody)
  writer.finish()
}

fn read_written(bytes: [u8], vocabulary: Vocabulary) -> List<Event> {
  var reader = Reader(bytes), melody = Melody(), bar = List<Event>()
  read_rhythm(edit reader, vocabulary, edit bar)
  read_pitches(edit reader, vocabulary, edit melody, edit bar)
  reader.expect_end()
  bar
}

test "a bar, worked by hand" {
  // Two events, whose ids are all 0. D is a step above middle C and has a new sharp, which the
  // second D keeps.
  bar = notation.parse("part A\nD#4:4 D#4:4").parts[0].bars.at(0)
  expect written_out(bar) == [0b101_111_11, 0b1_110_1_00_1, 0b00_0_00000]
}

test "a bar that's written out is read back" (seed: u32) {
  score = notation.parse(helpers.made_up_score(seed, 1, 10))
  bars = score.parts[0].bars
  for bar in 0..bars.count() {
    expect read_written(written_out(bars.at(bar)), score.vocabulary) == bars.at(bar)
  }
}

test "an unknown id, or a chord that runs off the staff, is refused" {
  high = notation.parse("part A\nB9:4 B9:4 C4:2")
  expect read_written(
    written_out(high.parts[0].bars.at(0)),
    notation.parse("part A\nC4:4").vocabulary,
  ) fails Malformed {}

  chords = notation.parse("part A\nC4+E4:4 C4+E4:2")
  expect read_written(written_out(high.parts[0].bars.at(0)), chords.vocabulary) fails Malformed {}
}
