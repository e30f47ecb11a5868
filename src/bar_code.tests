import ./codes { Writer }
import ./parsing
import ./pitch { Interval }

fn written_out(bars: Music) -> List<u8> {
  var writer = Writer(), melody = Melody()
  put_rhythm(edit writer, bars, bars.span(1))
  put_pitches(edit writer, bars.events.words, edit melody)
  writer.finish()
}

test "a bar, worked by hand" {
  // Two events, whose ids are all 0. D is a step above middle C and has a new sharp, which the
  // second D keeps.
  bar = parsing.parse("part A\nD#4:4 D#4:4").music
  expect written_out(bar) == [0b101_111_11, 0b1_110_1_00_1, 0b00_0_00000]
}

const octave: Offset = notes.offset(Interval { steps: 7, semitones: 12 })

test "another spelling, tie, length or marking is a difference" {
  bars = parsing.parse("""
    part A
    F#4:4 r:4
    F#5:4 r:4
    Gb5:4 r:4
    F#5~:4 r:4
    F#5:4[f] r:4
    F#5:4 r:8
    F#5:4 C5:4
    """).music

  expect not needs_corrections(bars, bars.span(2), 0, octave)
  expect not needs_corrections(bars, bars.span(3), 0, none)
  for bar in 2..7 {
    expect needs_corrections(bars, bars.span(1 + bar), 0, octave)
  }

  for bar in 3..7 { expect needs_corrections(bars, bars.span(1 + bar), 0, none) }
}

test "a correction, worked by hand" {
  // The first event is as borrowed. The second has marks number 1, and is at the unison.
  bars = parsing.parse("part A\nC4:4 D4:4\nC5:4 D4:4[f]").music
  var writer = Writer()
  put_corrections(edit writer, bars, bars.span(2), 0, octave)
  expect writer.finish() == [0b0_1_0_0_1_010, 0b1_111_0000]
}
