import ./notation
import ./pitch { Interval }
import ./score { Bars, Score }

const octave_down: Borrowing = :notes(Interval { steps: -7, semitones: -12 })
const same_notes: Borrowing = :notes(pitch.unison)

fn duet() -> Score {
  notation.parse("""
    part Flute
    C5:4 D5:4 E5:4 F#5:4
    G5:8 A5:8 B5:4 C6:2
    r:1
    part Oboe
    C4:4 D4:4 E4:4 Gb4:4
    G4:8 A4:8 B4:4 C5:2
    G4:8 A4:8 B4:4 C5:2
    G4:8 A4:8 B4:4 C5:2
    E4:8 D4:8 G3:4 C4:2
    C4:1
    """)
}

fn follow(start: Size, end: Size, part: Size, shift: Int, borrowing: Borrowing) -> Passage {
  Passage { start, end, reference: Reference { part, shift, borrowing } }
}

fn original(start: Size, end: Size) -> Passage { Passage { start, end, reference: none } }

// Unpacks the oboe of the duet.
fn read_oboe(bits: [u8], bar_count: Size) -> (Bars, List<Passage>) {
  score = duet()
  var parts = copy score.parts
  parts[1].bars = Bars()
  section = Section { name: "Oboe", bar_count, bits }
  var reader = PartReader(1, section)
  awaited = reader.resume(score.vocabulary, edit parts, _ => true)
  expect awaited is none
  (parts[1].bars, reader.passages)
}

test "each kind of passage is read back" {
  plan: List<Passage> = [
    follow(0, 2, 0, 0, octave_down),
    follow(2, 4, 1, -1, same_notes),  // Its second bar follows its first.
    follow(4, 5, 0, -3, :rhythm),
    original(5, 6),
  ]

  expect read_oboe(write(duet().parts, 1, plan), 6) == (duet().parts[1].bars, plan)
}

test "a passage that's no smaller for being borrowed is written out" {
  bits = write(duet().parts, 1, [original(0, 5), follow(5, 6, 0, -3, octave_down)])
  expect read_oboe(bits, 6).1 == [original(0, 5), original(5, 6)]
}

// Packs bits that are given as text, in which spaces are ignored.
fn bits_of(text: Str) -> List<u8> {
  var writer = Writer()
  for digit in text.bytes {
    if digit != ' ' { put_flag(edit writer, digit == '1') }
  }

  writer.finish()
}

test "a doubling, worked by hand" {
  // It's borrowed, from another part, with no shift, and takes the notes an octave down. One bar
  // follows, and then the end.
  expect read_oboe(bits_of("1 0 0 1 010 1 1  1  00"), 1).1 == [follow(0, 1, 0, 0, octave_down)]
}

test "passages that make no sense are refused" {
  expect read_oboe(bits_of("1 1 100 1 111  1  00"), 1) fails Malformed {}  // before the first bar
  expect read_oboe(bits_of("1 0 0 1 111  1111  00"), 4) fails Malformed {}  // after the last
  expect read_oboe(bits_of("1 0 0 1 111  11  00"), 1) fails Malformed {}  // too many bars
  expect read_oboe(bits_of("1 0 0 1 111  1  00"), 2) fails Malformed {}  // too few
  expect read_oboe(bits_of("0 00  1 0 0 1 111  1  00"), 1) fails Malformed {}  // an empty passage
  expect read_oboe(bits_of("0  1 100 111 1000  00"), 1).1 == [original(0, 1)]
  expect read_oboe(bits_of("0  01 100 111 1000  00"), 1) fails Malformed {}  // nothing to correct
}

test "a part can't name itself or a lower part as its leader" {
  var top = Reader(bits_of("1 0 0 0")), fourth = Reader(bits_of("1 0 11 0 0"))
  expect read_reference(edit top, 0) fails Malformed {}
  expect read_reference(edit fourth, 3) fails Malformed {}
}
