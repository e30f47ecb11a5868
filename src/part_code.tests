import ./archive
import ./helpers { follow }
import ./parsing
import ./pitch { Interval }
import ./printer
import ./score { Score }
import ./unpacking

const octave_down: Borrowing = :notes(Interval { steps: -7, semitones: -12 })
const same_notes: Borrowing = :notes(pitch.unison)

const duet_text = """
    part Flute
    C5:4 D5:4 E5:4 F#5:4
    G5:8 A5:8 B5:4 C6:2
    r:1

    part Oboe
    C4:4 D4:4 E4:4 Gb4:4
    G4:8 A4:8 B4:4 C5:2
    G4:8 A4:8 B4:4 C5:2
    G4:8 A4:8 B4:4 C5:2
    E4:8 D4:8 G3:4 C4:2
    C4:1

    """

fn duet() -> Score { parsing.parse(duet_text) }

fn original(start: Size, end: Size) -> Passage { Passage { start, end, reference: none } }

// Packs a score by plans that needn't save any space.
fn file_by_plans(score: Score, plans: [List<Passage>]) -> List<u8> {
  archive.write(score, List.filled_by(plans.size, part => {
    var writer = Writer(), melody = Melody()
    for passage in plans[part] {
      put_passage(edit writer, score.music, part, passage, edit melody)
    }

    writer.finish()
  }))
}

// Unpacks the duet with other bits for its oboe, and returns its text and the oboe's passages.
fn read_oboe(bits: [u8], bar_count: Size) -> (Text, List<Passage>) {
  file = file_by_plans(duet(), [[original(0, 3)], []])
  var opened = archive.open(file)
  opened.sections[1] = archive.Section { name: "Oboe", bar_count, bits }
  (music, plans) = unpacking.with_passages(opened)
  (helpers.text_of(printer.Printout(opened, music, 0)).utf8_lossy(), plans[1])
}

test "each kind of passage is read back" {
  plan: List<Passage> = [
    follow(0, 2, 0, 0, octave_down),
    follow(2, 4, 1, -1, same_notes),  // Its second bar follows its first.
    follow(4, 5, 0, -3, :rhythm),
    original(5, 6),
  ]

  expect read_oboe(write(duet().music, 1, plan), 6) == (duet_text, plan)
}

test "a passage that's no smaller for being borrowed is written out" {
  bits = write(duet().music, 1, [original(0, 5), follow(5, 6, 0, -3, octave_down)])
  expect read_oboe(bits, 6).1 == [original(0, 5), original(5, 6)]
}

test "a passage is borrowed if it saves one bit, and not if it only ties" {
  var savings = Set<Int>()
  for model in ["C4:4", "C4:8", "r:4", "D5:4", "C#5:8", "C#6:8", "C#9:8"] {
    for bar in ["C4:4", "D4:4", "G4:4", "C5:4", "C#5:4", "C6:4", "C#6:4", "C#9:4", "C4:8", "r:4"] {
      score = parsing.parse("part A\n{model}\npart B\n{bar}").music
      for borrowing in [same_notes, octave_down, :rhythm] {
        var plain = Writer(), borrowed = Writer(), heard = Melody(), also_heard = Melody()
        put_passage(edit plain, score, 1, original(0, 1), edit heard)
        put_passage(edit borrowed, score, 1, follow(0, 1, 0, 0, borrowing), edit also_heard)
        saving = plain.size() - borrowed.size()
        savings.add(saving)
        expect write(score, 1, [follow(0, 1, 0, 0, borrowing)])
          == if saving > 0 { borrowed.finish() } else { plain.finish() }
      }
    }
  }

  expect [-1, 0, 1].all(saving => savings.has(saving))
}

// Packs bits that are given as text, in which spaces are ignored.
fn bits_of(text: Str) -> List<u8> {
  var writer = Writer()
  for digit in text.bytes {
    if digit != ' ' { put_flag(edit writer, digit == '1') }
  }

  writer.finish()
}

test "a doubling, worked by hand" {
  // It's borrowed, from another part, with no shift, and takes the notes an octave down. One bar
  // follows, and then the end.
  expect read_oboe(bits_of("1 0 0 1 010 1 1  1  00"), 1).1 == [follow(0, 1, 0, 0, octave_down)]
}

test "passages that make no sense are refused" {
  expect read_oboe(bits_of("1 1 100 1 111  1  00"), 1) fails :damaged      // before the first bar
  expect read_oboe(bits_of("1 0 0 1 111  1111  00"), 4) fails :damaged     // after the last
  expect read_oboe(bits_of("1 0 0 1 111  11  00"), 1) fails :damaged       // too many bars
  expect read_oboe(bits_of("1 0 0 1 111  1  00"), 2) fails :damaged        // too few
  expect read_oboe(bits_of("0 00  1 0 0 1 111  1  00"), 1) fails :damaged  // an empty passage
  expect read_oboe(bits_of("0  1 100 111 1000  00"), 1).1 == [original(0, 1)]
  expect read_oboe(bits_of("0  01 100 111 1000  00"), 1) fails :damaged  // nothing to correct
}

test "a part can't name itself or a lower part as its leader" {
  rest = bits_of("0  1 100 111  00")
  expect helpers.unpacked(archive.write(parsing.parse("part A\nr:1"), [
    bits_of("1 0 0 0  1  00"),
  ])) fails :damaged

  quartet = parsing.parse("part A\nr:1\npart B\nr:1\npart C\nr:1\npart D\nr:1")
  _ = helpers.unpacked(archive.write(quartet, [rest, rest, rest, bits_of("1 0 10 0 0  1  00")]))
  expect helpers.unpacked(archive.write(quartet, [
    rest,
    rest,
    rest,
    bits_of("1 0 11 0 0  1  00"),
  ])) fails :damaged
}

test "a bar that's written out is read back" (seed: u32) {
  text = helpers.made_up_score(seed, 1, 10)
  plan = List.filled_by(text.lines().size - 1, bar => original(bar, bar + 1))
  expect helpers.unpacked(file_by_plans(parsing.parse(text), [plan])) == text.bytes
}

test "an unknown id, or a chord that runs off the staff, is refused" {
  high = write(parsing.parse("part A\nB9:4 B9:4 C4:2").music, 0, [original(0, 1)])
  other = parsing.parse(each("part A\nC4:4", "part A\nC4+E4:4 C4+E4:2"))
  expect helpers.unpacked(archive.write(other, [high])) fails :damaged
}

test "corrections turn any bar into any other of its size" (seed: u32, borrowing: Borrowing) {
  score = helpers.made_up_score(seed, 1, 12)
  lines = score.lines()
  for model in lines[1..] {
    for bar in lines[1..] {
      if bar.count(":") != model.count(":") { continue }
      text = "part A\n{model}\n{bar}\n"
      file = file_by_plans(parsing.parse(text), [[original(0, 1), follow(1, 2, 0, -1, borrowing)]])
      expect helpers.unpacked(file) == text.bytes
    }
  }
}

test "a borrowed note or chord that can't be spelled is refused" {
  bar = each("C9:4", "B8+C9:4")
  score = parsing.parse("part A\n{bar}\npart B\n{bar}")
  top = write(score.music, 0, [original(0, 1)])
  _ = helpers.unpacked(archive.write(score, [top, bits_of("1 0 0 1 010 1 1  1  00")]))
  expect helpers.unpacked(archive.write(score, [
    top,
    bits_of("1 0 0 1 011 1 1  1  00"),
  ])) fails :damaged
}
