import ./archive
import ./helpers { Damage, extracted, forged, made_up_score, text_of }
import ./interval_option
import ./packer
import ./parsing
import ./pitch { Pitch }
import ./plain/transposer as plain
import ./tangles { Tangle }

fn transposed_part(file: [u8], name: Str, interval: Interval) -> Text {
  text_of(packer.transpose(file, name, interval)).utf8_lossy()
}

// All that `--up` and `--down` accept.
fn all_intervals() -> List<Interval> {
  var all = List<Interval>()
  for quality in "PAMmd".chars {
    for number in 1..30 {
      some(interval) =
        interval_option.parse("{quality}{number}", none) catch _ { none } else continue
      all.extend([interval, interval.reversed()])
    }
  }

  all
}

const intervals = all_intervals()
const sharper = Interval { steps: 0, semitones: 1 }

fn transposed_bars(bars: Str, interval: Interval) -> Text {
  transposed_part(packer.pack("part A\n{bars}").file, "A", interval).trim_prefix("part A\n")
}

test "only pitches change" {
  expect transposed_bars("G4~+C4+G4:4./3[C4:4 G7][key G] r:8[D4]\nr:0", sharper)
    == "G#4~+C#4+G#4:4./3[C4:4 G7][key G] r:8[D4]\nr:0\n"

  expect transposed_bars("", sharper) == ""
}

test "a note that has no name is refused, wherever it is in a chord" {
  chord = each("F##4", "F##4~+A4", "D4+F##4+A4", "E4+B4+G##4")
  expect transposed_bars("C4+E#4+G4:1\nr:2 {chord}:2", sharper) fails Unwritable {
    bar: 2,
    trouble: :triple_accidental,
  }
}

const octave = Interval { steps: 7, semitones: 12 }

test "the first bar that leaves the range is given, whichever note of a chord it is" {
  chord = each("C9", "C9+C4", "C4+C9+E4")
  expect transposed_bars("B8:1\nr:1\nC4:2 {chord}:2\nD9:1", octave) fails Unwritable {
    bar: 3,
    trouble: :out_of_range,
  }

  expect transposed_bars("C4+B0:1", octave.reversed()) fails Unwritable {
    bar: 1,
    trouble: :out_of_range,
  }
}

test "of two troubles the first is given, or the range if one note or chord has both" {
  wide = Interval { ..octave, semitones: 13 }
  expect transposed_bars(each("F##4:1\nC9:1", "F##4:2 C9:2"), wide) fails Unwritable {
    bar: 1,
    trouble: :triple_accidental,
  }

  expect transposed_bars(each("C9:1\nF##4:1", "F##9:1", "F##4+C9:1"), wide) fails Unwritable {
    bar: 1,
    trouble: :out_of_range,
  }
}

test "the range of a part that it follows doesn't matter, and a rest has none" {
  file = packer.pack("""
    part Piccolo
    C9:4 D9:8 E9:8 F#9:4 r:4
    part Tuba
    C2:4 D2:8 E2:8 F#2:4 r:4
    """).file

  expect packer.list(file, :totals).contains("doubling Piccolo")
  expect transposed_part(file, "Tuba", Interval { steps: 28, semitones: 48 })
    == "part Tuba\nC6:4 D6:8 E6:8 F#6:4 r:4\n"
}

// Compares the answer with the slow version's, and has `pack` take it.
fn expect_plain_answer(file: [u8], name: Str, interval: Interval) {
  original = extracted(file, name) catch reason {
    expect (transposed_part(file, name, interval) catch e { "{e}" }) == "{reason}"
    return
  }

  expected = plain.transposed(original.utf8_lossy(), interval.steps, interval.semitones) catch e {
    expect transposed_part(file, name, interval) fails Unwritable { bar, trouble }
      and (bar, trouble is :out_of_range) == (e.bar, e.is_out_of_range)

    return
  }

  expect transposed_part(file, name, interval) == expected
  expect helpers.unpacked(packer.pack(expected).file) == expected.bytes
}

test "every pitch goes where the slow version puts it, by every interval" {
  expect intervals.size == 2 * 58
  for step in 0..70 {
    for accidental in -2..=2 {
      var name = List<u8>()
      Pitch(step, accidental).write(edit name)
      file = packer.pack(concat(["part A\n", name, ":4 C5+", name, ":4"])).file
      for interval in intervals { expect_plain_answer(file, "A", interval) }
    }
  }
}

// A made-up score soon has a note at one end of the range, which this moves inward.
fn in_range(text: Str) -> Text { text.replace("0", "4").replace("9", "5").replace("P4", "P0") }

// It soon has a double sharp or flat too. Without those, no interval is refused.
fn movable(text: Str) -> Text { in_range(text).replace("##", "#").replace("bb", "b") }

test "each part of a made-up score is transposed as the slow version does it" (
  seed: u32,
  choice: u8,
) {
  text = made_up_score(seed, 3, 12)
  for score in [text, in_range(text), movable(text)] {
    file = packer.pack("# A4:4\n{score}").file
    for part in 0..3 {
      expect_plain_answer(file, "P{part}", intervals[choice % intervals.size])
    }
  }
}

test "transposing agrees with the slow version whichever bars are references, forged or not" (
  seed: u32,
  damages: List<Damage>,
  choice: u8,
) {
  file = Tangle(seed).file
  for tried in [file, forged(file, damages)] {
    expect_plain_answer(tried, "P4", intervals[choice % intervals.size])
  }
}

test "transposing agrees with the slow version with any single bit forged" {
  text = made_up_score(each(4, 5), 3, 8)
  file = packer.pack(each(in_range(text), movable(text))).file
  for bit in 0..8 * (file.size - 4) {
    expect_plain_answer(forged(file, [:flip(u16(bit))]), "P2", sharper)
  }
}

test "a forged chord is moved by its own notes, though it's measured from one that it lacks" {
  text = "part A\nC4:4 F##4+A#4:4 r:4\nC8~:1\n"
  var score = parsing.parse(text)
  shift = each(octave, octave.reversed(), sharper.reversed(), Interval { steps: 1, semitones: 0 })
  for edit tones in score.vocabulary.shapes {
    for edit tone in tones {
      tone.interval.steps += shift.steps
      tone.interval.semitones += shift.semitones
    }
  }

  bits = archive.open(packer.pack(text).file).sections.map(section => copy section.bits)
  file = archive.write(score, bits)
  expect not extracted(file, "A").contains("C4:4")
  for interval in intervals { expect_plain_answer(file, "A", interval) }
}

test "kinds of event that a word can't tell apart aren't confused" {
  set_time_limit(120s)
  bar = List.filled_by(2 + (1 << 14), n => "C4:4/{2 + n}").join(" ") + "\n"
  expect transposed_bars(bar, sharper) == bar.replace("C4", "C#4")
}
