// Each interval within an octave, and the note that's that far above C0.
const above_c = [
  ("P1", "C0"),
  ("A1", "C#0"),
  ("m2", "Db0"),
  ("M2", "D0"),
  ("m3", "Eb0"),
  ("M3", "E0"),
  ("P4", "F0"),
  ("A4", "F#0"),
  ("d5", "Gb0"),
  ("P5", "G0"),
  ("m6", "Ab0"),
  ("M6", "A0"),
  ("m7", "Bb0"),
  ("M7", "B0"),
]

fn all_intervals() -> Map<Text, Interval> {
  var all = Map<Text, Interval>()
  for (name, note) in above_c {
    for octaves in 0..5 {
      number = (name[1..].to_int() else panic("no number")) + 7 * octaves
      (top, _) = pitch.read(note.replace("0", "{octaves}")) else panic("not a pitch")
      if number <= 29 {
        all["{name[..1]}{number}"] = pitch.Pitch(0, 0).interval_to(top)
      }
    }
  }

  all
}

test "each interval leads up or down, and no other letter and number is one" {
  all = all_intervals()
  expect all.size == 58
  for letter in "PAMmdpaDx".chars {
    for number in 0..40 {
      name = "{letter}{number}"
      if all.get(name) is some(interval) {
        expect parse(name, none) == interval and parse(none, name) == interval.reversed()
      } else {
        expect parse(name, none) fails :unknown_interval("--up")
        expect parse(none, name) fails :unknown_interval("--down")
      }
    }
  }
}

test "a name has nothing but its letter and its number" {
  huge = "P18446744073709551617"
  for name in [
    "",
    "P",
    "2",
    "M02",
    "P08",
    "M+2",
    "M-2",
    "-M2",
    " M2",
    "M2 ",
    "AA4",
    "M1_0",
    "é2",
    huge,
  ] {
    expect parse(name, none) fails :unknown_interval(_)
  }
}

test "one option may be given, or neither" {
  expect parse(none, none) is none
  expect parse(each("M2", "P3"), each("M2", "P3")) fails :both
}
