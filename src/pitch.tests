fn named(name: Str) -> Pitch { (read(name) else panic("not a pitch")).0 }

fn moved(name: Str, steps: Distance, semitones: Distance) -> Text? {
  var out = List<u8>()
  (try named(name).transposed(Interval { steps, semitones })).write(edit out)
  out.into_text()
}

test "the white keys are where a piano has them" {
  for steps in -70..70 {
    expect natural_key(steps)
      == 12 * steps.floor_div(7) + [0, 2, 4, 5, 7, 9, 11][steps.floor_mod(7)]
  }

  expect named("C4") == middle_c
}

test "every name is read and written back" {
  for letter in ["A", "B", "C", "D", "E", "F", "G"] {
    for accidental in ["bb", "b", "", "#", "##"] {
      for octave in 0..10 {
        name = "{letter}{accidental}{octave}"
        expect moved(name, 0, 0) == name
      }
    }
  }
}

test "what isn't a name is refused" {
  for text in ["", "C", "H4", "c4", "C#", "C###4", "C#b4", "Cn4", "C-1"] {
    expect read(text) is none
  }
}

test "transposing keeps an F-sharp apart from a G-flat" {
  expect named("F#4") != named("Gb4")
  expect named("F#4").interval_to(named("Gb4")) == Interval { steps: 1, semitones: 0 }
  expect moved("E4", 1, 2) == "F#4" and moved("Fb4", 1, 2) == "Gb4"
  expect moved("B#3", 7, 12) == "B#4" and moved("Cb4", -7, -12) == "Cb3"
}

test "a pitch that can't be spelled isn't respelled" {
  expect moved("F##4", 0, 1) is none and moved("Bbb4", 0, -1) is none
  expect moved("B##3", 0, 1) is none and moved("Cbb4", 0, -1) is none
  expect moved("B##3", 3, 6) is none and moved("Fbb4", -1, -2) is none
  expect moved("B9", 1, 1) is none and moved("C0", -1, -1) is none
}

test "a pitch keeps any spelling that has a name" {
  expect moved("F#4", 0, 1) == "F##4" and moved("Cb4", 0, -1) == "Cbb4"
}

test "a transposed pitch's octave is the one that it's written in" {
  expect moved("B9", 0, 1) == "B#9" and moved("C0", 0, -1) == "Cb0"
  expect moved("Bb9", 1, 1) is none and moved("C#0", -1, -1) is none
  expect moved("B##9", 0, 1) is none and moved("Cbb0", 0, -1) is none
  expect moved("Fbb9", 4, 6) is none and moved("F##0", -4, -6) is none
}
