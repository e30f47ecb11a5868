import ./helpers { top_lines }

fn are_alike(first: Str, second: Str) -> Bool {
  bars = top_lines("part A\n{first}\n{second}")[0]
  bars[0] == bars[1]
}

test "markings are ignored" { expect are_alike("C4:4[f] r:4[fermata]", "C4:4 r:4") }

test "lengths, ties, rests and spellings are kept as written" {
  for other in ["F#4:4./3", "F#4:4.", "F#4~:4", "r:4", "Gb4:4", "F#5:4"] {
    expect not are_alike("F#4:4", other)
  }
}

test "a chord is its highest note, by place on the staff and then by accidental" {
  expect are_alike(each("G4+C4+E4:1", "C4+G4+E4:1", "E4+C4+G4:1"), "G4:1")
  expect are_alike(each("B#4+Cb5:1", "Cb5+B#4:1"), "Cb5:1")
  expect are_alike("D##4+E4+Eb4:1", "E4:1")
  expect are_alike("Cbb0+B##9:1", "B##9:1")
}

test "a chord has its highest note's tie, from either writing of that note" {
  expect are_alike("C4~+G4:1", "G4:1")
  expect are_alike(each("C4+G4~:1", "G4+G4~:1", "G4~+C4+G4:1"), "G4~:1")
}

test "only a bar of nothing but rests is resting" {
  bars = top_lines("part A\nr:1\nr:2 r:2[fermata]\nr:2 C4:2")[0]
  expect bars.map(bar => bar.is_resting()) == [true, true, false]
}

test "a length that's listed twice has one number" {
  expect first_ids(["4", "8", "4", "4."].map(length => copy length.bytes)) == [0, 1, 0, 3]
}
