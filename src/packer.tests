import ./helpers

type PartCount = Int where 0 <= it <= 6
type BarCount = Int where 0 <= it <= 30

test "a packed score comes back byte for byte" (seed: u32, parts: PartCount, bars: BarCount) {
  text = helpers.made_up_score(seed, parts, bars)
  expect unpack(pack(text)) == text.bytes
}

test "only the layout may change" {
  expect unpack(pack("\u{feff}\r\npart  A\r\n C4:4[a  b]\t r:4"))
    == "part A\nC4:4[a  b] r:4\n".bytes
}

test "pack's own check notices any other change" {
  file = pack("part A\nF#4~:4[f] r:4\n")
  expect restores(file, "part A\n\nF#4~:4[f]   r:4")
  for bar in ["Gb4~:4[f] r:4", "F#4:4[f] r:4", "F#4~:4 r:4", "F#4~:4[f]", "F#4~:4[f]\nr:4"] {
    expect not restores(file, "part A\n{bar}\n")
  }

  expect not restores(file[1..], "part A\nF#4~:4[f] r:4\n")
}
