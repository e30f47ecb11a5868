import ./packer

// The parts below the one that was asked for have no stave at all.
fn unpacked_parts(score: Unpacked) -> List<Bool> {
  score.music.layout.staves.map(stave => score.music.layout.ends[stave.end() - 1] > 0)
}

test "a part is unpacked with the parts that it follows, and no others" {
  file = packer.pack("""
    part Flute
    C5:4 D5:8 E5:8 F#5:4 G5:4
    part Drums
    C4:16 C4:16 r:2
    part Oboe
    C4:4 D4:8 E4:8 F#4:4 G4:4
    A4:2. B4:32 C5:32 D5:32 E5:32 A4:8 B4:8
    part Cello
    r:1
    A2:2. B2:32 C3:32 D3:32 E3:32 A2:8 B2:8
    part Bass
    C1:0
    """).file

  opened = archive.open(file)
  expect unpacked_parts(one_part(opened, 3)) == [true, false, true, true]
  expect unpacked_parts(one_part(opened, 1)) == [false, true]
}
