import ./packer

test "a part is unpacked with the parts that it follows, and no others" {
  file = packer.pack("""
    part Flute
    C5:4 D5:8 E5:8 F#5:4 G5:4
    part Drums
    C4:16 C4:16 r:2
    part Oboe
    C4:4 D4:8 E4:8 F#4:4 G4:4
    A4:2. B4:32 C5:32 D5:32 E5:32 A4:8 B4:8
    part Cello
    r:1
    A2:2. B2:32 C3:32 D3:32 E3:32 A2:8 B2:8
    part Bass
    C1:0
    """)

  opened = archive.open(file)
  expect one_part(opened, 3).plans.map(plan => plan is not none) == [true, false, true, true, false]
  expect one_part(opened, 1).plans.map(plan => plan is not none)
    == [false, true, false, false, false]
}
