test "the line of fifths" {
  expect fifth(middle_c) == 15 and step(middle_c) == 28
  for (name, place) in [("Fbb0", 0), ("Gb4", 9), ("G4", 16), ("F#4", 21), ("B##9", 34)] {
    expect fifth(of((try pitch.read(name)).0)) == place
  }
}

test "offsets transpose pitches at the edges of the staff, by intervals that only just fit" {
  leader = Pitch(each(0, 3, 28, 69), each(-2, 0, 2))
  for steps in -72..=72 {
    for excess in -6..=6 {
      interval = Interval { steps, semitones: pitch.natural_key(steps) + excess }
      expect offset_transposes(leader, interval, leader.transposed(interval) else leader)
    }
  }
}
