import ./helpers { top_lines }

// Bars are separated by `|` here.
fn between(mine: Str, theirs: Str, least: Size = 1) -> List<(Size, Size, Relation)> {
  parts = top_lines("part A|{mine}|part B|{theirs}".replace("|", "\n"))
  passages(parts[0], parts[1], least).map(run => (run.start, run.end, run.value))
}

const in_unison = Relation.doubling(pitch.unison)
const octave_up = Relation.doubling(Interval { steps: 7, semitones: 12 })

test "a rhythm has its lengths, its rests and its ties" {
  expect between("C4:4 r:4 D4:2", "E4:4 r:4 E4:2") == [(0, 1, :in_rhythm)]
  for other in [
    "C4:4 r:2 D4:4", "r:4 C4:4 D4:2", "C4:4 r:4 D4~:2", "C4:4 r:8 r:8 D4:2", "C4:4 r:4",
  ] {
    expect between("C4:4 r:4 D4:2", other) == []
  }
}

test "a doubling has one interval, as it's spelled" {
  expect between("r:4 F#5:4 D5:2", "r:4 F#4:4 D4:2") == [(0, 1, octave_up)]
  expect between("r:4 F#5:4 D5:2", "r:4 Gb4:4 D4:2") == [(0, 1, :in_rhythm)]
}

test "a resting bar or a missing one matches nothing" {
  expect between("C4:1|r:1|C4:1|C4:1", "C4:1|r:1|C4:1") == [(0, 1, in_unison), (2, 3, in_unison)]
  expect between("", "C4:1") == []
}

test "a short doubling joins the bars in rhythm beside it, and a short stretch is left out" {
  (mine, theirs) = ("C4:1|C5:1|C5:1|C4:1|C4:2 D4:2", "C4:1|C4:1|C4:1|C4:1|C4:2 C4:2")
  expect between(mine, theirs)
    == [(0, 1, in_unison), (1, 3, octave_up), (3, 4, in_unison), (4, 5, :in_rhythm)]

  expect between(mine, theirs, least: 2)
    == [(0, 1, :in_rhythm), (1, 3, octave_up), (3, 5, :in_rhythm)]

  expect between(mine, theirs, least: 5) == [(0, 5, :in_rhythm)]
  expect between(mine, theirs, least: 6) == []
}
