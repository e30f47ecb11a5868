import ./archive
import ./packer
import ./passage { Borrowing }
import ./unpacking

fn name_between(first: Str, second: Str) -> Text? {
  interval_name((try pitch.read(first)).0.interval_to((try pitch.read(second)).0))
}

test "intervals have their usual names" {
  expect name_between("C4", "C5") == "up an octave"
  expect name_between("C4", "C2") == "down 2 octaves"
  expect name_between("C4", "Bb2") == "down an octave and a major second"
  expect name_between("E4", "G4") == "up a minor third"
  expect name_between("C4", "F3") == "down a perfect fifth"
  expect name_between("C4", "F#4") == "up an augmented fourth"
  expect name_between("C4", "Gb4") == "up a diminished fifth"
  expect name_between("F#4", "Gb4") == "up a diminished second"
  expect name_between("C4", "Cb4") == "down an augmented unison"
  expect name_between("Cb4", "F#4") == "up a 2-times augmented fourth"
  expect name_between("C#4", "Ebb4") == "up a 2-times diminished third"
}

fn follow(start: Size, end: Size, part: Size, shift: Int, borrowing: Borrowing) -> Passage {
  Passage { start, end, reference: Reference { part, shift, borrowing } }
}

fn write(text: Str, plans: [List<Passage>], detail: Detail) -> Text {
  file = packer.pack(text).file
  opened = archive.open(file)
  score = unpacking.all_parts(opened).music
  report = Report(opened.sections.map(section => section.name))
  var out = ""
  lines = text.lines()
  for part, plan in plans {
    bars = lines[score.layout.staves[part].head + 1..]
    entries = plan.map(passage => Entry {
      passage,
      playing_bars: bars[passage.start..passage.end].count(bar => bar != "r:1"),
    })

    match detail {
      :totals => out.add(report.totals(part, entries))
      :passages => out.add(report.passages(score, part, entries))
    }
  }

  out
}

fn trio(detail: Detail) -> Text {
  parts = """
    part Flute
    C5:2 D5:2
    E5:2 G5:2
    r:1
    part Oboe
    C4:2 D4:2
    E4:2[p] G4:2
    r:1
    r:1
    A4:2 A4:2
    A4:2 A4:2
    B4:2 F4:2
    part Tacet
    """

  flute: List<Passage> = [Passage { start: 0, end: 3, reference: none }]
  oboe: List<Passage> = [
    follow(0, 3, 0, 0, :notes(Interval { steps: -7, semitones: -12 })),
    follow(3, 4, 0, -1, :notes(pitch.unison)),
    follow(4, 5, 0, -4, :rhythm),
    follow(5, 6, 1, -1, :notes(pitch.unison)),
    follow(6, 7, 1, -1, :rhythm),
  ]

  write(parts, [flute, oboe, []], detail)
}

test "the totals count rests apart" {
  expect trio(:totals) == """
    Flute
      2 bars  original
      1 bar   resting
    Oboe
      2 bars  doubling Flute
      2 bars  resting
      1 bar   in rhythm with Flute
      1 bar   repeating itself
      1 bar   repeating its rhythm
    Tacet

    """
}

test "each passage says where it comes from" {
  expect trio(:passages) == """
    Flute
      1-3  original
    Oboe
      1-3  doubling Flute, down an octave, with 1 bar corrected
        4  resting
        5  in rhythm with Flute from bar 1
        6  repeating itself from bar 5
        7  repeating its rhythm from bar 6
    Tacet

    """
}

test "a long rest has one row" {
  parts = "part Tuba\nr:1\nr:1\nr:1\nC2:1"
  plan: List<Passage> = [
    Passage { start: 0, end: 1, reference: none },
    follow(1, 3, 0, -1, :rhythm),
    Passage { start: 3, end: 4, reference: none },
  ]

  expect write(parts, [plan], :passages) == "Tuba\n  1-3  resting\n    4  original\n"
}

fn listed(text: Str, detail: Detail) -> Text {
  packer.list(packer.pack(text).file, detail).utf8_lossy()
}

test "nobody follows a part that never plays" {
  rests = "r:1\n".repeat(8)
  text = "part Flute\n{rests}r:1\n{rests}part Tuba\n{rests}C2:1\n{rests}"
  expect listed(text, :totals)
    == "Flute\n  17 bars  resting\nTuba\n  16 bars  resting\n   1 bar   original\n"
}

test "a rest in the middle of a doubling is listed as a rest" {
  bars = "C5:4 D5:8 E5:8 G5:2\n" + "r:1\n".repeat(60) + "A5:4. F5:8 D5:2\n"
  expect listed("part Flute\n{bars}part Oboe\n{bars}", :passages) == """
    Flute
         1  original
      2-61  resting
        62  original
    Oboe
         1  doubling Flute
      2-61  resting
        62  doubling Flute

    """
}
