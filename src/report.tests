import ./archive
import ./helpers { follow }
import ./packer
import ./tangles { Tangle }
import ./unpacking

fn name_between(first: Str, second: Str) -> Text? {
  interval_name((try pitch.read(first)).0.interval_to((try pitch.read(second)).0))
}

test "intervals have their usual names" {
  expect name_between("C4", "C5") == "up an octave"
  expect name_between("C4", "C2") == "down 2 octaves"
  expect name_between("C4", "Bb2") == "down an octave and a major second"
  expect name_between("E4", "G4") == "up a minor third"
  expect name_between("C4", "F3") == "down a perfect fifth"
  expect name_between("C4", "F#4") == "up an augmented fourth"
  expect name_between("C4", "Gb4") == "up a diminished fifth"
  expect name_between("F#4", "Gb4") == "up a diminished second"
  expect name_between("C4", "Cb4") == "down an augmented unison"
  expect name_between("Cb4", "F#4") == "up a 2-times augmented fourth"
  expect name_between("C#4", "Ebb4") == "up a 2-times diminished third"
}

fn write(text: Str, plans: [List<Passage>], detail: Detail) -> Text {
  file = packer.pack(text).file
  opened = archive.open(file)
  score = unpacking.all_parts(opened).music
  report = Report(opened.names())
  var out = ""
  for part, plan in plans { out.add(report.of_part(score, part, plan, detail)) }
  out
}

fn trio(detail: Detail) -> Text {
  parts = """
    part Flute
    C5:2 D5:2
    E5:2 G5:2
    r:1
    part Oboe
    C4:2 D4:2
    E4:2[p] G4:2
    r:1
    r:1
    A4:2 A4:2
    A4:2 A4:2
    B4:2 F4:2
    part Tacet
    """

  flute: List<Passage> = [Passage { start: 0, end: 3, reference: none }]
  oboe: List<Passage> = [
    follow(0, 3, 0, 0, :notes(Interval { steps: -7, semitones: -12 })),
    follow(3, 4, 0, -1, :notes(pitch.unison)),
    follow(4, 5, 0, -4, :rhythm),
    follow(5, 6, 1, -1, :notes(pitch.unison)),
    follow(6, 7, 1, -1, :rhythm),
  ]

  write(parts, [flute, oboe, []], detail)
}

test "the totals count rests apart" {
  expect trio(:totals) == """
    Flute
      2 bars  original
      1 bar   resting
    Oboe
      2 bars  doubling Flute
      2 bars  resting
      1 bar   in rhythm with Flute
      1 bar   repeating itself
      1 bar   repeating its rhythm
    Tacet

    """
}

test "each passage says where it comes from" {
  expect trio(:passages) == """
    Flute
      1-2  original
        3  resting
    Oboe
      1-2  doubling Flute, down an octave, with 1 bar corrected
      3-4  resting
        5  in rhythm with Flute from bar 1
        6  repeating itself from bar 5
        7  repeating its rhythm from bar 6
    Tacet

    """
}

test "a long rest has one row" {
  parts = "part Tuba\nr:1\nr:1\nr:1\nC2:1"
  plan: List<Passage> = [
    Passage { start: 0, end: 1, reference: none },
    follow(1, 3, 0, -1, :rhythm),
    Passage { start: 3, end: 4, reference: none },
  ]

  expect write(parts, [plan], :passages) == "Tuba\n  1-3  resting\n    4  original\n"
}

fn listed(text: Str, detail: Detail) -> Text {
  packer.list(packer.pack(text).file, detail).utf8_lossy()
}

test "nobody follows a part that never plays" {
  rests = "r:1\n".repeat(8)
  text = "part Flute\n{rests}r:1\n{rests}part Tuba\n{rests}C2:1\n{rests}"
  expect listed(text, :totals)
    == "Flute\n  17 bars  resting\nTuba\n  16 bars  resting\n   1 bar   original\n"
}

test "a rest in the middle of a doubling is listed as a rest" {
  bars = "C5:4 D5:8 E5:8 G5:2\n" + "r:1\n".repeat(60) + "A5:4. F5:8 D5:2\n"
  expect listed("part Flute\n{bars}part Oboe\n{bars}", :passages) == """
    Flute
         1  original
      2-61  resting
        62  original
    Oboe
         1  doubling Flute
      2-61  resting
        62  doubling Flute

    """
}

// What a row of either list says: its numbers, and its words as far as any comma.
data Said { numbers: List<Int>, role: Text, from_bar: Int? }

fn rows_of_each_part(file: [u8], detail: Detail) -> List<List<Said>> {
  var parts = List<List<Said>>()
  list = packer.list(file, detail).utf8_lossy()
  for line in list.lines() {
    if line.trim().cut_text("  ") is (bars, some(description)) {
      (role, from_bar) = description.trim().cut(',').0.cut_text(" from bar ")
      numbers = bars.cut(' ').0.split('-').filter_map(number => number.to_int())
      parts[parts.size - 1].push(Said { numbers, role, from_bar: from_bar?.to_int() })
    } else {
      parts.push([])
    }
  }

  parts
}

fn has_only_rests(bar: Str) -> Bool { bar.words().all(event => event.starts_with("r")) }

// Checks both lists against the text of the parts, where line n is bar n.
fn expect_true_lists(parts: [Text], file: [u8]) {
  totals = rows_of_each_part(file, :totals)
  expect totals.size == parts.size
  for part, rows in rows_of_each_part(file, :passages) {
    bars = parts[part].lines()
    var bar = 1, counts = Map<Text, Int>()
    for row in rows {
      expect row.numbers[0] == bar
      leader = row.role.cut('P').1?.to_int() else part
      shift = (row.from_bar else bar) - bar
      while bar <= row.numbers[row.numbers.size - 1] {
        expect (row.role == "resting") == has_only_rests(bars[bar])
        if row.role is not "resting" | "original" {
          model = parts[leader].lines()[bar + shift]
          expect not has_only_rests(model) and model.count(":") == bars[bar].count(":")
        }

        counts.increment(row.role)
        bar += 1
      }
    }

    expect bar == bars.size and Map.of(totals[part], row => (row.role, row.numbers[0])) == counts
  }
}

test "a bar is listed as resting if it's silent, and never as following silence" (seed: u32) {
  parts = helpers.made_up_parts(seed, 4, 20)
  expect_true_lists(parts, packer.pack(parts.join("\n")).file)
  tangle = Tangle(seed)
  expect_true_lists(tangle.parts, tangle.file)
}
