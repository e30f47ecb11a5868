// No exact copy of eight bars or more is missed. These tests try every source for every bar, and
// know nothing of how `pack` searches.
import random
import ./packer
import ./plain/archive
import ./plain/notation
import ./plain/part_code { Meter }
import ./plain/passage { Passage, Place, Reference }
import ./plain/pitch { Interval }
import ./plain/score { Part }
import ./plain/unpacking

// These are README.md's limits.
const least_bars = 8
const sure_sources = 32

// Each has bars that differ in just one way. X stands for a pitch, and Y and Z for a third and a
// fourth above it.
const styles = [
  "X:1",
  "X:1|r:1|r:1|r:1[fermata]",
  "X:2 X:2|r:2 X:2|r:1",
  "X:4[C] X:4 X:2|X:4[Am] X:4 X:2|X:4[F] X:4 X:2|X:4[G7] X:4 X:2",
  "X:4[accent] X:4|X:4 X:4[accent]|X:4 X:4",
  "X+Y:2 X+Z:2|X+Z:2 X+Y:2|X+Y+Z:2 X+Y:2",
  "X~:2 X:2|X:2 X~:2|X:2 X:2|X:2. X:4",
]

const roots = ["C4 E4 F4", "D4 F#4 G4", "E4 G#4 A4", "F#4 A#4 B4", "G#4 B#4 C#5", "A#4 C##5 D#5"]

// `root` is a position in `roots`, so adding to it transposes the bar by whole tones.
data Bar { figure: Size, root: Int }

// Its parts copy each other in long stretches, some of which have a bar changed.
pub fn score_of_look_alikes(seed: u32) -> Text {
  var rng = random.new(seed), played = List<Bar>(), text = ""
  figures = styles[rng.below(styles.size)].split('|').list()
  root_count = if figures.size == 1 { 4 } else { 1 + rng.below(3) }
  for part in 0..1 + rng.below(16) {
    first = played.size
    for _ in 0..rng.below(5) {
      (start, shift) = (played.size, rng.below(3) - 1)
      source = if start > 0 and rng.below(3) > 0 { some(rng.below(start)) } else { none }
      for bar in 0..1 + rng.below(24) {
        var next = Bar { figure: rng.below(figures.size), root: 1 + rng.below(root_count) }
        if source is some(at) and rng.below(30) > 0 {
          next = Bar { ..played[at + bar], root: played[at + bar].root + shift }
        }

        played.push(next)
      }

      if rng.below(8) == 0 { played.grow_by(rng.below(16), played[played.size - 1]) }
    }

    text.add("part P{part}\n")
    for bar in played[first..] {
      names = roots[bar.root.floor_mod(roots.size)].words().list()
      figure = figures[bar.figure].replace("X", names[0]).replace("Y", names[1])
      text.add(figure.replace("Z", names[2]) + "\n")
    }
  }

  text
}

// Many parts rest, or play a two-bar figure in one of three octaves, for a long time.
pub fn score_of_common_phrases(seed: u32) -> Text {
  var rng = random.new(seed), text = ""
  for part in 0..rng.below(40) {
    text.add("part P{part}\n")
    for _ in 0..1 + rng.below(2) {
      octave = 3 + rng.below(3)
      bars = ["r:1\nr:1\n", "C{octave}:1\nr:1\n", "C{octave}:1[f]\nD{octave}:1\n"][rng.below(3)]
      text.add(bars.repeat(rng.below(9)))
    }
  }

  text + "part Last\n"
}

// Has a reference for each bar that `here` goes on copying `there`, that would do for all so far.
fn copy_from(parts: [Part], here: Place, there: Place) -> List<Reference> {
  (bars, models) = (parts[here.part].bars, parts[there.part].bars)
  var references = List<Reference>(), interval: Interval? = none
  for n in 0..min(bars.count() - here.bar, models.count() - there.bar) {
    (bar, model) = (bars.at(here.bar + n), models.at(there.bar + n))
    if bar.size != model.size { break }
    for at, event in bar {
      other = model[at]
      if (event.shape, event.length, event.marks) != (other.shape, other.length, other.marks) {
        return references
      }

      (some(note), some(origin)) = (event.pitch, other.pitch) else continue
      if interval is none { interval = origin.interval_to(note) }
      if interval != origin.interval_to(note) { return references }
    }

    borrowing = passage.Borrowing.notes(interval else pitch.unison)
    references.push(Reference { part: there.part, shift: there.bar - here.bar, borrowing })
  }

  references
}

fn size_of(meter: Meter, stored: Passage) -> Int {
  var size = meter.overhead(stored.reference)
  for bar in stored.start..stored.end {
    size += meter.bar_size(bar, stored.reference) else panic("it can't be followed")
  }

  size
}

// The fewest bits that a part can take, if each passage is written out or is an exact copy. Bars
// that have been played very often may be borrowed from any of their sources, so the dearest
// counts.
fn size_to_match(parts: [Part], part: Size, meter: Meter) -> Int {
  count = parts[part].bars.count()
  var smallest = List.filled(count + 1, Int.max_value()), written = meter.overhead(none)
  smallest[0] = 0
  for bar in 0..count {
    written = min(written, smallest[bar] + meter.overhead(none))
      + (meter.bar_size(bar, none) else panic("it can't be written out"))

    smallest[bar + 1] = min(smallest[bar + 1], written)
    var found = List<List<Reference>>()
    for leader in 0..=part {
      for model in 0..if leader == part { bar } else { parts[leader].bars.count() } {
        references = copy_from(parts, Place { part, bar }, Place { part: leader, bar: model })
        if references.size >= least_bars { found.push(references) }
      }
    }

    for length in least_bars..=count - bar {
      overheads = found.filter_map(each => each.get(length - 1).map(to => meter.overhead(to)))
      overhead =
        (if found.size <= sure_sources { overheads.min() } else { overheads.max() }) else break

      smallest[bar + length] = min(smallest[bar + length], smallest[bar] + overhead + length)
    }
  }

  smallest[count]
}

fn expect_no_copy_missed(text: Str) {
  parts = notation.parse(text).parts
  file = packer.pack(text).file
  for part, plan in unpacking.all_parts(archive.open(file)).plans {
    meter = Meter(parts, part)
    passages = plan else panic("a part wasn't unpacked")
    expect passages.sum(stored => size_of(meter, stored)) <= size_to_match(parts, part, meter)
  }
}

test "no part could be made smaller with exact copies" (seed: u32) {
  expect_no_copy_missed(score_of_look_alikes(seed))
}

test "nor could it when its phrases are very common" (seed: u32) {
  expect_no_copy_missed(score_of_common_phrases(seed))
}

test "nor could it when kinds of event differ only in the bits that a word leaves out" {
  set_time_limit(120s)
  events = List.filled_by(1 + (1 << 14), n => "C4:4/{2 + n}")
  (first, last) = ("{events[0]}\n", "{events[1 << 14]}\n")
  tune = first.repeat(4) + last.repeat(5)
  expect_no_copy_missed("part A\n{events.join(" ")}\n{tune}{first.repeat(12)}part B\n{tune}")
}

test "nor could it when many other places begin or end as the copy does" (seed: u32) {
  var rng = random.new(seed)
  tune = List.filled_by(16, _ => ["C4:1\n", "D4:1\n", "E4:1[f]\n", "r:1\n"][rng.below(4)])
  var text = "part Flute\n{tune.join("")}"
  for n in 0..sure_sources + 4 {
    if rng.below(3) == 0 { text.add("part P{n}\n") }
    text.add("{tune[..9].join("")}G4:2[{n}]\n{tune[7..].join("")}")
  }

  expect_no_copy_missed("{text}part Oboe\nA4:4\n{tune.join("").replace("4:", "5:")}")
}
