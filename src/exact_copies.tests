// No exact copy of eight bars or more is missed. These tests try every source for every bar, and
// know nothing of how `pack` searches.
import random
import ./look_alikes { score_of_common_phrases, score_of_look_alikes }
import ./packer
import ./plain/archive
import ./plain/notation
import ./plain/part_code { Meter }
import ./plain/passage { Passage, Place, Reference }
import ./plain/pitch { Interval }
import ./plain/score { Part }
import ./plain/unpacking

// These are README.md's limits.
const least_bars = 8
const sure_sources = 32

// Has a reference for each bar that `here` goes on copying `there`, that would do for all so far.
fn copy_from(parts: [Part], here: Place, there: Place) -> List<Reference> {
  (bars, models) = (parts[here.part].bars, parts[there.part].bars)
  var references = List<Reference>(), interval: Interval? = none
  for n in 0..min(bars.count() - here.bar, models.count() - there.bar) {
    (bar, model) = (bars.at(here.bar + n), models.at(there.bar + n))
    if bar.size != model.size { break }
    for at, event in bar {
      other = model[at]
      if (event.shape, event.length, event.marks) != (other.shape, other.length, other.marks) {
        return references
      }

      (some(note), some(origin)) = (event.pitch, other.pitch) else continue
      if interval is none { interval = origin.interval_to(note) }
      if interval != origin.interval_to(note) { return references }
    }

    borrowing = passage.Borrowing.notes(interval else pitch.unison)
    references.push(Reference { part: there.part, shift: there.bar - here.bar, borrowing })
  }

  references
}

fn size_of(meter: Meter, stored: Passage) -> Int {
  var size = meter.overhead(stored.reference)
  for bar in stored.start..stored.end {
    size += meter.bar_size(bar, stored.reference) else panic("it can't be followed")
  }

  size
}

// The fewest bits that a part can take, if each passage is written out or is an exact copy. Bars
// that have been played very often may be borrowed from any of their sources, so the dearest
// counts.
fn size_to_match(parts: [Part], part: Size, meter: Meter) -> Int {
  count = parts[part].bars.count()
  var smallest = List.filled(count + 1, Int.max_value()), written = meter.overhead(none)
  smallest[0] = 0
  for bar in 0..count {
    written = min(written, smallest[bar] + meter.overhead(none))
      + (meter.bar_size(bar, none) else panic("it can't be written out"))

    smallest[bar + 1] = min(smallest[bar + 1], written)
    var found = List<List<Reference>>()
    for leader in 0..=part {
      for model in 0..if leader == part { bar } else { parts[leader].bars.count() } {
        references = copy_from(parts, Place { part, bar }, Place { part: leader, bar: model })
        if references.size >= least_bars { found.push(references) }
      }
    }

    for length in least_bars..=count - bar {
      overheads = found.filter_map(each => each.get(length - 1).map(to => meter.overhead(to)))
      overhead =
        (if found.size <= sure_sources { overheads.min() } else { overheads.max() }) else break

      smallest[bar + length] = min(smallest[bar + length], smallest[bar] + overhead + length)
    }
  }

  smallest[count]
}

fn expect_no_copy_missed(text: Str) {
  parts = notation.parse(text).parts
  file = packer.pack(text).file
  for part, plan in unpacking.all_parts(archive.open(file)).plans {
    meter = Meter(parts, part)
    passages = plan else panic("a part wasn't unpacked")
    expect passages.sum(stored => size_of(meter, stored)) <= size_to_match(parts, part, meter)
  }
}

test "no part could be made smaller with exact copies" (seed: u32) {
  expect_no_copy_missed(score_of_look_alikes(seed))
}

test "no exact copy is missed when its phrases are very common" (seed: u32) {
  expect_no_copy_missed(score_of_common_phrases(seed))
}

test "no exact copy is missed when kinds of event differ only in the bits that a word leaves out" {
  set_time_limit(120s)
  events = List.filled_by(1 + (1 << 14), n => "C4:4/{2 + n}")
  (first, last) = ("{events[0]}\n", "{events[1 << 14]}\n")
  tune = first.repeat(4) + last.repeat(5)
  expect_no_copy_missed("part A\n{events.join(" ")}\n{tune}{first.repeat(12)}part B\n{tune}")
}

test "no exact copy is missed when many other places begin or end as it does" (seed: u32) {
  var rng = random.new(seed)
  tune = List.filled_by(16, _ => ["C4:1\n", "D4:1\n", "E4:1[f]\n", "r:1\n"][rng.below(4)])
  var text = "part Flute\n{tune.join("")}"
  for n in 0..sure_sources + 4 {
    if rng.below(3) == 0 { text.add("part P{n}\n") }
    text.add("{tune[..9].join("")}G4:2[{n}]\n{tune[7..].join("")}")
  }

  expect_no_copy_missed("{text}part Oboe\nA4:4\n{tune.join("").replace("4:", "5:")}")
}
