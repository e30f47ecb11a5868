// Makes files that are valid, but that no planner would write: any bar may follow any other of its
// size, at any interval. The plain program writes their bits.
import random
import ./helpers
import ./plain/archive
import ./plain/bar_code { Melody }
import ./plain/codes { Writer }
import ./plain/notation
import ./plain/part_code
import ./plain/passage { Borrowing, Passage, Place, Reference }
import ./plain/pitch { Interval }
import ./plain/score { Part }

// `parts` has the text of each part, whose names are P0, P1 and so on.
pub data Tangle { parts: List<Text>, file: List<u8> }

// These are on both sides of the sizes of a group of leaps, a pattern and a block.
const bar_sizes = [1, 1, 1, 2, 3, 4, 8, 9, 30, 31, 32, 33, 60, 61]

pub fn Tangle.new(seed: u32) -> Tangle {
  var rng = random.new(seed)
  (usual, other) = (bar_sizes[rng.below(bar_sizes.size)], bar_sizes[rng.below(bar_sizes.size)])
  parts = helpers.made_up_parts(seed, 5, 4 + 48 / usual).map(part => {
    part.lines()
      .map(line => {
        if not line.has(':') { return "{line}\n" }
        events = line.words().list()
        size = if rng.below(20) == 0 { other } else { usual }
        List.filled_by(size, at => events[at % events.size]).join(" ") + "\n"
      })
      .join("")
  })

  whole = notation.parse(parts.join("\n"))
  bits = List.filled_by(parts.size, part => any_bits(edit rng, whole.parts, part))
  Tangle { parts, file: archive.write(whole, bits) }
}

fn any_bits(edit rng: random.Rng, parts: [Part], part: Size) -> List<u8> {
  var writer = Writer(), melody = Melody(), start: Size = 0
  while start < parts[part].bars.count() {
    next = any_passage(edit rng, parts, part, start)
    part_code.put_passage(edit writer, parts, part, next, edit melody)
    start = next.end
  }

  writer.finish()
}

fn any_passage(edit rng: random.Rng, parts: [Part], part: Size, start: Size) -> Passage {
  bars = parts[part].bars
  leader = rng.below(part + 1)
  shift = if leader == part {
    -1 - rng.below(1 + rng.below(20))
  } else {
    rng.below(1 + parts[leader].bars.count()) - start
  }

  reference = Reference { part: leader, shift, borrowing: any_borrowing(edit rng) }
  limit = min(start + 1 + rng.below(1 + rng.below(40)), bars.count())
  var end = start
  while end < limit
      and reference.model(parts, Place { part, bar: end })?.size == bars.at(end).size {
    end += 1
  }

  if end > start {
    Passage { start, end, reference }
  } else {
    Passage { start, end: start + 1, reference: none }
  }
}

fn any_borrowing(edit rng: random.Rng) -> Borrowing {
  steps = rng.below(17) - 8
  match rng.below(5) {
    0 | 1 => :rhythm
    2 => :notes(pitch.unison)
    3 => :notes(Interval { steps, semitones: pitch.natural_key(steps) + rng.below(3) - 1 })
    else => :notes(Interval { steps: rng.below(2001) - 1000, semitones: rng.below(2001) - 1000 })
  }
}
