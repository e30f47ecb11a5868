// Finds the bars that a bar might be copying, by fingerprints of their rhythms and intervals.
//
// These are only suggestions. The planner measures each one against the real notes, so two bars
// that share a fingerprint by chance cost a little time and nothing else.
import parallel
import ./passage { Place, Reference }
import ./pitch { Interval, Pitch }
import ./score { Event, Part }

// The ways that two bars can be alike. Of the bars that are like one, the nearest `depth` are
// tried.
table Likeness        | depth: Int | has_same_melody: Bool {
  melody_at_same_time | 12         | true
  rhythm_at_same_time | 6          | false
  two_bar_melody      | 4          | true
  melody              | 2          | true
  rhythm              | 2          | false
  long_melody         | 1          | true
}

// Shorter lines of long notes would often be alike by chance.
const long_melody_bars = 8

// Transposing a bar changes neither of these.
data Fingerprint { rhythm: u64, melody: u64 }

// Bars are numbered through the whole score, a part at a time. For each likeness, `links` leads
// from a bar to the last one before it that's alike, so a chain only has bars that it's allowed to
// follow.
pub type Index { places: List<Place>, first_numbers: List<Size>, links: List<List<u32?>> }

pub fn Index.new(parts: [Part]) -> Index {
  var places = List<Place>(), first_numbers = List<Size>()
  for part, each in parts {
    first_numbers.push(places.size)
    for bar in 0..each.bars.count() { places.push(Place { part, bar }) }
  }

  prints = parallel.map(places, place => fingerprint(parts[place.part].bars.at(place.bar)))
  links = parallel.map(Likeness.all, likeness => {
    var latest = Map<u64, u32>()
    List.filled_by(places.size, number => {
      key = likeness.key(prints[number..], parts[places[number].part], places[number].bar)
      previous = latest.get(key)
      latest[key] = u32(number)
      previous
    })
  })

  Index { places, first_numbers, links }
}

inline fn mix(hash: u64, n: u64) -> u64 { (hash.rotate_left(23) ^ n) *% 0x9e37_79b9_7f4a_7c15 }

fn fingerprint(bar: [Event]) -> Fingerprint {
  var rhythm: u64 = 1, intervals: u64 = 1, previous: Pitch? = none
  for event in bar {
    rhythm = mix(rhythm, 2 * u64(event.length) + u64(event.pitch is none))
    note = event.pitch else continue
    leap = (previous else note).interval_to(note)
    intervals = mix(intervals, u64.wrap(leap.steps * 1024 + leap.semitones))
    previous = note
  }

  Fingerprint { rhythm, melody: mix(rhythm, intervals) }
}

// `prints` starts with the bar's own fingerprint, and `bar` is its position in its part.
fn Likeness.key(self, prints: [Fingerprint], part: Part, bar: Size) -> u64 {
  match self {
    :melody_at_same_time => mix(prints[0].melody, u64(bar))
    :rhythm_at_same_time => mix(prints[0].rhythm, u64(bar))
    :two_bar_melody => if prints is [first, second, ..] {
      mix(first.melody, second.melody)
    } else {
      prints[0].melody
    }
    :melody => prints[0].melody
    :rhythm => prints[0].rhythm
    :long_melody => {
      var events = List<Event>(), bar_lines: u64 = 1
      for later in bar..min(bar + long_melody_bars, part.bars.count()) {
        events.extend(part.bars.at(later))
        bar_lines = mix(bar_lines, u64(events.size))
      }

      mix(fingerprint(events).melody, bar_lines)
    }
  }
}

// Adds references that might supply a bar. Some may be added twice.
pub fn Index.propose(self, parts: [Part], here: Place, edit proposals: List<Reference>) {
  for likeness in Likeness.all { @propose_alike(parts, here, likeness, edit proposals) }

  // A passage whose first bar needs corrections is only recognized by its second.
  next = Place { ..here, bar: here.bar + 1 }
  if next.bar < parts[here.part].bars.count() {
    @propose_alike(parts, next, :melody_at_same_time, edit proposals)
    @propose_alike(parts, next, :two_bar_melody, edit proposals)
  }
}

fn Index.propose_alike(
  self,
  parts: [Part],
  here: Place,
  likeness: Likeness,
  edit proposals: List<Reference>,
) {
  events = parts[here.part].bars.at(here.bar)
  var number = @first_numbers[here.part] + here.bar
  for _ in 0..likeness.depth {
    number = @links[Int(likeness)][number] else return
    there = @places[number]
    interval = first_interval(parts[there.part].bars.at(there.bar), events)
    reference = Reference {
      part: there.part,
      shift: there.bar - here.bar,
      borrowing: :notes(interval),
    }

    proposals.push(reference)
    if not likeness.has_same_melody {
      proposals.push(Reference { ..reference, borrowing: :rhythm })
    }
  }
}

// Returns the interval between the first notes of two bars, or a unison if either has only rests.
fn first_interval(model: [Event], bar: [Event]) -> Interval {
  if first_note(model) is some(low) and first_note(bar) is some(high) {
    low.interval_to(high)
  } else {
    pitch.unison
  }
}

fn first_note(bar: [Event]) -> Pitch? {
  for event in bar {
    if event.pitch is some(note) { return note }
  }

  none
}
