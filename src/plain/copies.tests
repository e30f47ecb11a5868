// Finds exact copies of eight bars or more, by comparing each bar with every earlier one that
// begins the same eight.
import ./bar_code
import ./passage { Place, Reference }
import ./pitch { Interval, Pitch }
import ./score { Event, Id, Part }

const least_bars = 8
const most_sources = 32

// It needs no corrections before the bar `end`.
pub data ExactCopy { reference: Reference, end: Size }

// An event, with its pitch measured from the first note of its phrase.
data Relative { shape: Id, length: Id, marks: Id, interval: Interval? }

// Has the places where each phrase of eight bars begins, in the score's order.
pub type Phrases { places: Map<List<List<Relative>>, List<Place>> }

pub fn Phrases.new(parts: [Part]) -> Phrases {
  var places = Map<List<List<Relative>>, List<Place>>()
  for part, each in parts {
    for bar in 0..each.bars.count() {
      here = Place { part, bar }
      places.get_or_insert(phrase_at(parts, here) else continue, []).push(here)
    }
  }

  Phrases { places }
}

fn phrase_at(parts: [Part], here: Place) -> List<List<Relative>>? {
  bars = parts[here.part].bars
  if here.bar + least_bars > bars.count() { return none }
  var origin: Pitch? = none
  List.filled_by(least_bars, n => bars.at(here.bar + n).map(event => {
    origin = origin else event.pitch
    interval = event.pitch.map(note => (origin else note).interval_to(note))
    Relative { shape: event.shape, length: event.length, marks: event.marks, interval }
  }))
}

// Returns the copies that begin here, in the order that they're tried.
pub fn Phrases.copies(self, parts: [Part], here: Place) -> List<ExactCopy> {
  all = @places.get(phrase_at(parts, here) else return []) else panic("a phrase is missing")
  earlier = all[..all.partition_point(there => (there.part, there.bar) < (here.part, here.bar))]
  longest = earlier.min_by(there => -shared(parts, here, there).length) else return []
  others = if earlier.size <= most_sources {
    earlier.reversed()
  } else {
    beside =
      earlier.filter(there => there.bar == here.bar and there.part >= here.part - most_sources)
    ([earlier[earlier.size - 1]] + beside).filter(there => not is_under_way(parts, here, there))
  }

  var found = List<ExactCopy>()
  for there in [longest] + others {
    Shared { length, rests, interval } = shared(parts, here, there)
    to = Reference {
      part: there.part,
      shift: there.bar - here.bar,
      borrowing: :notes(pitch.unison),
    }

    if rests >= least_bars {
      found.push(ExactCopy { reference: to, end: here.bar + rests })
    }

    reference = Reference { ..to, borrowing: :notes(interval else continue) }
    found.push(ExactCopy { reference, end: here.bar + length })
  }

  found
}

fn is_under_way(parts: [Part], here: Place, there: Place) -> Bool {
  if here.bar == 0 or there.bar == 0 { return false }
  phrase_at(parts, Place { ..here, bar: here.bar - 1 })
    == phrase_at(parts, Place { ..there, bar: there.bar - 1 })
}

// Two places have `length` bars in common. The first `rests` have no notes.
data Shared { length: Size = 0, rests: Size = 0, interval: Interval? = none }

fn shared(parts: [Part], here: Place, there: Place) -> Shared {
  (bars, models) = (parts[here.part].bars, parts[there.part].bars)
  var so_far = Shared {}
  for n in 0..min(bars.count() - here.bar, models.count() - there.bar) {
    (bar, model) = (bars.at(here.bar + n), models.at(there.bar + n))
    interval = so_far.interval else first_interval(model, bar)
    if bar.size != model.size
        or bar_code.needs_corrections(bar, model, :notes(interval else pitch.unison)) {
      break
    }

    so_far = Shared { length: n + 1, rests: so_far.rests + Int(interval is none), interval }
  }

  so_far
}

fn first_interval(model: [Event], bar: [Event]) -> Interval? {
  (try first_note(model)).interval_to(try first_note(bar))
}

fn first_note(bar: [Event]) -> Pitch? {
  try bar.first_where(event => event.pitch is not none)?.pitch
}
