// Transposes one part of an unpacked score. One interval moves the whole of a chord, so each event
// keeps its kind, and only its first note changes.
import ./anchoring { anchored_flags, anchored_shape, anchored_tone, anchored_vocabulary }
import ./archive { Unreadable }
import ./music { Events, Layout, Music, Stave }
import ./notes { Note }
import ./pitch { Interval, Step }
import ./score { Id, Tone, Unpacked, is_spelled }
import ./stops { out_of_step }

pub table Trouble   | message: Str {
  out_of_range      | "go outside octaves 0 to 9"
  triple_accidental | "need three sharps or flats"
}

// The notation has no name for a transposed note. `bar` counts from 1.
pub data Unwritable { bar: Int, trouble: Trouble }

Unwritable is Shown {
  fn text(self) -> Text { "a note in bar {@bar} would {@trouble.message}" }
}

// Returns a score that has just this part.
pub fn transposed(take score: Unpacked, part: Size, interval: Interval) -> Unpacked
    fails Unwritable | Unreadable {
  require part < score.music.layout.staves.size
  spec before = old score
  spec source = before.music.layout.staves[part]
  spec first = before.music.layout.ends[source.head]
  claim never panics except [out_of_step]

  // It has the same bars, with as many events in each.
  claim if succeeds {
    result.music.layout.staves == [Stave { ..source, head: 0 }]
      and result.music.event_count == before.music.layout.ends[source.end() - 1] - first
      and every bar, end in result.music.layout.ends {
        end == before.music.layout.ends[source.head + bar] - first
      }
  }

  // Every note sounds that far from where it did, and only pitches change.
  claim if succeeds {
    result.vocabulary.lengths == before.vocabulary.lengths
      and result.vocabulary.marks == before.vocabulary.marks
      and every at in 0..result.music.event_count {
        is_moved(event_at(before, first + at), event_at(result, at), interval)
      }
  }

  // It's only refused for a note of its own, and the bar is the first that has one.
  claim if fails Unwritable { bar, .. } {
    1 <= bar <= source.bar_count
      and all_fit(before, first, before.music.layout.ends[source.head + bar - 1], interval)
      and not all_fit(before, first, before.music.layout.ends[source.head + bar], interval)
  }

  // It's only called damaged for a number that's no note at all.
  claim if fails Unreadable(_) {
    any at in 0..before.music.event_count { not event_at(before, at).is_real() }
  }

  stave = score.music.layout.staves[part]
  old_ends = score.music.layout.ends[stave.head..stave.end()]
  if stave.bar_count > 0 and old_ends[1] == 0 { out_of_step() }  // It wasn't unpacked.
  var events = Events { words: [] }
  for bar in 1..old_ends.size {
    invariant events.words.size == old_ends[bar - 1] - first
    invariant are_moved(score, first, events, interval)
      and all_fit(score, first, old_ends[bar - 1], interval)

    for at in old_ends[bar - 1]..old_ends[bar] {
      invariant events.words.size == at - first and are_moved(score, first, events, interval)
      invariant all_fit(score, first, at, interval)

      note = music.note(score.music.events.words[at])
      tones = score.vocabulary.shapes[score.music.kind(at).shape]

      // A chord only keeps its shape if its note's step and fifth are of one letter. Unpacking
      // makes no other note, but that isn't proved, so it's checked here.
      if not tones.is_empty() and not notes.is_real(note) { fail Unreadable.damaged }
      moved = first_note(note, tones, interval)
        else fail Unwritable { bar, trouble: trouble(note, tones, interval) }

      events.push(score.music.events.kind(at), anchored_flags(tones), moved)
    }
  }

  start = old_ends[0]
  ends = old_ends.map(end => Size(end - start))
  layout = Layout { staves: [Stave { ..stave, head: 0 }], ends }
  event_count = events.words.size
  events.words.grow_by(music.block_size, 0)
  bars = Music(layout, events, score.music.kinds, event_count)
  Unpacked(anchored_vocabulary(score.into_vocabulary()), bars)
}

// Returns where an event's first tone goes, or none if any of its tones would have no name.
fn first_note(note: Note, tones: [Tone], interval: Interval) -> Note? {
  proved require is_spelled(note, tones) and (tones.size == 0 or notes.is_real(note))
  claim never panics
  claim (result is not none)
    == every tone in tones { tone.pitch(note).transposed(interval) is not none }
  claim if result is some(moved) {
    every tone in tones {
      is_spelled(moved, [anchored_tone(tone, tones[0])])
        and tone.pitch(note).leads_to(anchored_tone(tone, tones[0]).pitch(moved), interval)
    }
  }

  if tones.is_empty() { return note }
  first = try tones[0].pitch(note).transposed(interval)
  for k, tone in tones {
    invariant every done in tones[..k] {
      done.pitch(note).transposed(interval) is not none
        and is_spelled(notes.of(first), [anchored_tone(done, tones[0])])
        and done.pitch(note)
          .leads_to(anchored_tone(done, tones[0]).pitch(notes.of(first)), interval)
    }

    moved = try tone.pitch(note).transposed(interval)
    proof anchoring.chord_keeps_its_shape(note, tones[0], tone, interval, first, moved)
  }

  notes.of(first)
}

// Says why an event can't be transposed. The range comes first, since another name for the interval
// would seldom help with that.
fn trouble(note: Note, tones: [Tone], interval: Interval) -> Trouble {
  proved require is_spelled(note, tones)

  if tones.any(tone => Step.of(tone.pitch(note).staff_step() + interval.steps) is none) {
    :out_of_range
  } else {
    :triple_accidental
  }
}

// The rest is for the claims. An event is a note, a chord or a rest, which has no tones.
data Event { first: Note, tones: List<Tone>, length: Id, marks: Id }

fn event_at(score: Unpacked, at: Int) -> Event {
  kind = score.music.kind(at)
  Event {
    first: music.note(score.music.events.words[at]),
    tones: score.vocabulary.shapes[kind.shape],
    length: kind.length,
    marks: kind.marks,
  }
}

spec fn is_moved(before: Event, after: Event, interval: Interval) -> Bool {
  (after.length, after.marks, after.tones.size) == (before.length, before.marks, before.tones.size)
    and is_spelled(before.first, before.tones)
    and is_spelled(after.first, after.tones)
    and every k, tone in before.tones {
      after.tones[k].is_tied == tone.is_tied
        and tone.pitch(before.first).leads_to(after.tones[k].pitch(after.first), interval)
    }
}

spec fn Event.fits(self, interval: Interval) -> Bool {
  is_spelled(@first, @tones)
    and every tone in @tones { tone.pitch(@first).transposed(interval) is not none }
}

spec fn all_fit(score: Unpacked, start: Int, end: Int, interval: Interval) -> Bool {
  0 <= start
    and end <= score.music.event_count
    and every at in start..end { event_at(score, at).fits(interval) }
}

spec fn Event.is_real(self) -> Bool { @tones.size == 0 or notes.is_real(@first) }

// They're the score's events from `first` on, each with its kind and a new first note.
spec fn are_moved(score: Unpacked, first: Int, events: Events, interval: Interval) -> Bool {
  events.are_all_of(score.music.kinds.size)
    and 0 <= first
    and first + events.words.size <= score.music.event_count
    and every at, word in events.words {
      before = event_at(score, first + at)
      after = Event { ..before, first: music.note(word), tones: anchored_shape(before.tones) }

      music.kind_number(word, events.group(at)) == score.music.events.kind(first + at)
        and word & 3 == music.flags_for(after.tones)
        and is_moved(before, after, interval)
    }
}
