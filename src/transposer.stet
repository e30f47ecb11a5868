// Transposes one part of an unpacked score.
import ./kinds { Kind, Kinds }
import ./music { Events, Layout, Music, Stave, Word }
import ./notes { Note }
import ./pitch { Interval, Pitch, Step }
import ./score { Id, Tone, Unpacked, Vocabulary, is_spelled }
import ./stops { out_of_step, too_large }

pub table Trouble   | message: Str {
  out_of_range      | "go outside octaves 0 to 9"
  triple_accidental | "need three sharps or flats"
}

// The notation has no name for a transposed note. `bar` counts from 1.
pub data Unwritable { bar: Int, trouble: Trouble }

Unwritable is Shown {
  fn text(self) -> Text { "a note in bar {@bar} would {@trouble.message}" }
}

// Returns a score that has just this part.
pub fn transposed(score: Unpacked, part: Size, interval: Interval) -> Unpacked fails Unwritable {
  require part < score.music.layout.staves.size
  spec source = score.music.layout.staves[part]
  spec first = score.music.layout.ends[source.head]
  claim never panics except [too_large, out_of_step]

  // It has the same bars, with as many events in each.
  claim if succeeds {
    result.music.layout.staves == [Stave { ..source, head: 0 }]
      and result.music.event_count == score.music.layout.ends[source.end() - 1] - first
      and every bar, end in result.music.layout.ends {
        end == score.music.layout.ends[source.head + bar] - first
      }
  }

  // Every note sounds that far from where it did, and only pitches change.
  claim if succeeds {
    result.vocabulary.lengths == score.vocabulary.lengths
      and result.vocabulary.marks == score.vocabulary.marks
      and every at in 0..result.music.event_count {
        is_moved(event_at(score, first + at), event_at(result, at), interval)
      }
  }

  // It's only refused for a note of its own, and the bar is the first that has one.
  claim if fails Unwritable { bar, .. } {
    1 <= bar <= source.bar_count
      and all_fit(score, first, score.music.layout.ends[source.head + bar - 1], interval)
      and not all_fit(score, first, score.music.layout.ends[source.head + bar], interval)
  }

  stave = score.music.layout.staves[part]
  old_ends = score.music.layout.ends[stave.head..stave.end()]
  if stave.bar_count > 0 and old_ends[1] == 0 { out_of_step() }  // It wasn't unpacked.
  var draft = Draft { vocabulary: Vocabulary { ..score.vocabulary, shapes: [] } }
  var ends: List<Size> = [0]
  for bar in 1..old_ends.size {
    invariant ends.size == bar and every k in 0..bar { ends[k] == old_ends[k] - first }
    invariant draft.added.size == old_ends[bar - 1] - first
    invariant draft.follows(score, first, interval)
      and all_fit(score, first, old_ends[bar - 1], interval)

    for at in old_ends[bar - 1]..old_ends[bar] {
      invariant draft.added.size == at - first and draft.follows(score, first, interval)
      invariant all_fit(score, first, at, interval)

      moved = event_at(score, at).transposed(interval)
        else fail Unwritable { bar, trouble: event_at(score, at).trouble(interval) }

      draft.add(moved)
    }

    ends.push(old_ends[bar] - old_ends[0])
  }

  draft.into_unpacked(Layout { staves: [Stave { ..stave, head: 0 }], ends })
}

// A note, a chord or a rest, which has no tones.
data Event { first: Note, tones: List<Tone>, length: Id, marks: Id }

fn event_at(score: Unpacked, at: Int) -> Event {
  kind = score.music.kind(at)
  Event {
    first: music.note(score.music.events.words[at]),
    tones: score.vocabulary.shapes[kind.shape],
    length: kind.length,
    marks: kind.marks,
  }
}

spec fn is_moved(before: Event, after: Event, interval: Interval) -> Bool {
  (after.length, after.marks, after.tones.size) == (before.length, before.marks, before.tones.size)
    and is_spelled(before.first, before.tones)
    and is_spelled(after.first, after.tones)
    and every k, tone in before.tones {
      after.tones[k].is_tied == tone.is_tied
        and tone.pitch(before.first).leads_to(after.tones[k].pitch(after.first), interval)
    }
}

spec fn Event.fits(self, interval: Interval) -> Bool {
  is_spelled(@first, @tones)
    and every tone in @tones { tone.pitch(@first).transposed(interval) is not none }
}

spec fn all_fit(score: Unpacked, start: Int, end: Int, interval: Interval) -> Bool {
  0 <= start
    and end <= score.music.event_count
    and every at in start..end { event_at(score, at).fits(interval) }
}

fn Event.transposed(take self, interval: Interval) -> Event? {
  proved require is_spelled(@first, @tones)
  claim (result is not none) == (old self).fits(interval)
  claim if result is some(moved) { is_moved(old self, moved, interval) }

  if @tones.is_empty() { return self }
  first = try @tones[0].pitch(@first).transposed(interval)
  var tones = List<Tone>()
  for k, tone in @tones {
    invariant tones.size == k and is_spelled(notes.of(first), tones)
    invariant every done in 0..k { @tones[done].pitch(@first).transposed(interval) is not none }

    invariant every done in 0..k {
      tones[done].is_tied == @tones[done].is_tied
        and @tones[done].pitch(@first).leads_to(tones[done].pitch(notes.of(first)), interval)
    }

    moved = try tone.pitch(@first).transposed(interval)
    proof tone_leads_to(first, moved, tone.is_tied)
    tones.push(Tone { ..tone, interval: first.interval_to(moved) })
  }

  Event { ..self, first: notes.of(first), tones }
}

// Says why an event can't be transposed. The range comes first, since another name for the interval
// would seldom help with that.
fn Event.trouble(self, interval: Interval) -> Trouble {
  proved require is_spelled(@first, @tones)

  if @tones.any(tone => Step.of(tone.pitch(@first).staff_step() + interval.steps) is none) {
    :out_of_range
  } else {
    :triple_accidental
  }
}

proof fn tone_leads_to(first: Pitch, other: Pitch, is_tied: Bool) {
  spec tone = Tone { interval: first.interval_to(other), is_tied }
  claim notes.transposed(notes.of(first), notes.offset(tone.interval)) == notes.of(other)
  claim tone.pitch(notes.of(first)) == other

  prove notes.offset_transposes(first, tone.interval, other)
}

// The new part's events so far, with their shapes and kinds numbered afresh.
type Draft {
  vocabulary: Vocabulary,
  shape_ids: Map<List<Tone>, Id> = Map(),
  kinds: Kinds = Kinds(),
  events: Events = Events { words: [] },
  added: ProofOnly<List<Event>> = proof_only([]),
}
  claim every tones, id in @shape_ids { @vocabulary.shapes.get(id) == tones }
  claim every id in 1..@kinds.all.size { @vocabulary.has(@kinds.all[id]) }
  claim @events.are_all_of(@kinds.all.size) and @added.size == @events.words.size
  claim every at, event in @added {
    stands_for(@events.words[at], @events.group(at), @kinds.all, @vocabulary.shapes, event)
  }

spec fn stands_for(
  word: Word,
  group: Int,
  kinds: [Kind],
  shapes: [List<Tone>],
  event: Event,
) -> Bool {
  kind = kinds.get(music.kind_number(word, group)) else return false
  (music.note(word), kind.length, kind.marks) == (event.first, event.length, event.marks)
    and shapes.get(kind.shape) == event.tones
    and is_spelled(event.first, event.tones)
    and word & 3 == music.flags_for(event.tones)
}

// It has the score's events from `first` on, transposed.
spec fn Draft.follows(self, score: Unpacked, first: Int, interval: Interval) -> Bool {
  @vocabulary.lengths == score.vocabulary.lengths
    and @vocabulary.marks == score.vocabulary.marks
    and 0 <= first
    and first + @added.size <= score.music.event_count
    and every at, event in @added { is_moved(event_at(score, first + at), event, interval) }
}

fn Draft.add(edit self, event: Event) {
  proved require is_spelled(event.first, event.tones)
  proved require event.length < @vocabulary.lengths.size and event.marks < @vocabulary.marks.size
  claim @added == old @added + [event]
  claim @vocabulary.lengths == old @vocabulary.lengths
    and @vocabulary.marks == old @vocabulary.marks

  shape = @shape_id(event.tones)
  kind = @kinds.id(Kind { shape, length: event.length, marks: event.marks })
  @events.push(kind, music.flags_for(event.tones), event.first)
  @added = proof_only(@added + [event])
}

fn Draft.shape_id(edit self, tones: [Tone]) -> Id {
  claim @vocabulary.shapes.get(result) == tones

  if @shape_ids.get(tones) is some(id) { return id }
  id = Id.of(@vocabulary.shapes.size) else too_large()
  @vocabulary.shapes.push(copy tones)
  @shape_ids[copy tones] = id
  id
}

fn Draft.into_unpacked(take self, take layout: Layout) -> Unpacked {
  proved require layout.fits(@added.size)
  claim result.vocabulary == old @vocabulary and result.music.layout == old layout
  claim result.music.event_count == (old @added).size
  claim every at, event in old @added { event_at(result, at) == event }

  Draft { vocabulary, kinds, events: made, .. } = take self
  var events = made
  event_count = events.words.size
  events.words.grow_by(music.block_size, 0)
  Unpacked(vocabulary, Music(layout, events, kinds.all, event_count))
}
