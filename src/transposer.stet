// Transposes one part of an unpacked score.
import ./kinds { Kind, Kinds }
import ./music { Events, Layout, Music, Stave }
import ./notes { Note }
import ./pitch { Interval }
import ./score { Id, Tone, Unpacked, Vocabulary }
import ./stops { too_large }

// `bar` counts from 1.
pub data OutOfRange { bar: Int }

OutOfRange is Shown {
  fn text(self) -> Text { "a note in bar {@bar} would go outside octaves 0 to 9" }
}

// Returns a score that has just this part.
pub fn transposed(score: Unpacked, stave: Stave, interval: Interval) -> Unpacked fails OutOfRange {
  old_ends = score.music.layout.ends[stave.head..stave.end()]
  var draft = Draft {}, ends: List<Size> = [0]
  for bar in 1..old_ends.size {
    for at in old_ends[bar - 1]..old_ends[bar] {
      kind = score.music.kind(at)
      chord = Chord {
        first: music.note(score.music.events.words[at]),
        tones: score.vocabulary.shapes[kind.shape],
      }

      draft.add(chord.transposed(interval) else fail OutOfRange { bar }, kind)
    }

    ends.push(draft.events.words.size)
  }

  Draft { events: made, kinds, shapes, .. } = take draft
  var events = made
  event_count = events.words.size
  events.words.grow_by(music.block_size, 0)
  Unpacked(
    Vocabulary { ..score.vocabulary, shapes },
    Music(Layout { staves: [Stave { ..stave, head: 0 }], ends }, events, kinds.all, event_count),
  )
}

// The notes of one event. A rest has no tones.
data Chord { first: Note, tones: List<Tone> }

fn Chord.transposed(self, interval: Interval) -> Chord? {
  if @tones.is_empty() { return self }
  first = try @tones[0].pitch(@first).transposed_or_respelled(interval)
  var tones = List<Tone>()
  for tone in @tones {
    moved = try tone.pitch(@first).transposed_or_respelled(interval)
    tones.push(Tone { ..tone, interval: first.interval_to(moved) })
  }

  Chord { first: notes.of(first), tones }
}

// The new part's events so far. Respelling one note of a chord changes the chord's shape, so the
// shapes and the kinds are numbered afresh.
type Draft {
  events: Events = Events { words: [] },
  kinds: Kinds = Kinds(),
  shapes: List<List<Tone>> = [],
  shape_ids: Map<List<Tone>, Id> = Map(),
}

// Adds an event that has the length and the markings of `kind`.
fn Draft.add(edit self, chord: Chord, kind: Kind) {
  shape = @shape_id(chord.tones)
  @events.push(@kinds.id(Kind { ..kind, shape }), music.flags_for(chord.tones), chord.first)
}

fn Draft.shape_id(edit self, tones: [Tone]) -> Id {
  if @shape_ids.get(tones) is some(id) { return id }
  id = Id.of(@shapes.size) else too_large()
  @shapes.push(copy tones)
  @shape_ids[copy tones] = id
  id
}
