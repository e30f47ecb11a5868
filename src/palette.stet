// The kinds of event that the player has made, and what each change makes of them.
import ./kinds { Kind, Kinds }
import ./music { Word, is_chord, is_note, kinds_in_a_word }
import ./notes { Note, Offset }
import ./score { Id, Tone, Vocabulary, is_spelled }
import ./script
import ./stops { too_large }

// The offsets from a chord's first note to two corners, which have the least and the most of its
// steps and fifths. The chord can be spelled if they can.
data Range { low: Offset = 0, high: Offset = 0 }

inline fn Range.fits(self, first: Note) -> Bool {
  notes.is_valid(notes.transposed(first, @low)) and notes.is_valid(notes.transposed(first, @high))
}

data Shape { flags: Word = 0, range: Range = Range {} }

spec fn Shape.describes(self, tones: [Tone]) -> Bool {
  @flags == music.flags_for(tones) and every first: Note {
    if notes.is_valid(first) and (@flags & is_chord == 0 or @range.fits(first)) {
      is_spelled(first, tones)
    }
  }
}

fn Shape.new(tones: [Tone]) -> Shape {
  claim never panics
  claim result.describes(tones)

  steps = tones.map(tone => Int(tone.interval.steps))
  fifths = tones.map(tone => notes.fifths(tone.interval))
  low = (steps.min() else 0, fifths.min() else 0)
  high = (steps.max() else 0, fifths.max() else 0)
  range = Range { low: notes.offset_by(low.0, low.1), high: notes.offset_by(high.0, high.1) }
  prove every first: Note {
    every k, tone in tones {
      if notes.is_valid(first) and range.fits(first) {
        notes.is_valid(notes.transposed(first, notes.offset(tone.interval)))
      }
    }
  } by {
    notes.stays_on_the_staff(first, steps[k], fifths[k])
  }

  Shape { flags: music.flags_for(tones), range }
}

// What a change made of a kind. `cause` has the numbers of both, and `word` has no note.
data Outcome { cause: u64 = 0, word: Word = 0, kind_group: u32 = 0 }

const outcome_bits = 11

pub type Palette {
  pub readonly vocabulary: Vocabulary,
  pub readonly kinds: Kinds = Kinds(),
  pub readonly changes: List<Kind> = [],
  shapes: List<Shape>,
  kind_shapes: List<Shape> = [Shape {}],
  outcomes: Box<[Outcome; 1 << outcome_bits]> = Box.of([Outcome {}; 1 << outcome_bits]),  // a cache
}
  claim @shapes.size == @vocabulary.shapes.size and @kind_shapes.size == @kinds.all.size
  claim every id, shape in @shapes { shape.describes(@vocabulary.shapes[id]) }
  claim every change in @changes { script.is_allowed(change, @vocabulary.counts()) }
  claim @kinds.all[0] == Kind { shape: 0, length: 0, marks: 0 }
  claim every id in 1..@kinds.all.size {
    @vocabulary.has(@kinds.all[id]) and @kind_shapes[id] == @shapes[@kinds.all[id].shape]
  }
  claim every outcome in @outcomes {
    outcome.cause == 0 or is_among(@kind_shapes, outcome.word, outcome.kind_group)
  }

  // The cache is never wrong, whichever parts have filled it.
  claim every outcome in @outcomes { outcome.cause == 0 or outcome.is_right(@kinds.all, @changes) }

// It's what its change makes of its kind.
spec fn Outcome.is_right(self, all: [Kind], changes: [Kind]) -> Bool {
  (kind, change, id) =
    (Int(@cause >> 32), Int(u32.wrap(@cause)), music.kind_number(@word, @kind_group))
  kind < all.size
    and change < changes.size
    and id < all.size
    and all[id] == script.changed(all[kind], changes[change])
}

spec fn is_among(kind_shapes: [Shape], word: Word, group: Int) -> Bool {
  id = music.kind_number(word, group)
  0 < id < kind_shapes.size and word & 3 == kind_shapes[id].flags
}

// The event is of one of its kinds, and has that kind's flags.
pub spec fn Palette.has(self, word: Word, group: Int) -> Bool {
  is_among(@kind_shapes, word, group)
}

pub spec fn Palette.extends(self, earlier: Palette) -> Bool {
  @vocabulary == earlier.vocabulary
    and earlier.kinds.all.is_prefix_of(@kinds.all)
    and earlier.kind_shapes.is_prefix_of(@kind_shapes)
    and earlier.changes.is_prefix_of(@changes)
}

pub fn Palette.new(vocabulary: Vocabulary) -> Palette {
  claim never panics
  claim result.kinds.all.size == 1

  var shapes = List<Shape>()
  for tones in vocabulary.shapes { shapes.push(Shape(tones)) }
  Palette { vocabulary, shapes }
}

pub fn Palette.into_parts(take self) -> (Vocabulary, List<Kind>) {
  claim result.0 == old @vocabulary and result.1 == old @kinds.all

  all = copy @kinds.all
  (take @vocabulary, all)
}

pub fn Palette.add_changes(edit self, more: [Kind]) {
  proved require every change in more { script.is_allowed(change, @vocabulary.counts()) }

  @changes.extend(more)
}

// Returns a word with no note, and its kind's group.
pub inline fn Palette.changed(edit self, kind: Id, change: Id) -> (Word, u32) {
  proved require kind < @kinds.all.size
    and 0 < change < @changes.size
    and @vocabulary.counts().has_any()
  claim never panics except [too_large]
  claim @extends(old self) and @has(result.0, result.1)
  claim @kinds.all[music.kind_number(result.0, result.1)]
    == script.changed(@kinds.all[kind], @changes[change])

  cause = (u64(kind) << 32) | u64(change)
  slot = Int((cause *% 0x9e37_79b9_7f4a_7c15) >> (64 - outcome_bits))
  if @outcomes[slot].cause != cause { @outcomes[slot] = @outcome(cause, kind, change) }
  (@outcomes[slot].word, @outcomes[slot].kind_group)
}

fn Palette.outcome(edit self, cause: u64, before: Id, change: Id) -> Outcome {
  proved require cause >> 32 == before and u32.wrap(cause) == change
  proved require before < @kinds.all.size
    and change < @changes.size
    and @vocabulary.counts().has_any()
  claim never panics except [too_large]
  claim @extends(old self) and @has(result.word, result.kind_group)
  claim result.cause == cause and result.is_right(@kinds.all, @changes)

  kind = script.changed(@kinds.all[before], @changes[change])
  id = @kinds.id(kind)
  shape = @shapes[kind.shape]
  if id == @kind_shapes.size { @kind_shapes.push(shape) }
  Outcome { cause, word: music.word_for(id, shape.flags), kind_group: id / kinds_in_a_word }
}

pub inline fn Palette.can_spell_chord(self, kind: Id, first: Note) -> Bool {
  @kind_shapes[kind].range.fits(first)
}

// The player checks an event's first note, and a chord's corners.
pub spec fn Palette.passes(self, word: Word, group: Int) -> Bool {
  @has(word, group)
    and (word & is_note == 0 or notes.is_valid(music.note(word)))
    and (word & is_chord == 0
      or @kind_shapes[music.kind_number(word, group)].range.fits(music.note(word)))
}
