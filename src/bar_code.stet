// Writes the bits of one bar. FORMAT.md describes them.
import ./bit_lists { binary, number_code, signed_code }
import ./codes { Counter, Sink, put_flag, put_interval, put_number, put_signed }
import ./music { Music, Span, Word, is_note }
import ./notes { Note, Offset }
import ./score { Id }
import ./script { Leap }

pub const count_order = 2
pub const leap_order = 2

// What a part's earlier notes suggest about its next pitch. It hears every note, borrowed or not,
// so the size of a bar doesn't depend on how the bars before it were stored. The planner needs
// that.
pub data Melody {
  step: u8 = notes.step(notes.middle_c),
  fifths: [u8; 7] = notes.naturals,  // the last one that each letter had
}

pub fn Melody.new() -> Melody { Melody {} }

pub spec fn Melody.is_real(self) -> Bool {
  @step < notes.step_count
    and every letter, fifth in @fifths { fifth < notes.fifth_count and Int(fifth) % 7 == letter }
}

// The note that a leap leads to.
pub spec fn Melody.moved_by(self, leap: Leap) -> Note {
  step = @step +% u8.wrap(leap >> 16)
  notes.new(step, u8((u32(@fifths[notes.letters[step]]) + (leap >> 24)) % notes.fifth_count))
}

pub spec fn Melody.hearing(self, note: Note) -> Melody {
  var fifths = @fifths
  fifths[notes.letters[notes.step(note)]] = notes.fifth(note)
  Melody { step: notes.step(note), fifths }
}

pub spec fn Melody.after(self, words: [Word]) -> Melody {
  last = words.last() else return self
  so_far = @after(words[..words.size - 1])
  if last & is_note == 0 { so_far } else { so_far.hearing(music.note(last)) }
}

pub spec fn Melody.pitch_code(self, note: Note) -> [Bool] {
  more_fifths = Int(notes.fifth(note)) - @fifths[notes.letters[notes.step(note)]]
  signed_code(Int(notes.step(note)) - @step, leap_order)
    + if more_fifths == 0 {
      binary(0, 1)
    } else {
      binary(u64(3 + (more_fifths / 7).floor_mod(5)), 3)
    }
}

pub spec fn Melody.pitches_code(self, words: [Word]) -> [Bool] {
  last = words.last() else return []
  earlier = words[..words.size - 1]
  @pitches_code(earlier)
    + if last & is_note == 0 { [] } else { @after(earlier).pitch_code(music.note(last)) }
}

pub spec fn rhythm_code(score: Music, bar: Span) -> [Bool] {
  number_code(bar.size - 1, count_order) + kinds_code(score, bar.start, bar.start + bar.size)
}

spec fn kinds_code(score: Music, start: Int, end: Int) -> [Bool] {
  decreases end - start

  if not (0 <= start < end <= score.event_count) { return [] }
  kind = score.kinds[music.kind_number(score.events.words[end - 1], score.events.group(end - 1))]
  kinds_code(score, start, end - 1)
    + number_code(kind.shape, 0)
    + number_code(kind.length, 0)
    + number_code(kind.marks, 0)
}

inline fn Melody.hear(edit self, note: Note) {
  claim self == (old self).hearing(note)

  @step = notes.step(note)
  @fifths[notes.letters[@step]] = notes.fifth(note)
}

pub fn Melody.hear_bar(edit self, bar: [Word]) {
  claim self == (old self).after(bar)

  for word in bar {
    if word & is_note != 0 { @hear(music.note(word)) }
  }
}

// Returns how many bits `put_pitches` would write, and hears the bar.
pub inline fn Melody.measure(edit self, bar: [Word]) -> Size {
  var size: Size = 0
  for word in bar {
    if word & is_note == 0 { continue }
    note = music.note(word)
    is_changed = notes.fifth(note) != @fifths[notes.letters[notes.step(note)]]
    size += Int(leap_sizes[notes.step(note) -% @step]) + 1 + 2 * Int(is_changed)
    @hear(note)
  }

  size
}

const leap_sizes: List<u8> = List.filled_by(256, steps => {
  var counter = Counter()
  put_signed(edit counter, i8.wrap(steps), leap_order)
  u8(counter.total)
})

// Writes all of a bar but its pitches.
pub fn put_rhythm<S: Sink>(edit sink: S, score: Music, bar: Span) {
  proved require bar.start + bar.size <= score.event_count
  claim sink.bits() == (old sink).bits() + rhythm_code(score, bar)

  put_number(edit sink, bar.size - 1, count_order)
  spec counted = sink.bits()
  for at in bar.start..bar.start + bar.size {
    invariant sink.bits() == counted + kinds_code(score, bar.start, at)

    kind = score.kind(at)
    put_number(edit sink, kind.shape)
    put_number(edit sink, kind.length)
    put_number(edit sink, kind.marks)
  }
}

pub fn put_pitches<S: Sink>(edit sink: S, bar: [Word], edit melody: Melody) {
  claim sink.bits() == (old sink).bits() + (old melody).pitches_code(bar)
  claim melody == (old melody).after(bar)

  for at, word in bar {
    invariant sink.bits() == (old sink).bits() + (old melody).pitches_code(bar[..at])
    invariant melody == (old melody).after(bar[..at])

    if word & is_note == 0 { continue }
    note = music.note(word)
    step = notes.step(note)
    put_signed(edit sink, Int(step) - melody.step, leap_order)
    put_accidental(edit sink, Int(notes.fifth(note)) - melody.fifths[notes.letters[step]])
    melody.hear(note)
  }
}

// An accidental that has changed is one of the other four. Each sharp adds seven fifths.
inline fn put_accidental<S: Sink>(edit sink: S, more_fifths: Int) {
  if more_fifths == 0 { sink.put(0, 1) } else { sink.put(3 + (more_fifths / 7).floor_mod(5), 3) }
}

// Returns the bits of an event that its model gets wrong. `usual` is the passage's offset, or none
// if it only borrows the rhythm.
inline fn difference(word: Word, model: Word, usual: Offset?) -> Word {
  wanted = 0xffff | (0 -% (word & is_note & u32(usual is not none)))
  (word ^ music.transposed(model, usual else 0)) & wanted
}

// `model` is the first event of the bar that's followed.
pub fn needs_corrections(score: Music, bar: Span, model: Size, usual: Offset?) -> Bool {
  models = score.words(Span { ..bar, start: model })
  var differences: Word = 0
  for event, word in score.words(bar) { differences |= difference(word, models[event], usual) }

  groups = score.events.kind_groups
  differences != 0
    or (not groups.is_empty() and groups[bar.start..][..bar.size] != groups[model..][..bar.size])
}

// Writes how each event differs from the one that it's borrowed from.
pub fn put_corrections<S: Sink>(
  edit sink: S,
  score: Music,
  bar: Span,
  model: Size,
  usual: Offset?,
) {
  claim (old sink).bits().is_prefix_of(sink.bits())

  for event in 0..bar.size {
    invariant (old sink).bits().is_prefix_of(sink.bits())

    (at, model_at) = (bar.start + event, model + event)
    (word, origin) = (score.events.words[at], score.events.words[model_at])
    has_other_interval = music.note(difference(word, origin, usual)) != 0
    is_corrected = has_other_interval or score.events.kind(at) != score.events.kind(model_at)
    put_flag(edit sink, is_corrected)
    if not is_corrected { continue }
    (kind, borrowed) = (score.kind(at), score.kind(model_at))
    put_correction(edit sink, kind.shape, borrowed.shape)
    put_correction(edit sink, kind.length, borrowed.length)
    put_correction(edit sink, kind.marks, borrowed.marks)
    if usual is not none {
      put_flag(edit sink, has_other_interval)
      if has_other_interval {
        put_interval(edit sink, notes.interval(music.note(word) -% music.note(origin)))
      }
    }
  }
}

inline fn put_correction<S: Sink>(edit sink: S, id: Id, borrowed: Id) {
  put_flag(edit sink, id != borrowed)
  if id != borrowed { put_number(edit sink, id) }
}
