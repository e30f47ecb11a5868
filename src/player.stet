// Carries out each part's script, to make its events.
import masks
import ./codes { Malformed }
import ./kinds { Kind, Kinds }
import ./music {
  Events, Layout, Music, Stave, Word, block_size, is_chord, is_note, kinds_in_a_word,
}
import ./notes { Offset }
import ./pitch
import ./score { Id, Tone, Vocabulary }
import ./script { Correction, Leap, Script }

// What a change made of a kind. `cause` has the numbers of both, and `word` has no note.
data Outcome { cause: u64 = 0, word: Word = 0, kind_group: u32 = 0 }

const outcome_bits = 11

// The offsets from a chord's first note to two corners, which have the least and the most of its
// steps and fifths. The chord can be spelled if they can.
data Range { low: Offset = 0, high: Offset = 0 }

inline fn Range.fits(self, first: notes.Note) -> Bool {
  notes.is_valid(notes.transposed(first, @low)) and notes.is_valid(notes.transposed(first, @high))
}

data Shape { flags: Word, range: Range }

fn Shape.new(tones: [Tone]) -> Shape {
  steps = tones.map(tone => Int(tone.interval.steps))
  fifths = tones.map(tone => notes.fifths(tone.interval))
  low = notes.offset_by(steps.min() else 0, fifths.min() else 0)
  high = notes.offset_by(steps.max() else 0, fifths.max() else 0)
  Shape { flags: music.flags_for(tones), range: Range { low, high } }
}

pub type Player {
  layout: Layout,
  events: Events,
  event_count: Size = 0,
  shapes: List<Shape>,
  ranges: List<Range> = [Range {}],  // for each kind
  kinds: Kinds = Kinds(),
  changes: List<Kind> = [],
  sources: List<Size> = [],  // the first event that each step copies
  outcomes: Box<[Outcome; 1 << outcome_bits]> = Box.of([Outcome {}; 1 << outcome_bits]),  // a cache
}

pub fn Player.new(vocabulary: Vocabulary, staves: [Stave]) -> Player {
  bar_count = music.total_bars(staves)
  var ends = music.room_for(bar_count, Size(0), item_size: 8)
  ends.grow_to(bar_count, 0)

  // These are only guesses. There's time to touch the memory now, while the first part is read.
  var words = music.room_for(6 * bar_count, u32(0), item_size: 4)
  words.grow_to(2 * bar_count, 0)
  Player {
    layout: Layout { staves: copy staves, ends },
    events: Events { words },
    shapes: vocabulary.shapes.map(tones => Shape(tones)),
  }
}

pub fn Player.into_music(take self) -> Music {
  Music { layout: take @layout, kinds: @kinds.all, events: take @events }
}

// Adds a part's events. Its notes may stray off the staff meanwhile, since they're all checked at
// the end.
pub simd fn Player.play(edit self, script: Script) fails Malformed {
  first = @event_count
  @lay_out(script)
  var corrections = script.corrections[..], written = script.written[..]
  var melody = Melody { leaps: script.leaps }, start = first, heard = first
  for number, step in script.steps {
    later = @sources[number + prefetch_distance]
    for line in 0..3 { @events.words.prefetch(later + 16 * line) }

    end = @layout.ends[step.end - 1]
    from = @sources[number]
    if step.is_written {
      @write_out(start, written[..end - start])
      written = written[end - start..]
    } else if from + (end - start) <= start {
      @copy_blocks(from, start, end, step.offset)
      if corrections is [next, ..] and next.bar < step.end {
        corrections = corrections[@correct_passage(corrections, step.end, step.offset)..]
      }
    } else {
      corrections = corrections[@repeat(corrections, step, from, start)..]
    }

    if step.has_leaps {
      melody.resume(edit @events.words, heard, start, end)
      heard = end
    }

    start = end
  }

  @events.words[start..start + block_size].fill(0)
  if not @can_spell(first, start) { fail Malformed {} }
}

const prefetch_distance = 8

// Finds where a part's bars end, and makes room for them.
simd fn Player.lay_out(edit self, part: Script) {
  var end: Int = @event_count, long_bar_sizes = part.long_bar_sizes[..]
  @layout.ends.grow_to(part.head + 1 + part.patterns.size, 0)
  @layout.ends[part.head] = @event_count
  edit ends = @layout.ends[part.head + 1..][..part.patterns.size]
  for bar, pattern in part.patterns {
    if pattern < script.long {
      end += script.event_count(pattern)
    } else {
      end += long_bar_sizes[0]
      long_bar_sizes = long_bar_sizes[1..]
    }

    ends[bar] = end
  }

  @event_count = Size(end)
  @events.words.grow_to(@event_count + block_size, 0)
  if not @events.kind_groups.is_empty() { @events.kind_groups.grow_to(@event_count, 0) }
  @changes.extend(part.new_changes)

  // These are looked up together, so that their cache misses overlap.
  @sources.grow_to(part.steps.size + prefetch_distance, 0)
  for number, step in part.steps { @sources[number] = @layout.ends[step.model - 1] }
}

simd fn Player.write_out(edit self, start: Size, changes: [Id]) {
  for at, change in changes { @set_kind(start + at, 0, change, 0) }
}

inline fn Player.copy_blocks(edit self, from: Size, start: Size, end: Size, offset: Offset) {
  var source = from, target = start
  loop {
    model = @events.words[source..source + block_size]
    var block = [u32(0); block_size]
    for k in 0..block_size { block[k] = music.transposed(model[k], offset) }
    edit copied = @events.words[target..target + block_size]
    for k in 0..block_size { copied[k] = block[k] }
    (source, target) = (source + block_size, target + block_size)
    if target >= end { break }
  }

  if not @events.kind_groups.is_empty() { @events.kind_groups.copy_items(from, start, end - start) }
}

// Makes the corrections that come before the bar `end`, and returns how many there were.
simd fn Player.correct_passage(
  edit self,
  corrections: [Correction],
  end: Int,
  usual: Offset,
) -> Size {
  for count, correction in corrections {
    if correction.bar >= end { return count }
    @correct(@position(correction), correction, usual)
  }

  corrections.size
}

// Makes a passage that overlaps its model, and so repeats its own corrections. Returns how many it
// has.
fn Player.repeat(
  edit self,
  corrections: [Correction],
  step: script.Step,
  from: Size,
  start: Size,
) -> Size {
  var copied = start, count: Size = 0
  while corrections.get(count) is some(correction) and correction.bar < step.end {
    at = @position(correction)
    @copy_in_order(start - from, copied, at + 1, step.offset)
    @correct(at, correction, step.offset)
    (copied, count) = (at + 1, count + 1)
  }

  @copy_in_order(start - from, copied, @layout.ends[step.end - 1], step.offset)
  count
}

inline fn Player.position(self, correction: Correction) -> Int {
  @layout.ends[correction.bar - 1] + correction.event
}

fn Player.copy_in_order(edit self, distance: Size, start: Size, end: Size, offset: Offset) {
  edit words = @events.words[start - distance..end]
  for at in distance..words.size { words[at] = music.transposed(words[at - distance], offset) }
  if not @events.kind_groups.is_empty() {
    for at in start..end { @events.kind_groups[at] = @events.kind_groups[at - distance] }
  }
}

inline fn Player.correct(edit self, at: Int, correction: Correction, usual: Offset) {
  word = @events.words[at]

  // A note that's borrowed from a rest is measured from middle C.
  note = if word & is_note != 0 {
    music.note(word)
  } else {
    notes.transposed(notes.middle_c, usual)
  }

  @set_kind(at, @events.kind(at), correction.change, notes.transposed(note, correction.offset))
}

inline fn Player.set_kind(edit self, at: Int, kind: Id, change: Id, note: notes.Note) {
  cause = (u64(kind) << 32) | u64(change)
  slot = Int((cause *% 0x9e37_79b9_7f4a_7c15) >> (64 - outcome_bits))
  if @outcomes[slot].cause != cause { @outcomes[slot] = @outcome(cause, kind, change) }
  @events.words[at] = @outcomes[slot].word | music.with_note(0, note)
  if not @events.kind_groups.is_empty() { @events.kind_groups[at] = @outcomes[slot].kind_group }
}

fn Player.outcome(edit self, cause: u64, before: Id, change: Id) -> Outcome {
  kind = script.changed(@kinds.all[before], @changes[change])
  id = @kinds.id(kind)
  if id >= kinds_in_a_word { @events.kind_groups.grow_to(@event_count, 0) }
  Shape { flags, range } = @shapes[kind.shape]
  if id == @ranges.size { @ranges.push(range) }
  Outcome { cause, word: music.word_for(id, flags), kind_group: id / kinds_in_a_word }
}

// Whether every note is on the staff and has a name, including those in chords.
simd fn Player.can_spell(self, start: Int, end: Int) -> Bool {
  var highest: u32 = 0, sharpest: u32 = 0, flags: u32 = 0
  for word in @events.words[start..end] {
    sounding = word & (0 -% (word & is_note))
    highest = max(highest, sounding & 0xff_0000)
    sharpest = max(sharpest, sounding)
    flags |= word
  }

  if not notes.is_valid(music.note(highest | (sharpest & 0xff00_0000))) { return false }
  if flags & is_chord == 0 { return true }

  for first in start..end by block_size {
    block = @events.words[first..][..block_size]
    var chords = masks.bitmask_x32(k => block[k] & is_chord != 0)
    while chords != 0 {
      at = first + chords.trailing_zeros()
      if not @ranges[@events.kind(at)].fits(music.note(@events.words[at])) { return false }
      chords &= chords - 1
    }
  }

  true
}

// A part's previous step, and the last fifth that each letter had. They start as naturals.
data Melody {
  leaps: [Leap],  // those still to be played
  step: u8 = notes.step(notes.middle_c),
  fifths: [u8; 7] = notes.naturals,
}

// Accidentals go around in a cycle, from a double sharp to a double flat.
const cycled: List<u8> = List.filled_by(512, fifth => u8(fifth % notes.fifth_count))

// Gives pitches to the events from `start` up to `end`, after those from `heard` on were borrowed.
simd fn Melody.resume(edit self, edit words: [Word], heard: Size, start: Size, end: Size) {
  @hear(words, heard, start)

  var step = u32(@step), played: Size = 0, first = start
  while first < end {
    edit block = words[first..first + block_size + 1]
    var left = notes_in(block[..block_size], end - first)
    leaps = @leaps[played..][..left.count_ones()]
    for leap in leaps {
      step = (step + (leap >> 16)) % 256
      edit fifth = @fifths[notes.letters[step]]
      fifth = cycled[u32(fifth) + (leap >> 24)]
      edit word = block[left.trailing_zeros()]
      word = (word & 0xffff) | ((step | (u32(fifth) << 8)) << 16)
      left &= left -% 1
    }

    played += leaps.size
    first += block_size
  }

  (@step, @leaps) = (u8(step), @leaps[played..])
}

// Finds the last note with each letter, a block at a time.
inline fn Melody.hear(edit self, words: [Word], start: Size, end: Size) {
  var first = start
  while first < end {
    block = words[first..first + block_size]
    all_notes = notes_in(block, end - first)
    first += block_size
    if all_notes == 0 { continue }

    @step = notes.step(music.note(block[31 - all_notes.leading_zeros()]))

    // The first of these stands for a letter that isn't in the block.
    var fifths = [u8(0); 1 + block_size], row = [u8(0); block_size]
    for k in 0..block_size { row[k] = u8(block[k] >> 24) }
    for k in 0..block_size { fifths[1 + k] = row[k] }
    for k in 0..block_size { row[k] = letter_of(row[k]) }
    for letter in 0..7 {
      fifths[0] = @fifths[letter]
      places = masks.bitmask_x32(k => row[k] == u8(letter)) & all_notes
      @fifths[letter] = fifths[32 - places.leading_zeros()]
    }
  }
}

// It's `fifth % 7` for a real note, but bytes have no vector division.
inline fn letter_of(fifth: u8) -> u8 {
  below_21 = min(fifth, fifth -% 21)
  min(below_21, min(below_21 -% 7, below_21 -% 14))
}

// Has a bit for each note among the block's first `count` events.
inline fn notes_in(block: [Word], count: Size) -> u32 {
  require block.size == block_size, count > 0

  masks.bitmask_x32(k => i32.wrap(block[k] <<% 31) < 0)
    & (u32.max_value() >> max(block_size - count, 0))
}
