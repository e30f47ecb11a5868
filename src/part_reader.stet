// Unpacks the bits of one part, which part_code wrote. FORMAT.md describes them.
import hint
import ./bar_code { count_order, leap_order }
import ./codes { Malformed, Reader, window_width }
import ./kinds { Kind, barline }
import ./music { Bar, Music, Sound, Stave }
import ./notes { Note, Offset }
import ./part_code { distance_order, leader_width, shift_order }
import ./passage { Borrowing, Passage, Place, Reference }
import ./score { Id }

// Notes are copied in whole blocks, so a list of them has this many to spare at its end.
const block_size = 64

// A passage, and how many of its bars differ from those that they follow.
pub data Entry { passage: Passage, corrected_bars: Size }

// The kind that each pattern of bits starts with, once that has been met. Until then `width` is 0.
data ShortKind { id: Id = 0, width: u8 = 0, sound: Sound = Sound {} }

const short_kind_width = 11

// What the readers of a score's parts share.
pub type Workspace {
  pub readonly music: Music,
  short_kinds: [ShortKind; 1 << short_kind_width] = [ShortKind {}; 1 << short_kind_width],
  spare_notes: List<Note> = [],  // only kept so that its memory is reused
}

pub fn Workspace.new(take music: Music) -> Workspace { Workspace { music } }

pub fn Workspace.finish(take self) -> Music { take @music }

// It can pause while a part that it follows is unpacked. So it keeps its notes to itself until it
// has them all, and only then checks that those which it borrowed can be spelled.
pub type PartReader {
  pub readonly part: Size,
  entries: List<Entry> = [],
  keeps_entries: Bool,
  stave: Stave,
  reader: Reader,
  bar_count: Size = 0,
  note_count: Size = 0,
  notes: List<Note> = [],
  // The last fifth that each letter had, in the first `heard` notes.
  fifths: [u8; 8] = [15, 17, 19, 14, 16, 18, 20, 0],
  heard: Size = 0,
}

pub fn PartReader.new(part: Size, stave: Stave, bits: [u8], keeps_entries: Bool) -> PartReader {
  from bits

  PartReader { part, keeps_entries, stave, reader: Reader(bits) }
}

pub fn PartReader.into_entries(take self) -> List<Entry> { take @entries }

// Adds bars to the music, and returns none once they're all there. If it meets a leader that hasn't
// been unpacked, it returns that part's number, and can be called again later.
pub simd fn PartReader.resume(edit self, edit space: Workspace) -> Size? fails Malformed {
  // It only waits for a higher part, so two parts can't wait for each other.
  tested claim if succeeds and result is some(leader) { leader < old @part }

  if @notes.is_empty() { @notes = space.spare_notes.take() }
  var reader = copy @reader
  while @bar_count < @stave.bar_count {
    before = reader
    start = @bar_count
    reference = read_reference(edit reader, @part)
    var corrected_bars: Size = 0
    if reference is some(to) {
      if to.part < @part and space.music.staves[to.part].first_note is none {
        @reader = before
        if @note_count == 0 { space.spare_notes = @notes.take() }
        return to.part
      }

      corrected_bars = @read_borrowed(edit reader, edit space.music, to)
    } else {
      @read_written(edit reader, edit space)
    }

    if @bar_count == start { fail Malformed {} }
    if @keeps_entries {
      @entries.push(Entry {
        passage: Passage { start, end: @bar_count, reference },
        corrected_bars,
      })
    }
  }

  reader.expect_end()
  @finish(edit space)
  none
}

fn PartReader.finish(edit self, edit space: Workspace) fails Malformed {
  hint.no_inline()
  if not space.music.can_spell(@stave, @notes[..@note_count]) { fail Malformed {} }
  edit all = space.music.notes
  first_note = max(all.size - block_size, 0)
  all.truncate(first_note)
  all.extend(@notes[..@note_count])
  all.grow_by(block_size, 0)
  space.music.staves[@part].first_note = first_note
  space.spare_notes = @notes.take()
}

inline fn read_reference(edit reader: Reader, part: Size) -> Reference? fails Malformed {
  window = reader.peek()
  if window >> 63 == 0 {
    reader.skip(1)
    return none
  }

  reader.skip(2)
  var leader = part, shift = 0
  if window >> 62 == 3 {
    shift = -reader.number(distance_order) - 1
  } else {
    width = leader_width(part)
    leader_and_flag = Int((window <<% 2) >> (63 - width))
    reader.skip(width + 1)
    leader = leader_and_flag / 2
    if leader >= part { fail Malformed {} }
    if leader_and_flag % 2 == 1 { shift = reader.signed(shift_order) }
  }

  borrowing: Borrowing = if reader.flag() { :notes(reader.interval()) } else { :rhythm }
  Reference { part: leader, shift, borrowing }
}

// Returns the position of the next bar in `Music.bars`.
inline fn PartReader.next_bar(self) -> Size { @stave.head + 1 + @bar_count }

inline fn PartReader.make_room(edit self, more_notes: Size) {
  needed = @note_count + more_notes + block_size
  if needed > @notes.size { grow(edit @notes, needed + needed / 4) }
}

fn grow(edit list: List<Note>, size: Size) {
  hint.no_inline()
  list.grow_to(size, 0)
}

inline fn PartReader.read_written(edit self, edit reader: Reader, edit space: Workspace)
    fails Malformed {
  @catch_up()
  while reader.flag() {
    if @bar_count == @stave.bar_count { fail Malformed {} }
    first_event = space.music.rhythms.size
    event_count = 1 + reader.number(count_order)
    var note_count: Size = 0, has_chords = false, window = reader.peek(), used: Size = 0
    for _ in 0..event_count {
      var kind = space.short_kinds[Int(window >> (64 - short_kind_width))]
      if kind.width == 0 or used > window_width - short_kind_width {
        reader.skip(used)
        (kind, used) = space.read_kind(reader)
        reader.skip(used)
        (window, used) = (reader.peek(), 0)
      } else {
        window = window <<% (kind.width % 64)
        used += kind.width
      }

      space.music.rhythms.push(kind.id)
      note_count += Int(kind.sound.is_note)
      has_chords |= kind.sound.is_chord
    }

    reader.skip(used)
    space.music.rhythms.push(barline)
    @read_pitches(edit reader, note_count)
    space.music.bars[@next_bar()] = Bar(@note_count, first_event, has_chords)
    @bar_count += 1
  }

  if reader.flag() { fail Malformed {} }  // There's nothing to correct.
}

// Returns the kind that comes next, and its width. If that's short, it also goes in the table.
fn Workspace.read_kind(edit self, take reader: Reader) -> (ShortKind, Size) fails Malformed {
  hint.no_inline()
  start = reader.position
  pattern = Int(reader.peek() >> (64 - short_kind_width))
  known = @short_kinds[pattern]
  if known.width > 0 { return (known, known.width) }

  shape = read_id(edit reader, @music.vocabulary.shapes.size)
  length = read_id(edit reader, @music.vocabulary.lengths.size)
  marks = read_id(edit reader, @music.vocabulary.marks.size)
  id = @music.kind_id(Kind { shape, length, marks })
  width = reader.position - start
  kind = ShortKind { id, width: u8(width), sound: @music.sounds[id] }
  if width <= short_kind_width {
    patterns = 1 << (short_kind_width - width)
    @short_kinds.chunk(pattern / patterns, patterns).fill(kind)
  }

  (kind, width)
}

inline fn read_id(edit reader: Reader, id_count: Size) -> Id fails Malformed {
  id = reader.number()
  if id >= id_count { fail Malformed {} }
  Id(id)
}

// Reads the bars of a passage that has a reference, and returns how many were corrected.
inline fn PartReader.read_borrowed(
  edit self,
  edit reader: Reader,
  edit music: Music,
  reference: Reference,
) -> Size fails Malformed {
  // If the first bar may follow its model, so may the rest, until either part runs out.
  target = reference.target(Place { part: @part, bar: @bar_count }) else fail Malformed {}
  leader = music.staves[target.part]
  last_bar = min(@stave.bar_count, @bar_count + leader.bar_count - target.bar)
  var model = leader.head + 1 + target.bar, corrected_bars: Size = 0
  if reference.borrowing is :rhythm { @catch_up() }
  loop {
    window = reader.peek()
    if window >> 62 == 0 { break }

    var count: Size = 1
    if window >> 63 == 0 {
      if @bar_count >= last_bar { fail Malformed {} }
      reader.skip(2)
      @reader = reader
      corrected_bars += Int(@read_corrected(edit music, leader, model, reference.borrowing))
      reader = @reader
    } else if reference.borrowing is :notes(interval) {
      count = min((~window).leading_zeros(), window_width)
      if @bar_count + count > last_bar { fail Malformed {} }
      reader.skip(count)
      @copy_bars(edit music, leader, model, count, notes.offset(interval))
    } else {
      if @bar_count >= last_bar { fail Malformed {} }
      reader.skip(1)
      @read_pitches(edit reader, music.bars[model].end - music.bars[model - 1].end)
      music.bars[@next_bar()] = Bar { ..music.bars[model], end: @note_count }
    }

    @bar_count += count
    model += count
  }

  reader.skip(2)
  corrected_bars
}

// The leader has no `first_note` if it's this very part. The copy may then overlap its model, so it
// has to be made in order.
inline fn PartReader.copy_bars(
  edit self,
  edit music: Music,
  leader: Stave,
  model: Size,
  count: Size,
  offset: Offset,
) {
  (next, to, from) = (@next_bar(), @note_count, music.bars[model - 1].end)
  edit bars = music.bars[model..next + count]
  for k in 0..count {
    bars[next - model + k] = Bar { ..bars[k], end: bars[k].end + to - from }
  }

  size = bars[bars.size - 1].end - to
  @make_room(size)
  if leader.first_note is some(first) {
    for done in 0..size by block_size {
      source = music.notes[first + from + done..][..block_size]
      edit block = @notes[to + done..][..block_size]
      for k in 0..block_size { block[k] = notes.transposed(source[k], offset) }
    }
  } else {
    for k in 0..size { @notes[to + k] = notes.transposed(@notes[from + k], offset) }
  }

  @note_count += size
}

// Reads a bar that has corrections, and returns whether they changed anything.
simd fn PartReader.read_corrected(
  edit self,
  edit music: Music,
  leader: Stave,
  model: Size,
  borrowing: Borrowing,
) -> Bool fails Malformed {
  hint.no_inline()
  first_event = music.rhythms.size
  usual_offset = if borrowing is :notes(usual) { notes.offset(usual) } else { 0 }
  var reader = @reader, event = music.bars[model].first_event(), from = music.bars[model - 1].end
  var pitch_count: Size = 0, has_chords = false, is_changed = false
  while music.rhythms[event] != barline {
    borrowed = music.rhythms[event]
    var id = borrowed, offset = usual_offset
    if reader.flag() {
      var kind = copy music.kinds.all[id]
      if reader.flag() {
        kind.shape = read_id(edit reader, music.vocabulary.shapes.size)
      }

      if reader.flag() {
        kind.length = read_id(edit reader, music.vocabulary.lengths.size)
      }

      if reader.flag() {
        kind.marks = read_id(edit reader, music.vocabulary.marks.size)
      }

      id = music.kind_id(kind)
      is_changed |= id != borrowed
      if borrowing is :notes(usual) and reader.flag() {
        interval = reader.interval()
        offset = notes.offset(interval)
        is_changed |= music.sounds[id].is_note and interval != usual
      }
    }

    sound = music.sounds[id]
    if borrowing is :rhythm {
      pitch_count += Int(sound.is_note)
    } else {
      // A note that's borrowed from a rest is measured from middle C.
      var origin = notes.middle_c
      if music.sounds[borrowed].is_note {
        origin = if leader.first_note is some(first) {
          music.notes[first + from]
        } else {
          @notes[from]
        }

        from += 1
      }

      @make_room(1)
      @notes[@note_count] = notes.transposed(origin, offset)
      @note_count += Int(sound.is_note)
    }

    music.rhythms.push(id)
    has_chords |= sound.is_chord
    event += 1
  }

  music.rhythms.push(barline)
  if borrowing is :rhythm { @read_pitches(edit reader, pitch_count) }
  music.bars[@next_bar()] = Bar(@note_count, first_event, has_chords)
  @reader = reader
  is_changed
}

const letters: List<u8> = List.filled_by(256, step => u8(step % 7))

// Hears the notes that were borrowed since the last pitch was read.
inline fn PartReader.catch_up(edit self) {
  for note in @notes[@heard..@note_count] {
    @fifths[letters[notes.step(note)] % 8] = notes.fifth(note)
  }

  @heard = @note_count
}

// The steps from the previous pitch, and how many fifths a change of accidental adds.
data Leap { steps: i8 = 0, fifths: u8 = 0 }

const short_leap_width = 10
const short_leaps = codes.short_codes(short_leap_width, Leap {}, read_leap)

fn read_leap(edit reader: Reader) -> Leap fails Malformed {
  hint.no_inline()
  steps = i8.of(reader.signed(leap_order)) else fail Malformed {}
  Leap { steps, fifths: if reader.flag() { u8(7 + 7 * reader.unsigned(2)) } else { 0 } }
}

inline fn PartReader.read_pitches(edit self, edit reader: Reader, count: Size) fails Malformed {
  @make_room(count)
  var step = Int(notes.step(if @note_count > 0 { @notes[@note_count - 1] } else { notes.middle_c }))
  var window = reader.peek(), used: Size = 0
  for edit note in @notes[@note_count..@note_count + count] {
    var (width, leap) = short_leaps[Int(window >> (64 - short_leap_width))]
    if width == 0 or used > window_width - short_leap_width {
      hint.cold_path()
      var ahead = reader
      ahead.skip(used)
      leap = read_leap(edit ahead)
      reader = ahead
      (window, used) = (reader.peek(), 0)
    } else {
      window = window <<% (width % 64)
      used += width
    }

    step += leap.steps
    if not (0 <= step < notes.step_count) { fail Malformed {} }
    edit fifth = @fifths[letters[step] % 8]
    sum = Int(fifth) + leap.fifths
    fifth = u8(if sum < notes.fifth_count { sum } else { sum - notes.fifth_count })
    note = notes.new(u8(step), fifth)
  }

  reader.skip(used)
  @note_count += count
  @heard = @note_count
}
