// The events that the player has made so far, and each way to make more.
import masks
import ./codes { Malformed }
import ./kinds { Kind }
import ./music { Events, Layout, Music, Word, block_size, is_chord, is_note }
import ./notes { Note, Offset }
import ./palette { Palette }
import ./score { Id, Unpacked, Vocabulary }
import ./script
import ./singer { Singer }
import ./stops { out_of_step, too_large }

// It has room for `size` events. The first `made` of them are there, and the first `checked` belong
// to parts that are finished.
pub type Tape {
  pub readonly events: Events,
  pub readonly palette: Palette,
  pub readonly size: Size = 0,
  pub readonly made: ProofOnly<Size> = proof_only(0),
  pub readonly checked: ProofOnly<Size> = proof_only(0),
}
  claim @checked <= @made <= @size and @events.has_room_for(@size)
  claim every at in 0..@made { @palette.has(@events.words[at], @events.group(at)) }
  claim every at in 0..@checked { @palette.passes(@events.words[at], @events.group(at)) }

  // Once a part is finished, nothing changes it.
  claim every method {
    @checked >= old @checked and @events.starts_like(old @events, old @checked)
  }
  claim every method { @palette.extends(old @palette) }

// It's `earlier`, further on in the same part.
pub spec fn Tape.follows(self, earlier: Tape) -> Bool {
  @size == earlier.size
    and @checked == earlier.checked
    and @events.starts_like(earlier.events, @checked)
    and @palette.extends(earlier.palette)
}

pub fn Tape.new(vocabulary: Vocabulary, bar_count: Size) -> Tape {
  proved require bar_count <= music.max_items
  claim never panics
  claim result.size == 0

  // These are only guesses. There's time to touch the memory now, while the first part is read.
  var words = music.room_for(6 * bar_count + block_size, u32(0), item_size: 4)
  words.grow_to(2 * bar_count + block_size, 0)
  Tape { events: Events { words }, palette: Palette(vocabulary) }
}

pub fn Tape.into_unpacked(take self, take layout: Layout) -> Unpacked {
  proved require @checked == @size and layout.fits(@size)
  claim never panics

  Tape { events, palette: used, size, .. } = take self
  (vocabulary, kinds) = used.into_parts()
  Unpacked(vocabulary, Music(layout, events, kinds, size))
}

// Makes room for a part, and learns the changes that are new in it.
pub fn Tape.lengthen(edit self, size: Size, new_changes: [Kind]) {
  proved require size >= @size
  proved require every change in new_changes {
    script.is_allowed(change, @palette.vocabulary.counts())
  }

  claim never panics
  claim @size == size and @palette.changes.size == old @palette.changes.size + new_changes.size

  @size = size
  @events.words.grow_to(size + block_size, 0)
  if not @events.kind_groups.is_empty() { @events.kind_groups.grow_to(size, 0) }
  @palette.add_changes(new_changes)
}

// Makes an event for each change, with no pitch as yet.
pub simd fn Tape.write_out(edit self, start: Size, changes: [Id]) {
  proved require start == @made and start + changes.size <= @size
  proved require every change in changes {
    0 < change < @palette.changes.size and @palette.vocabulary.counts().has_any()
  }

  claim never panics except [too_large]
  claim @made == start + changes.size

  for at, change in changes { @set_kind(start + at, 0, change, 0) }
}

// Makes the events up to `end` from as many at `from`.
pub inline fn Tape.copy_blocks(edit self, from: Size, start: Size, end: Size, offset: Offset) {
  // Each event that's copied has already been made.
  proved require start == @made and start < end <= @size and from + (end - start) <= @made
  claim never panics
  claim @made == end and @events.starts_like(old @events, start)
  claim @events.repeats(start, end, start - from, offset)

  copy_words(edit @events.words, from, start, end, offset)
  if not @events.kind_groups.is_empty() {
    copy_groups(edit @events.kind_groups, start - from, start, end)
  }

  @made = proof_only(end)
}

// It may spoil up to a block of the words after `end`.
inline fn copy_words(edit words: [Word], from: Size, start: Size, end: Size, offset: Offset) {
  proved require start < end and from + (end - start) <= start and end + block_size <= words.size
  claim never panics
  claim every at in 0..start { words[at] == (old words)[at] }
  claim every at in start..end {
    words[at] == music.transposed(words[at - start + from], offset)
  }

  var source = from, target = start
  loop {
    invariant start <= target < end and source == target - start + from
    invariant every at in 0..start { words[at] == (old words)[at] }
    invariant every at in start..target {
      words[at] == music.transposed((old words)[at - start + from], offset)
    }

    model = words[source..source + block_size]
    var block = [u32(0); block_size]
    for k in 0..block_size { block[k] = music.transposed(model[k], offset) }
    edit copied = words[target..target + block_size]
    for k in 0..block_size { copied[k] = block[k] }
    (source, target) = (source + block_size, target + block_size)
    if target >= end { break }
  }
}

fn copy_groups(edit groups: [u32], distance: Size, start: Size, end: Size) {
  proved require 0 < distance <= start <= end <= groups.size
  claim never panics
  claim every at in 0..start { groups[at] == (old groups)[at] }
  claim every at in start..end { groups[at] == groups[at - distance] }

  for at in start..end { groups[at] = groups[at - distance] }
}

// The same, for a passage that may overlap its model.
pub fn Tape.copy_in_order(edit self, distance: Size, start: Size, end: Size, offset: Offset) {
  // Each event that's copied has been made by then.
  proved require start == @made and start <= end <= @size and 0 < distance <= start
  claim never panics
  claim @made == end and @events.starts_like(old @events, start)
  claim @events.repeats(start, end, distance, offset)

  repeat_words(edit @events.words[start - distance..end], distance, offset)
  if not @events.kind_groups.is_empty() {
    copy_groups(edit @events.kind_groups, distance, start, end)
  }

  prove @events.repeats(start, end, distance, offset)
  prove every at in 0..end { @palette.has(@events.words[at], @events.group(at)) }
  @made = proof_only(end)
}

inline fn repeat_words(edit words: [Word], distance: Size, offset: Offset) {
  proved require distance > 0
  claim every at in 0..words.size {
    words[at]
      == if at < distance {
        (old words)[at]
      } else {
        music.transposed(words[at - distance], offset)
      }
  }

  for at in distance..words.size { words[at] = music.transposed(words[at - distance], offset) }
}

// `offset` is on top of the passage's, which is `usual`.
pub inline fn Tape.correct(edit self, at: Int, change: Id, offset: Offset, usual: Offset) {
  proved require @checked <= at < @made and 0 < change < @palette.changes.size
  claim never panics except [too_large]
  claim @made == old @made
  spec borrowed = (old @events.words)[at]
  claim borrowed & is_note == 0
    or music.note(@events.words[at]) == notes.transposed(music.note(borrowed), offset)

  word = @events.words[at]

  // A note that's borrowed from a rest is measured from middle C.
  note = if word & is_note != 0 {
    music.note(word)
  } else {
    notes.transposed(notes.middle_c, usual)
  }

  @set_kind(at, @events.kind(at), change, notes.transposed(note, offset))
}

inline fn Tape.set_kind(edit self, at: Int, kind: Id, change: Id, note: Note) {
  proved require @checked <= at <= @made and at < @size
  proved require kind < @palette.kinds.all.size
    and 0 < change < @palette.changes.size
    and @palette.vocabulary.counts().has_any()
  claim never panics except [too_large]
  claim @made == max(old @made, at + 1) and music.note(@events.words[at]) == note

  (word, group) = @palette.changed(kind, change)
  @events.words[at] = music.with_note(word, note)
  if group != 0 or not @events.kind_groups.is_empty() {
    set_group(edit @events.kind_groups, @size, at, group)
  }

  @made = proof_only(max(@made, at + 1))
}

fn set_group(edit groups: List<u32>, size: Size, at: Int, group: u32) {
  groups.grow_to(size, 0)
  groups[at] = group
}

// Gives pitches to the events from `start` up to `end`, after those from `heard` on were borrowed.
pub inline fn Tape.give_pitches(
  edit self,
  edit singer: Singer,
  heard: Size,
  start: Size,
  end: Size,
) {
  proved require @checked <= start <= end <= @made and heard <= start
  claim never panics except [out_of_step]

  if heard < start { singer.hear(@events.words[heard..], start - heard) }
  singer.sing(edit @events.words[start..], end - start)
}

// Fails unless every note from `start` on is on the staff and has a name, including those in
// chords.
pub simd fn Tape.finish_part(edit self, start: Size) fails Malformed {
  proved require start == @checked and @made == @size
  claim never panics
  claim if succeeds { @checked == @size }

  @events.words[@size..@size + block_size].fill(0)
  flags = check_first_notes(@events.words[start..@size])
  if flags & is_chord != 0 { @check_chords(start) }
  @checked = proof_only(@size)
}

// Returns all the flags that the words have.
inline fn check_first_notes(words: [Word]) -> Word fails Malformed {
  claim if succeeds {
    every word in words {
      (word & is_note == 0 or notes.is_valid(music.note(word)))
        and (word & is_chord == 0 or result & is_chord != 0)
    }
  }

  var highest: u32 = 0, sharpest: u32 = 0, flags: u32 = 0
  for done, word in words {
    invariant highest & 0xff_0000 == highest

    // No note so far has a higher step or fifth than these, so one test will do for them all.
    invariant every at in 0..done {
      words[at] & is_note == 0 or (words[at] & 0xff_0000 <= highest and words[at] <= sharpest)
    }

    sounding = word & (0 -% (word & is_note))
    highest = max(highest, sounding & 0xff_0000)
    sharpest = max(sharpest, sounding)
    flags |= word
  }

  if not notes.is_valid(music.note(highest | (sharpest & 0xff00_0000))) { fail Malformed {} }
  flags
}

inline fn Tape.check_chords(self, start: Size) fails Malformed {
  proved require @made == @size and every at in @size..@size + block_size { @events.words[at] == 0 }
  proved require every at in start..@size {
    @events.words[at] & is_note == 0 or notes.is_valid(music.note(@events.words[at]))
  }

  claim never panics
  claim if succeeds { @passes(start, @size) }

  var first = start
  while first < @size {
    invariant first >= start and @passes(start, min(first, @size))

    block = @events.words[first..][..block_size]
    var chords = masks.bitmask_x32(k => block[k] & is_chord != 0)
    while chords != 0 {
      invariant every k in 0..block_size {
        if has_bit32(chords, k) {
          first + k < @size
        } else {
          first + k >= @size or @palette.passes(@events.words[first + k], @events.group(first + k))
        }
      }

      at = first + chords.trailing_zeros()
      if not @palette.can_spell_chord(@events.kind(at), music.note(@events.words[at])) {
        fail Malformed {}
      }

      chords &= chords - 1
    }

    first += block_size
  }
}

spec fn Tape.passes(self, start: Size, end: Int) -> Bool {
  end <= @size and every at in start..end { @palette.passes(@events.words[at], @events.group(at)) }
}
