// The bars of a score. Its events are numbers in one list, so a doubling is a block copy.
import ./kinds { Kind }
import ./notes { Note, Offset }
import ./pitch
import ./score { Id, Tone }
import ./stops { too_large }

// Where a part is. Its bars follow an empty one at `head`.
pub data Stave { head: Size, bar_count: Size } where head + bar_count < max_items

// No list can be longer.
pub const max_items = 1 << 48

// Each stave begins where the one above it ends, so no two overlap.
pub spec fn are_in_order(staves: [Stave]) -> Bool {
  (every part, stave in staves {
    stave.head == if part == 0 { 0 } else { staves[part - 1].end() }
  })
    and every lower in 0..staves.size {
      every higher in 0..lower { staves[higher].end() <= staves[lower].head }
    }
}

// `ends` has the position after each bar's last event.
pub data Layout { staves: List<Stave>, ends: List<Size> }

// The staves share out all the bars, and those have only the first `event_count` events. A part
// that hasn't been unpacked has no events at all.
pub spec fn Layout.fits(self, event_count: Int) -> Bool {
  are_in_order(@staves)
    and @ends.size == total_bars(@staves)
    and (every end in @ends { end <= event_count })
    and every stave in @staves {
      @has_part(stave)
        or (stave.end() <= @ends.size and every bar in stave.head..stave.end() { @ends[bar] == 0 })
    }
}

// The part's bars are in order, and none is empty.
pub spec fn Layout.has_part(self, stave: Stave) -> Bool { rises(@ends, stave.head, stave.end()) }

pub spec fn rises(ends: [Size], start: Int, end: Int) -> Bool {
  0 <= start and end <= ends.size and every later in start..end {
    every earlier in start..later { ends[earlier] < ends[later] }
  }
}

// The top half is the first note. The parser gives a rest middle C, and the player gives it
// anything. Below that are the low bits of the kind's number, and then two flags.
pub type Word = u32

pub const is_note: Word = 1

// A lone note that's moved from its own pitch counts as a chord, though only a forged file has one.
pub const is_chord: Word = 2

pub const kinds_in_a_word = 1 << 14

// Events are handled in whole blocks, so `words` has this many zeros to spare at its end.
pub const block_size = 32

// `kind_groups` has the rest of each kind's number, and is empty unless there are too many for a
// word.
pub data Events { words: List<Word>, kind_groups: List<u32> = [] }

pub spec fn Events.has_room_for(self, count: Int) -> Bool {
  count + block_size <= @words.size and (@kind_groups.size == 0 or @kind_groups.size == count)
}

pub spec fn Events.group(self, at: Int) -> u32 {
  if 0 <= at < @kind_groups.size { @kind_groups[at] } else { 0 }
}

pub spec fn kind_number(word: Word, group: Int) -> Int { low_kind(word) + kinds_in_a_word * group }

pub spec fn Events.have_kinds(self, count: Int, kind_count: Int) -> Bool {
  count <= @words.size
    and kind_count <= 1 << 32
    and every at in 0..count { 0 < kind_number(@words[at], @group(at)) < kind_count }
}

// They have no room to spare.
pub spec fn Events.are_all_of(self, kind_count: Int) -> Bool {
  @have_kinds(@words.size, kind_count)
    and (@kind_groups.size == 0 or @kind_groups.size == @words.size)
}

pub spec fn Events.starts_like(self, other: Events, count: Int) -> Bool {
  count <= @words.size and count <= other.words.size and every at in 0..count {
    @words[at] == other.words[at] and @group(at) == other.group(at)
  }
}

// Each event from `start` up to `end` is the one that's `distance` before it, transposed.
pub spec fn Events.repeats(self, start: Int, end: Int, distance: Int, offset: Offset) -> Bool {
  0 < distance <= start and end <= @words.size and every at in start..end {
    @words[at] == transposed(@words[at - distance], offset) and @group(at) == @group(at - distance)
  }
}

pub type Music {
  pub readonly layout: Layout,
  pub readonly events: Events,
  pub readonly kinds: List<Kind>,
  pub readonly event_count: Size,
}
  // However it was made, each bar is a run of its events, and each event is of one of its kinds.
  claim @layout.fits(@event_count) and @events.has_room_for(@event_count)
  claim @events.have_kinds(@event_count, @kinds.size)

pub fn Music.new(
  take layout: Layout,
  take events: Events,
  take kinds: List<Kind>,
  event_count: Size,
) -> Music {
  proved require layout.fits(event_count) and events.has_room_for(event_count)
  proved require events.have_kinds(event_count, kinds.size)

  Music { layout, events, kinds, event_count }
}

pub inline fn Stave.end(self) -> Int { @head + 1 + @bar_count }

pub fn staves_for(bar_counts: [Size]) -> List<Stave> {
  claim never panics except [too_large]
  claim are_in_order(result) and result.size == bar_counts.size

  var staves = List<Stave>(), head: Size = 0
  for bar_count in bar_counts {
    if head + bar_count >= max_items { too_large() }
    staves.push(Stave { head, bar_count })
    head += 1 + bar_count
  }

  staves
}

// Returns a list that `grow_to` can cheaply fill with up to `count` zeros. Touching new memory is a
// large share of the time, so this suits the allocator: a list of many megabytes comes as zeros
// that take no memory until they're used, and one of a megabyte gets huge pages, which pay from a
// third of that.
pub fn room_for<T: Copy + Owned>(count: Size, zero: T, item_size: u8) -> List<T> {
  if count * item_size > 4_000_000 { return List.filled(count, zero) }

  var list = List<T>()
  list.reserve_exact(
    if count * item_size > 300_000 { max(count, 1_000_000 / item_size) } else { count }
  )
  list
}

// Returns the part that each position in the layout belongs to.
pub fn Layout.parts(self) -> List<u32> {
  var all = List<u32>()
  all.reserve_exact(@ends.size)
  for part, stave in @staves { all.grow_to(stave.end(), u32(part)) }
  all
}

// Counts the heads too.
pub fn total_bars(staves: [Stave]) -> Size { staves.last()?.end() else 0 }

pub inline fn note(word: Word) -> Note { u16(word >> 16) }

pub spec fn is_same_kind(word: Word, other: Word) -> Bool {
  low_kind(word) == low_kind(other) and word & 3 == other & 3
}

pub inline fn with_note(word: Word, new_note: Note) -> Word {
  claim note(result) == new_note and is_same_kind(result, word)

  (word & 0xffff) | (u32(new_note) << 16)
}

pub inline fn transposed(word: Word, offset: Offset) -> Word {
  claim note(result) == notes.transposed(note(word), offset) and is_same_kind(result, word)

  word +% (u32(offset) << 16)
}

pub inline fn Music.kind(self, at: Int) -> Kind { @kinds[@events.kind(at)] }

// The events of one bar.
pub data Span { start: Size, size: Size }

// `bar` is a position in the layout.
pub inline fn Music.span(self, bar: Int) -> Span {
  start = @layout.ends[bar - 1]
  Span { start, size: @layout.ends[bar] - start }
}

pub inline fn Music.words(self, span: Span) -> [Word] {
  @events.words[span.start..span.start + span.size]
}

// Returns the position in the layout of one of a part's bars.
pub inline fn Music.position(self, part: Size, bar: Int) -> Int {
  @layout.staves[part].head + 1 + bar
}

// A word with no note.
pub inline fn word_for(kind: Id, flags: Word) -> Word { (4 * (kind % kinds_in_a_word)) | flags }

pub inline fn with_kind(word: Word, kind: Id) -> Word {
  claim low_kind(result) == kind % kinds_in_a_word and note(result) == note(word)

  word_for(kind, word & 0xffff_0003)
}

pub fn flags_for(tones: [Tone]) -> Word {
  match tones {
    [] => 0
    [tone] if tone.interval == pitch.unison => is_note
    else => is_note | is_chord
  }
}

pub inline fn low_kind(word: Word) -> Id { (word >> 2) % kinds_in_a_word }

pub fn Events.push(edit self, kind: Id, flags: Word, first_note: Note) {
  proved require flags < 4 and (@kind_groups.size == 0 or @kind_groups.size == @words.size)
  spec at = old @words.size
  claim @starts_like(old self, at) and @words.size == at + 1
  claim @kind_groups.size == 0 or @kind_groups.size == @words.size
  claim kind_number(@words[at], @group(at)) == kind and note(@words[at]) == first_note
  claim @words[at] & 3 == flags

  if kind >= kinds_in_a_word or not @kind_groups.is_empty() {
    @kind_groups.grow_to(@words.size, 0)
    @kind_groups.push(kind / kinds_in_a_word)
  }

  @words.push(with_note(word_for(kind, flags), first_note))
}

pub inline fn Events.kind(self, at: Int) -> Id {
  low = low_kind(@words[at])
  if @kind_groups.is_empty() { low } else { low + kinds_in_a_word * @kind_groups[at] }
}
