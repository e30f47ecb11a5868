// Reads all but the pitches of one bar, which bar_code wrote. FORMAT.md describes its bits.
import ./bit_lists { binary, number_code }
import ./codes { Malformed, Reader, shows, window_width }
import ./kinds { Kind, Kinds }
import ./notes { Offset }
import ./score { Counts, Id, Vocabulary }
import ./script { Correction, Pattern, event_count, lead_up_to, max_pattern_size }
import ./stops { too_large }

// A change, and the width of its code.
data Change { id: Id = 0, width: u16 = 0, sets_shape: Bit = 0, is_note: Bit = 0 }

type Bit = u8 where it <= 1

inline fn Change.applied(self, pattern: Pattern, event: Int) -> Pattern {
  proved require 0 <= event < event_count(pattern)
  claim event_count(result) == event_count(pattern)

  (pattern & ~(u32(@sets_shape) <<% event)) | (u32(@is_note) <<% event)
}

const short_width = 11

// The change that each pattern of bits starts with, once that has been met. Until then its width
// is 0.
type ShortChanges = Box<[Change; 1 << short_width]>

pub type Changes {
  is_rest: List<Bool>,  // for each shape
  pub readonly counts: Counts,
  pub readonly numbered: Kinds = Kinds(),
  written: ShortChanges = Box.of([Change {}; 1 << short_width]),
  corrections: ShortChanges = Box.of([Change {}; 1 << short_width]),
}
  claim @is_rest.size == @counts.shapes
  claim every change in @numbered.all { script.is_allowed(change, @counts) }
  claim every change in @corrections { change.width == 0 or 0 < change.id < @numbered.all.size }
  claim every change in @written {
    change.width == 0 or (0 < change.id < @numbered.all.size and @counts.has_any())
  }

  // The tables are never wrong, whichever parts have filled them.
  claim is_table(@written, @numbered.all, @is_rest, is_written: true)
  claim is_table(@corrections, @numbered.all, @is_rest, is_written: false)
  claim every method { @extends(old self) }

spec fn is_table(table: ShortChanges, all: [Kind], is_rest: [Bool], is_written: Bool) -> Bool {
  every pattern, change in table {
    change.width == 0
      or (change.is_among(all, is_rest, is_written)
        and starts(all[change.id], is_written, u64(pattern)))
  }
}

// It has the width and the effect of the change that has its number.
spec fn Change.is_among(self, all: [Kind], is_rest: [Bool], is_written: Bool) -> Bool {
  @id < all.size
    and @width == change_code(all[@id], is_written).size
    and @sets_shape == u8(all[@id].shape > 0)
    and @is_note == u8(is_rest.get(Int(all[@id].shape) - 1) == false)
}

spec fn starts(change: Kind, is_written: Bool, pattern: u64) -> Bool {
  opaque

  change_code(change, is_written).is_prefix_of(binary(pattern, short_width))
}

spec fn change_code(change: Kind, is_written: Bool) -> [Bool] {
  opaque

  id_code(change.shape, is_written)
    + id_code(change.length, is_written)
    + id_code(change.marks, is_written)
}

spec fn id_code(id: Id, is_written: Bool) -> [Bool] {
  if is_written { return number_code(Int(id) - 1, 0) }
  if id == 0 { [false] } else { [true] + number_code(Int(id) - 1, 0) }
}

// The reader is at this change's code.
spec fn Changes.is_next(self, change: Change, reader: Reader, is_written: Bool) -> Bool {
  change.is_among(@numbered.all, @is_rest, is_written)
    and reader.is_at(change_code(@numbered.all[change.id], is_written))
}

proof fn starts_the_window(change: Kind, is_written: Bool, reader: Reader, window: u64) {
  spec code = change_code(change, is_written)
  claim if shows(window, reader.bytes, Int(reader.position), short_width) {
    starts(change, is_written, window >> (64 - short_width))
      == (code.size <= short_width and reader.is_at(code))
  }

  if shows(window, reader.bytes, Int(reader.position), short_width) {
    codes.top_of_window(
      window,
      reader.bytes,
      Int(reader.position),
      window >> (64 - short_width),
      short_width,
    )
  }
}

proof fn starts_both(change: Kind, is_written: Bool, pattern: u64, other: u64) {
  spec spare = short_width - change_code(change, is_written).size

  require spare >= 0, starts(change, is_written, pattern), pattern >> spare == other >> spare

  claim starts(change, is_written, other)

  prove every k in spare..short_width { has_bit(pattern, k) == has_bit(other, k) }
}

// Returns the change that the window starts with. Its width is 0 if it isn't in the table.
inline fn Changes.look_up(self, window: u64, _reader: Reader, is_written: Bool) -> Change {
  claim result.width == 0
    or (0 < result.id < @numbered.all.size and (@counts.has_any() or not is_written))
  claim if result.width > 0 and shows(window, _reader.bytes, Int(_reader.position), short_width) {
    result.width <= short_width and @is_next(result, _reader, is_written)
  }

  pattern = Int(window >> (64 - short_width))
  change = if is_written { @written[pattern] } else { @corrections[pattern] }
  proof if change.width > 0 {
    starts_the_window(@numbered.all[change.id], is_written, _reader, window)
  }

  change
}

inline fn Changes.skip(self, edit reader: Reader, change: Change, _is_written: Bool) {
  // Each change that's used is the one that the bits have next.
  proved require @is_next(change, reader, _is_written)

  reader.skip(change.width)
}

pub spec fn Changes.extends(self, earlier: Changes) -> Bool {
  @counts == earlier.counts and @numbered.all.size >= earlier.numbered.all.size
}

pub fn Changes.new(vocabulary: Vocabulary) -> Changes {
  claim never panics

  Changes { is_rest: vocabulary.shapes.map(tones => tones.is_empty()), counts: vocabulary.counts() }
}

// Returns the change that comes next. If its code is short, it also goes in the table.
fn Changes.read(edit self, take reader: Reader, is_written: Bool) -> Change fails Malformed {
  claim never panics except [too_large]
  claim if succeeds {
    0 < result.id < @numbered.all.size and (@counts.has_any() or not is_written)
  }

  claim if succeeds { @is_next(result, old reader, is_written) }

  (start, window) = (reader.position, reader.peek())
  bits = Int(window >> (64 - short_width))
  shape = read_id(edit reader, @counts.shapes, is_written)
  length = read_id(edit reader, @counts.lengths, is_written)
  marks = read_id(edit reader, @counts.marks, is_written)
  kind = Kind { shape, length, marks }
  prove reader.has_read(old reader, change_code(kind, is_written))

  change = Change {
    id: @numbered.id(kind),
    width: u16(reader.position - start),
    sets_shape: u8(shape > 0),
    is_note: u8(shape > 0 and not @is_rest[shape - 1]),
  }

  edit table = if is_written { @written } else { @corrections }
  if change.width <= short_width and table[bits].width == 0 {
    spare = short_width - Int(change.width)
    proof starts_the_window(kind, is_written, old reader, window)
    prove every other in 0..1 << short_width {
      if u64(other) >> spare == u64(bits) >> spare { starts(kind, is_written, u64(other)) }
    } by {
      starts_both(kind, is_written, u64(bits), u64(other))
    }

    fill(edit table, u64(bits), spare, change)
  }

  change
}

// Sets each entry whose pattern only differs from this one in its `spare` lowest bits.
fn fill(edit table: ShortChanges, pattern: u64, spare: Int, change: Change) {
  proved require pattern < 1 << short_width and 0 <= spare <= short_width
  claim never panics
  claim every other, entry in table {
    entry == (old table)[other] or (entry == change and u64(other) >> spare == pattern >> spare)
  }

  for low_bits in 0..u64(1) << spare { table[Int(pattern ^ low_bits)] = change }
}

// Returns 1 more than the id, or 0 if a correction leaves it out.
inline fn read_id(edit reader: Reader, id_count: Size, is_written: Bool) -> Id fails Malformed {
  claim never panics except [too_large]
  claim old reader.position <= reader.position <= old reader.position + 110
  claim if succeeds { Int(is_written) <= result <= id_count }
  claim if succeeds { reader.has_read(old reader, id_code(result, is_written)) }

  if not (is_written or reader.flag()) { return 0 }
  id = reader.number()
  if id >= id_count { fail Malformed {} }
  Id.of(id + 1) else too_large()
}

// `later` is `earlier` with `count` more of these changes.
pub spec fn Changes.has_added(self, earlier: [Id], later: [Id], count: Int) -> Bool {
  earlier.is_prefix_of(later)
    and later.size == earlier.size + count
    and every i in earlier.size..later.size { 0 < later[i] < @numbered.all.size }
}

// Reads all but the pitches of events that are written out.
pub inline fn Changes.read_written(
  edit self,
  edit reader: Reader,
  count: Int,
  edit written: List<Id>,
) -> Pattern fails Malformed {
  require 1 <= count <= max_pattern_size
  claim never panics except [too_large]
  claim if succeeds { event_count(result) == count and @counts.has_any() }
  claim if succeeds { @has_added(old written, written, count) }

  var pattern = u32(1) << count, event = 0, window = reader.peek()
  var window_start = reader.position
  loop {
    invariant 0 <= event < count and pattern >> count == 1

    spec real = window_width - (Int(reader.position) - Int(window_start))

    invariant real <= window_width and shows(window, reader.bytes, Int(reader.position), real)

    var change = @look_up(window, reader, is_written: true)
    if change.width == 0 or reader.position - window_start > window_width - short_width {
      change = @read(reader, is_written: true)
      @skip(edit reader, change, true)
      (window, window_start) = (reader.peek(), reader.position)
    } else {
      proof codes.shifted_window(window, reader.bytes, Int(reader.position), real, change.width)
      @skip(edit reader, change, true)
      window = window <<% (change.width % 64)
    }

    written.push(change.id)
    pattern |= u32(change.is_note) <<% event
    event += 1
    if event >= count { return pattern }
  }
}

// `later` is `earlier` with more corrections, to events of `bar` that come before `end`.
pub spec fn Changes.has_corrected(
  self,
  earlier: [Correction],
  later: [Correction],
  bar: Int,
  end: Int,
) -> Bool {
  earlier.is_prefix_of(later)
    and lead_up_to(later, bar, end)
    and every i in earlier.size..later.size {
      later[i].bar == bar and later[i].event >= 0 and 0 < later[i].change < @numbered.all.size
    }
}

// Reads the corrections to events of `bar`, from `first_event` on. `usual` is the
// passage's offset, or none if it only borrows the rhythm.
pub inline fn Changes.read_corrections(
  edit self,
  edit reader: Reader,
  model: Pattern,
  usual: Offset?,
  bar: Int,
  first_event: Size,
  edit corrections: List<Correction>,
) -> Pattern fails Malformed {
  proved require 1 <= event_count(model) <= max_pattern_size
  proved require lead_up_to(corrections, bar, first_event)
  claim never panics except [too_large]
  claim if succeeds { event_count(result) == event_count(model) }
  claim if succeeds {
    @has_corrected(old corrections, corrections, bar, first_event + event_count(model))
  }

  count = event_count(model)
  var pattern = model, next = 0
  loop {
    invariant 0 <= next <= count and event_count(pattern) == count
    invariant @has_corrected(old corrections, corrections, bar, first_event + next)

    window = reader.peek()
    unchanged = window.leading_zeros()
    event = next + unchanged
    if event >= count { break }

    proof codes.shifted_window(
      window,
      reader.bytes,
      Int(reader.position),
      window_width,
      unchanged + 1,
    )
    reader.skip(unchanged + 1)
    var change = @look_up(window <<% (unchanged + 1), reader, is_written: false)
    if change.width == 0 { change = @read(reader, is_written: false) }
    @skip(edit reader, change, false)
    var offset: Offset = 0
    if usual is some(added) and reader.flag() { offset = notes.offset(reader.interval()) -% added }
    corrections.push(Correction { bar, event: first_event + event, change: change.id, offset })
    pattern = change.applied(pattern, event)
    next = event + 1
  }

  reader.skip(count - next)
  pattern
}
