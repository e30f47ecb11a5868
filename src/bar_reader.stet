// Reads all but the pitches of one bar, which bar_code wrote. FORMAT.md describes its bits.
import ./codes { Malformed, Reader, window_width }
import ./kinds { Kind, Kinds }
import ./notes { Offset }
import ./score { Counts, Id, Vocabulary }
import ./script { Correction, Pattern, event_count, lead_up_to, max_pattern_size }
import ./stops { too_large }

// A change, and the width of its code.
data Change { id: Id = 0, width: u16 = 0, sets_shape: Bit = 0, is_note: Bit = 0 }

type Bit = u8 where it <= 1

inline fn Change.applied(self, pattern: Pattern, event: Int) -> Pattern {
  proved require 0 <= event < event_count(pattern)
  claim event_count(result) == event_count(pattern)

  (pattern & ~(u32(@sets_shape) <<% event)) | (u32(@is_note) <<% event)
}

const short_width = 11

// The change that each pattern of bits starts with, once that has been met. Until then its width
// is 0.
type ShortChanges = Box<[Change; 1 << short_width]>

pub type Changes {
  is_rest: List<Bool>,  // for each shape
  pub readonly counts: Counts,
  pub readonly numbered: Kinds = Kinds(),
  written: ShortChanges = Box.of([Change {}; 1 << short_width]),
  corrections: ShortChanges = Box.of([Change {}; 1 << short_width]),
}
  claim @is_rest.size == @counts.shapes
  claim every change in @numbered.all { script.is_allowed(change, @counts) }
  claim every change in @corrections { change.width == 0 or 0 < change.id < @numbered.all.size }
  claim every change in @written {
    change.width == 0 or (0 < change.id < @numbered.all.size and @counts.has_any())
  }
  claim every method { @extends(old self) }

pub spec fn Changes.extends(self, earlier: Changes) -> Bool {
  @counts == earlier.counts and @numbered.all.size >= earlier.numbered.all.size
}

pub fn Changes.new(vocabulary: Vocabulary) -> Changes {
  claim never panics

  Changes { is_rest: vocabulary.shapes.map(tones => tones.is_empty()), counts: vocabulary.counts() }
}

// Returns the change that comes next. If its code is short, it also goes in the table.
fn Changes.read(edit self, take reader: Reader, is_written: Bool) -> Change fails Malformed {
  claim never panics except [too_large]
  claim if succeeds {
    0 < result.id < @numbered.all.size and (@counts.has_any() or not is_written)
  }

  (start, bits) = (reader.position, Int(reader.peek() >> (64 - short_width)))
  shape = read_id(edit reader, @counts.shapes, is_written)
  length = read_id(edit reader, @counts.lengths, is_written)
  marks = read_id(edit reader, @counts.marks, is_written)
  change = Change {
    id: @numbered.id(Kind { shape, length, marks }),
    width: u16(reader.position - start),
    sets_shape: u8(shape > 0),
    is_note: u8(shape > 0 and not @is_rest[shape - 1]),
  }

  edit table = if is_written { @written } else { @corrections }
  if change.width <= short_width and table[bits].width == 0 {
    spare = short_width - Int(change.width)
    prove ((bits >> spare) + 1) * (1 << spare) <= 1 << short_width by { cases spare }
    table.chunk(bits >> spare, 1 << spare).fill(change)
  }

  change
}

// Returns 1 more than the id, or 0 if a correction leaves it out.
inline fn read_id(edit reader: Reader, id_count: Size, is_written: Bool) -> Id fails Malformed {
  claim never panics except [too_large]
  claim old reader.position <= reader.position <= old reader.position + 110
  claim if succeeds { Int(is_written) <= result <= id_count }

  if not (is_written or reader.flag()) { return 0 }
  id = reader.number()
  if id >= id_count { fail Malformed {} }
  Id.of(id + 1) else too_large()
}

// `later` is `earlier` with `count` more of these changes.
pub spec fn Changes.has_added(self, earlier: [Id], later: [Id], count: Int) -> Bool {
  earlier.is_prefix_of(later)
    and later.size == earlier.size + count
    and every i in earlier.size..later.size { 0 < later[i] < @numbered.all.size }
}

// Reads all but the pitches of events that are written out.
pub inline fn Changes.read_written(
  edit self,
  edit reader: Reader,
  count: Int,
  edit written: List<Id>,
) -> Pattern fails Malformed {
  require 1 <= count <= max_pattern_size
  claim never panics except [too_large]
  claim if succeeds { event_count(result) == count and @counts.has_any() }
  claim if succeeds { @has_added(old written, written, count) }

  var pattern = u32(1) << count, event = 0, window = reader.peek()
  var window_start = reader.position
  loop {
    invariant 0 <= event < count and pattern >> count == 1
    invariant @extends(old self)
    invariant @has_added(old written, written, event)

    var change = @written[Int(window >> (64 - short_width))]
    if change.width == 0 or reader.position - window_start > window_width - short_width {
      change = @read(reader, is_written: true)
      reader.skip(change.width)
      (window, window_start) = (reader.peek(), reader.position)
    } else {
      reader.skip(change.width)
      window = window <<% (change.width % 64)
    }

    written.push(change.id)
    pattern |= u32(change.is_note) <<% event
    event += 1
    if event >= count { return pattern }
  }
}

// `later` is `earlier` with more corrections, to events of `bar` that come before `end`.
pub spec fn Changes.has_corrected(
  self,
  earlier: [Correction],
  later: [Correction],
  bar: Int,
  end: Int,
) -> Bool {
  earlier.is_prefix_of(later)
    and lead_up_to(later, bar, end)
    and every i in earlier.size..later.size {
      later[i].bar == bar and later[i].event >= 0 and 0 < later[i].change < @numbered.all.size
    }
}

// Reads the corrections to events of `bar`, from `first_event` on. `usual` is the
// passage's offset, or none if it only borrows the rhythm.
pub inline fn Changes.read_corrections(
  edit self,
  edit reader: Reader,
  model: Pattern,
  usual: Offset?,
  bar: Int,
  first_event: Size,
  edit corrections: List<Correction>,
) -> Pattern fails Malformed {
  proved require 1 <= event_count(model) <= max_pattern_size
  proved require lead_up_to(corrections, bar, first_event)
  claim never panics except [too_large]
  claim if succeeds { event_count(result) == event_count(model) }
  claim if succeeds {
    @has_corrected(old corrections, corrections, bar, first_event + event_count(model))
  }

  count = event_count(model)
  var pattern = model, next = 0
  loop {
    invariant 0 <= next <= count and event_count(pattern) == count
    invariant @extends(old self)
    invariant @has_corrected(old corrections, corrections, bar, first_event + next)

    window = reader.peek()
    unchanged = window.leading_zeros()
    event = next + unchanged
    if event >= count { break }

    reader.skip(unchanged + 1)
    var change = @corrections[Int((window <<% (unchanged + 1)) >> (64 - short_width))]
    if change.width == 0 { change = @read(reader, is_written: false) }
    reader.skip(change.width)
    var offset: Offset = 0
    if usual is some(added) and reader.flag() { offset = notes.offset(reader.interval()) -% added }
    corrections.push(Correction { bar, event: first_event + event, change: change.id, offset })
    pattern = change.applied(pattern, event)
    next = event + 1
  }

  reader.skip(count - next)
  pattern
}
