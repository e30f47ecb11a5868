// What the readers of a score's parts share: the pattern of each bar that has been read.
import masks
import ./bar_reader { Changes }
import ./codes { Malformed, Reader }
import ./leap_reader
import ./music { Stave }
import ./notes { Offset }
import ./score { Id, Vocabulary }
import ./script {
  Correction, Leap, Pattern, event_count, has_notes, lead_up_to, long, long_count, max_pattern_size,
}
import ./stops { too_large }

// Patterns are copied in whole blocks, so their list has this many to spare at its end.
pub const block_size = 16

// A bar with too many events for one pattern. Each of its patterns is full but the last.
pub type LongBar { pub readonly size: Size, pub readonly patterns: List<Pattern> }
  claim covers(@patterns, @size)

pub spec fn covers(patterns: [Pattern], size: Int) -> Bool {
  0 < size <= max_pattern_size * patterns.size < size + max_pattern_size
    and every k, pattern in patterns {
      event_count(pattern) == min(size - max_pattern_size * k, max_pattern_size)
    }
}

pub data Outline {
  staves: List<Stave>,
  is_read: List<Bool>,
  patterns: List<Pattern>,  // For a long bar, it's `long` plus a position in the next list.
  long_bars: List<LongBar> = [],
  changes: Changes,
  changes_sent: Size = 0,
}

// How many events a bar has. It's less than 1 unless the pattern is a real one.
pub spec fn size_of(pattern: Pattern, long_bars: [LongBar]) -> Int {
  if pattern < long { return event_count(pattern) }
  if pattern - long < long_bars.size { long_bars[pattern - long].size } else { 0 }
}

pub spec fn Outline.bar_size(self, bar: Int) -> Int {
  if 0 <= bar < @patterns.size { size_of(@patterns[bar], @long_bars) } else { 0 }
}

pub spec fn Outline.has_bars(self, start: Int, end: Int) -> Bool {
  every bar in start..end { @bar_size(bar) > 0 }
}

// Each part that counts as read has all its bars.
pub spec fn Outline.is_sound(self) -> Bool {
  @is_read.size == @staves.size
    and music.are_in_order(@staves)
    and @changes_sent <= @changes.numbered.all.size
    and every part, stave in @staves {
      if @is_read[part] { @has_bars(stave.head + 1, stave.end()) }
    }
}

// It has all that `earlier` had, but for the bars from `start` up to `end`.
pub spec fn Outline.keeps(self, earlier: Outline, start: Int, end: Int) -> Bool {
  @staves == earlier.staves
    and @patterns.size >= earlier.patterns.size
    and @changes.counts == earlier.changes.counts
    and @changes.numbered.all.size >= earlier.changes.numbered.all.size
    and earlier.long_bars.is_prefix_of(@long_bars)
    and every bar in 0..earlier.patterns.size {
      start <= bar < end or @patterns[bar] == earlier.patterns[bar]
    }
}

pub proof fn kept_bars_keep_their_sizes(earlier: Outline, later: Outline, start: Int, end: Int) {
  require later.keeps(earlier, start, end)
  claim every bar: Int {
    if earlier.bar_size(bar) > 0 and not (start <= bar < end) {
      later.bar_size(bar) == earlier.bar_size(bar)
    }
  }
}

pub fn Outline.new(vocabulary: Vocabulary, staves: [Stave]) -> Outline {
  proved require music.are_in_order(staves)
  claim never panics
  claim result.is_sound() and result.staves == staves and not result.is_read.has(true)

  Outline {
    staves: copy staves,
    is_read: List.filled(staves.size, false),
    patterns: music.room_for(music.total_bars(staves) + block_size, u32(0), item_size: 4),
    changes: Changes(vocabulary),
  }
}

// Reads all but the pitches of a bar that's written out, and returns its pattern.
pub inline fn Outline.read_written(
  edit self,
  edit reader: Reader,
  size: Size,
  edit written: List<Id>,
) -> Pattern fails Malformed {
  proved require size > 0
  claim never panics except [too_large]
  claim if succeeds {
    @keeps(old self, 0, 0) and size_of(result, @long_bars) == size
  }

  claim if succeeds {
    @changes.has_added(old written, written, size) and @changes.counts.has_any()
  }

  if size <= max_pattern_size {
    return @changes.read_written(edit reader, size, edit written)
  }

  (patterns, position) = read_long_written(reader, edit @changes, size, edit written)
  reader.seek(position)
  add_long_bar(edit @long_bars, size, patterns)
}

// Returns the pattern of `bar`, which follows one with the pattern `model`.
pub inline fn Outline.read_corrections(
  edit self,
  edit reader: Reader,
  model: Pattern,
  usual: Offset?,
  bar: Int,
  edit corrections: List<Correction>,
) -> Pattern fails Malformed {
  spec size = size_of(model, old @long_bars)
  proved require size_of(model, @long_bars) > 0 and lead_up_to(corrections, bar, 0)
  claim never panics except [too_large]
  claim if succeeds {
    @keeps(old self, 0, 0) and size_of(result, @long_bars) == size
  }

  claim if succeeds {
    @changes.has_corrected(old corrections, corrections, bar, size)
  }

  if model < long {
    return @changes.read_corrections(edit reader, model, usual, bar, 0, edit corrections)
  }

  (patterns, position) = read_long_corrections(
    reader,
    edit @changes,
    @long_bars[model - long],
    usual,
    bar,
    edit corrections,
  )
  reader.seek(position)
  add_long_bar(edit @long_bars, @long_bars[model - long].size, patterns)
}

// Adds a leap for each of a bar's notes. The first `count` of `leaps` are in use.
pub inline fn Outline.read_pitches(
  self,
  edit reader: Reader,
  pattern: Pattern,
  edit leaps: List<Leap>,
  edit count: Size,
) fails Malformed {
  proved require size_of(pattern, @long_bars) > 0
  claim never panics except [too_large]

  if pattern < long {
    return read_short_pitches(edit reader, pattern, edit leaps, edit count)
  }

  reader.seek(read_long_pitches(reader, @long_bars[pattern - long], edit leaps, edit count))
}

inline fn read_short_pitches(
  edit reader: Reader,
  pattern: Pattern,
  edit leaps: List<Leap>,
  edit count: Size,
) fails Malformed {
  claim never panics except [too_large]

  note_count = (pattern & (pattern -% 1)).count_ones()
  leap_reader.read(edit reader, note_count, edit leaps, count)
  count += note_count
}

// This and the next two read a long bar a pattern at a time, and return the position after it.
simd fn read_long_pitches(
  take reader: Reader,
  bar: LongBar,
  edit leaps: List<Leap>,
  edit count: Size,
) -> u64 fails Malformed {
  for pattern in bar.patterns {
    read_short_pitches(edit reader, pattern, edit leaps, edit count)
  }

  reader.position
}

simd fn read_long_written(
  take reader: Reader,
  edit changes: Changes,
  size: Size,
  edit written: List<Id>,
) -> (List<Pattern>, u64) fails Malformed {
  proved require size > 0
  claim never panics except [too_large]
  claim changes.extends(old changes)
  claim if succeeds { covers(result.0, size) }
  claim if succeeds {
    changes.has_added(old written, written, size) and changes.counts.has_any()
  }

  var patterns = List<Pattern>()
  while max_pattern_size * patterns.size < size {
    invariant changes.has_added(old written, written, min(max_pattern_size * patterns.size, size))
    invariant patterns.is_empty()
      or (covers(patterns, min(max_pattern_size * patterns.size, size))
        and changes.counts.has_any())

    count = min(size - max_pattern_size * patterns.size, max_pattern_size)
    patterns.push(changes.read_written(edit reader, count, edit written))
  }

  (patterns, reader.position)
}

simd fn read_long_corrections(
  take reader: Reader,
  edit changes: Changes,
  model: LongBar,
  usual: Offset?,
  bar: Int,
  edit corrections: List<Correction>,
) -> (List<Pattern>, u64) fails Malformed {
  proved require lead_up_to(corrections, bar, 0)
  claim never panics except [too_large]
  claim changes.extends(old changes)
  claim if succeeds { covers(result.0, model.size) }
  claim if succeeds {
    changes.has_corrected(old corrections, corrections, bar, model.size)
  }

  var patterns = List<Pattern>()
  patterns.reserve_exact(model.patterns.size)
  for number, borrowed in model.patterns {
    first_event = max_pattern_size * number
    patterns.push(
      changes.read_corrections(edit reader, borrowed, usual, bar, first_event, edit corrections)
    )
  }

  (patterns, reader.position)
}

// Returns what stands in for the bar's pattern.
fn add_long_bar(
  edit long_bars: List<LongBar>,
  size: Size,
  take patterns: List<Pattern>,
) -> Pattern {
  proved require covers(patterns, size)
  claim never panics except [too_large]
  claim (old long_bars).is_prefix_of(long_bars)
    and result >= long
    and size_of(result, long_bars) == size

  number = u32.of(Int(long) + long_bars.size) else too_large()
  long_bars.push(LongBar { size, patterns })
  number
}

pub fn long_bar_sizes(patterns: [Pattern], long_bars: [LongBar]) -> List<Size> {
  proved require every pattern in patterns { size_of(pattern, long_bars) > 0 }
  claim never panics
  claim every bar, pattern in patterns {
    if pattern >= long {
      result.get(long_count(patterns, bar)) is some(size) and size == size_of(pattern, long_bars)
    }
  }

  var sizes = List<Size>()
  if long_bars.is_empty() { return sizes }
  for at, pattern in patterns {
    invariant sizes.size == long_count(patterns, at)

    if pattern >= long { sizes.push(long_bars[pattern - long].size) }
  }

  sizes
}

// If the bars rest right up to the one that follows them, so will their copies. It counts no
// further than a block.
pub inline fn resting_bars(patterns: [Pattern], model: Size, distance: Int) -> Size {
  proved require model + block_size <= patterns.size
  claim never panics

  block = patterns[model..model + block_size]
  count = masks.bitmask_x16(k => has_notes(block[k]) | (block[k] >= long)).trailing_zeros()
  if count >= distance { block_size } else { count }
}

// A part that repeats itself may overlap its model, and then the bars are copied in order. It may
// spoil the patterns after them, as far as `end`.
pub inline fn copy_bars(edit patterns: [Pattern], model: Size, bar: Size, count: Size, end: Size) {
  proved require model < bar and count <= block_size and bar + count <= end <= patterns.size
  claim never panics
  claim every at in bar..bar + count { patterns[at] == patterns[at - bar + model] }
  claim every at in 0..patterns.size { bar <= at < end or patterns[at] == (old patterns)[at] }

  if model + count <= bar and bar + block_size <= end {
    var block = [u32(0); block_size]
    block.copy_from(patterns[model..model + block_size])
    patterns[bar..bar + block_size].copy_from(block)
  } else {
    copy_in_order(edit patterns[model..bar + count], bar - model)
  }
}

fn copy_in_order(edit patterns: [Pattern], distance: Size) {
  proved require distance > 0
  claim every bar in 0..patterns.size {
    patterns[bar] == if bar < distance { (old patterns)[bar] } else { patterns[bar - distance] }
  }

  for bar in distance..patterns.size { patterns[bar] = patterns[bar - distance] }
}
