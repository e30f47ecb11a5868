// Reads the bits of one part, which part_code wrote, into a script. FORMAT.md describes them.
//
// Each bar's bits depend on the bar that it follows, so this can't be spread over cores. It does as
// little as it can, and only looks back at four bytes for each bar, which mostly stay in the cache.
import masks
import ./bar_code { count_order }
import ./bar_reader { Changes }
import ./codes { Malformed, Reader, window_width }
import ./music { Stave }
import ./notes { Offset }
import ./part_code { distance_order, leader_width, shift_order }
import ./passage { Borrowing, Passage, Place, Reference }
import ./score { Vocabulary }
import ./script { Entry, Pattern, Script, Step, event_count, has_notes, long, max_pattern_size }

// Patterns are copied in whole blocks, so their list has this many to spare at its end.
const block_size = 16

const restart_bits = 4096

// What the readers of a score's parts share.
pub type Outline {
  pub readonly staves: List<Stave>,
  is_read: List<Bool>,
  patterns: List<Pattern>,  // For a long bar, it's `long` plus a position in the next list.
  long_patterns: List<Pattern> = [],  // There's a 0 after each bar's.
  changes: Changes,
  changes_sent: Size = 0,
}

pub fn Outline.new(vocabulary: Vocabulary, staves: [Stave]) -> Outline {
  Outline {
    staves: copy staves,
    is_read: List.filled(staves.size, false),
    patterns: music.room_for(music.total_bars(staves) + block_size, u32(0), item_size: 4),
    changes: Changes(vocabulary),
  }
}

fn Outline.long_bar(self, pattern: Pattern) -> [Pattern] {
  rest = @long_patterns[pattern - long..]
  rest[..rest.find(0) else panic("a long bar has no end")]
}

inline fn Outline.playing_bars(self, start: Int, end: Int) -> Size {
  @patterns[start..end].count(pattern => if pattern < long {
    has_notes(pattern)
  } else {
    @long_bar(pattern).any(has_notes)
  })
}

// It can pause while a part that it follows is read.
pub type PartReader {
  pub readonly part: Size,
  keeps_entries: Bool,
  first_bar: Size,
  end: Size,
  position: u64 = 0,  // in its bits
  bar: Size,          // the position of the next bar in the layout
  script: Script = Script {},
  leap_count: Size = 0,
}

pub fn PartReader.new(part: Size, stave: Stave, keeps_entries: Bool) -> PartReader {
  PartReader {
    part,
    keeps_entries,
    first_bar: stave.head + 1,
    end: stave.end(),
    bar: stave.head + 1,
  }
}

// Returns none once it has replaced `script` with the whole part's. If it meets a leader that
// hasn't been read, it returns that part's number, and can be called again later.
pub simd fn PartReader.resume(
  edit self,
  bits: [u8],
  edit outline: Outline,
  edit script: Script,
) -> Size? fails Malformed {
  // It only waits for a higher part, so two parts can't wait for each other.
  claim if succeeds and result is some(leader) { leader < old @part }

  if @position == 0 {
    swap(edit @script, edit script)  // This is only so that its memory is reused.
    @script.clear()
  }

  while @bar < @end {
    var reader = Reader(bits, @position)
    start = @bar
    reference = read_reference(edit reader, @part)
    if reference is some(to) and not outline.is_read[to.part] and to.part < @part {
      // Near the start, it's quicker to begin again than to hold on to a script's memory.
      if @position < restart_bits {
        swap(edit @script, edit script)
        (@position, @bar, @leap_count) = (0, @first_bar, 0)
      }

      return to.part
    }

    if start == @first_bar { outline.patterns.grow_to(@end + block_size, 0) }
    if reference is some(to) {
      // If the first bar may follow its model, so may the rest, until either part runs out.
      target = to.target(Place { part: @part, bar: start - @first_bar }) else fail Malformed {}
      leader = outline.staves[target.part]
      model = leader.head + 1 + target.bar
      limit = min(leader.end(), model + @end - start)
      if model >= limit { fail Malformed {} }
      match to.borrowing {
        :notes(interval) =>
          @read_doubling(reader, edit outline, model, limit, notes.offset(interval))
        :rhythm => @read_shared_rhythm(reader, edit outline, model, limit)
      }
    } else {
      @read_written(reader, edit outline)
    }

    if @bar == start { fail Malformed {} }
    if @keeps_entries {
      @script.entries.push(Entry {
        passage: Passage { start: start - @first_bar, end: @bar - @first_bar, reference },
        playing_bars: outline.playing_bars(start, @bar),
      })
    }
  }

  Reader(bits, @position).expect_end()
  @finish(edit outline)
  swap(edit @script, edit script)
  none
}

fn PartReader.finish(edit self, edit outline: Outline) {
  outline.is_read[@part] = true
  (@script.part, @script.head) = (@part, @first_bar - 1)
  if @end > @first_bar { @script.patterns.extend(outline.patterns[@first_bar..@end]) }
  if not outline.long_patterns.is_empty() {
    for pattern in @script.patterns {
      if pattern >= long {
        @script.long_bar_sizes.push(outline.long_bar(pattern).sum(event_count))
      }
    }
  }

  @script.new_changes.extend(outline.changes.numbered.all[outline.changes_sent..])
  outline.changes_sent = outline.changes.numbered.all.size
}

inline fn read_reference(edit reader: Reader, part: Size) -> Reference? fails Malformed {
  window = reader.peek()
  if window >> 63 == 0 {
    reader.skip(1)
    return none
  }

  reader.skip(2)
  var leader = part, shift = 0
  if window >> 62 == 3 {
    shift = -reader.number(distance_order) - 1
  } else {
    width = leader_width(part)
    leader_and_flag = (window <<% 2) >> (63 - width)
    reader.skip(width + 1)
    leader = Int(leader_and_flag / 2)
    if leader >= part { fail Malformed {} }
    if leader_and_flag % 2 == 1 { shift = reader.signed(shift_order) }
  }

  borrowing: Borrowing = if reader.flag() { :notes(reader.interval()) } else { :rhythm }
  Reference { part: leader, shift, borrowing }
}

// This and the next two each read the rest of a passage, after its reference.
simd fn PartReader.read_written(edit self, take reader: Reader, edit outline: Outline)
    fails Malformed {
  while reader.flag() {
    if @bar >= @end { fail Malformed {} }
    count = 1 + reader.number(count_order)
    if count <= max_pattern_size {
      pattern = outline.changes.read_written(edit reader, count, edit @script.written)
      outline.patterns[@bar] = pattern
      @read_pitches(edit reader, pattern)
    } else {
      reader.skip(@read_long_written(reader, edit outline, count))
    }

    @bar += 1
  }

  if reader.flag() { fail Malformed {} }  // There's nothing to correct.
  @position = reader.position
  @script.steps.push(Step {
    model: @first_bar,
    end: @bar,
    offset: 0,
    is_written: true,
    has_leaps: true,
  })
}

// It may follow the bars from `first_model` up to `limit`.
simd fn PartReader.read_doubling(
  edit self,
  take reader: Reader,
  edit outline: Outline,
  first_model: Size,
  limit: Size,
  offset: Offset,
) fails Malformed {
  distance = @bar - first_model
  var model = first_model
  loop {
    window = reader.peek()
    count = uncorrected_bars(window)
    if model + count > limit { fail Malformed {} }
    copy_bars(edit outline.patterns[..@end], model, distance, count)
    model += count
    marker = (window <<% count) >> 62
    reader.skip(count)
    if marker > 1 { continue }
    reader.skip(2)
    if marker == 0 { break }

    if model >= limit { fail Malformed {} }
    borrowed = outline.patterns[model]
    bar = model + distance
    if borrowed < long {
      outline.patterns[bar] = outline.changes.read_corrections(
        edit reader,
        borrowed,
        offset,
        bar,
        0,
        edit @script.corrections,
      )
    } else {
      reader.skip(
        @read_long_borrowed(reader, edit outline, borrowed, bar, offset, has_corrections: true)
      )
    }

    model += 1
  }

  (@position, @bar) = (reader.position, model + distance)
  @script.steps.push(Step {
    model: first_model,
    end: @bar,
    offset,
    is_written: false,
    has_leaps: false,
  })
}

simd fn PartReader.read_shared_rhythm(
  edit self,
  take reader: Reader,
  edit outline: Outline,
  first_model: Size,
  limit: Size,
) fails Malformed {
  (distance, first_leap) = (@bar - first_model, @leap_count)
  var model = first_model
  loop {
    window = reader.peek()
    if window >> 62 == 0 { break }

    if model >= limit { fail Malformed {} }
    (bar, has_corrections) = (model + distance, window >> 63 == 0)
    var pattern = outline.patterns[model], count = 1
    if pattern >= long {
      reader.skip(1 + Int(has_corrections))
      reader.skip(@read_long_borrowed(reader, edit outline, pattern, bar, none, has_corrections))
    } else if has_corrections or has_notes(pattern) {
      reader.skip(1)
      if has_corrections {
        reader.skip(1)
        pattern = outline.changes.read_corrections(
          edit reader,
          pattern,
          none,
          bar,
          0,
          edit @script.corrections,
        )
      }

      outline.patterns[bar] = pattern
      @read_pitches(edit reader, pattern)
    } else {
      count = min(uncorrected_bars(window), resting_bars(outline.patterns, model, distance))
      if model + count > limit { fail Malformed {} }
      copy_bars(edit outline.patterns[..@end], model, distance, count)
      reader.skip(count)
    }

    model += count
  }

  reader.skip(2)
  (@position, @bar) = (reader.position, model + distance)
  has_leaps = @leap_count > first_leap
  @script.steps.push(Step {
    model: first_model,
    end: @bar,
    offset: 0,
    is_written: false,
    has_leaps,
  })
}

// Each 1 is a bar with no corrections. This and the next count no further than a block.
inline fn uncorrected_bars(window: u64) -> Size { min((~window).leading_zeros(), block_size) }

// If the bars rest right up to the one that follows them, so will their copies.
inline fn resting_bars(patterns: [Pattern], model: Size, distance: Int) -> Size {
  block = patterns[model..model + block_size]
  count = masks.bitmask_x16(k => has_notes(block[k]) | (block[k] >= long)).trailing_zeros()
  if count >= distance { block_size } else { count }
}

// A part that repeats itself may overlap its model, and then the bars are copied in order.
inline fn copy_bars(edit patterns: [Pattern], model: Size, distance: Int, count: Size) {
  bar = model + distance
  if count <= distance and bar + block_size <= patterns.size {
    var block = [u32(0); block_size]
    for k in 0..block_size { block[k] = patterns[model + k] }
    for k in 0..block_size { patterns[bar + k] = block[k] }
  } else {
    copy_in_order(edit patterns[model..bar + count], distance)
  }
}

fn copy_in_order(edit patterns: [Pattern], distance: Size) {
  for bar in distance..patterns.size { patterns[bar] = patterns[bar - distance] }
}

inline fn PartReader.read_pitches(edit self, edit reader: Reader, pattern: Pattern)
    fails Malformed {
  count = (pattern & (pattern -% 1)).count_ones()
  bar_reader.read_pitches(edit reader, count, edit @script.leaps, @leap_count)
  @leap_count += count
}

// This and the next read a long bar a pattern at a time, and return how many bits it took.
simd fn PartReader.read_long_written(
  edit self,
  take reader: Reader,
  edit outline: Outline,
  count: Int,
) -> Size fails Malformed {
  (start, first) = (reader.position, long + u32(outline.long_patterns.size))
  for done in 0..count by max_pattern_size {
    size = min(count - done, max_pattern_size)
    outline.long_patterns.push(
      outline.changes.read_written(edit reader, size, edit @script.written)
    )
  }

  outline.long_patterns.push(0)
  outline.patterns[@bar] = first
  for pattern in outline.long_bar(first) { @read_pitches(edit reader, pattern) }
  Size(reader.position - start)
}

simd fn PartReader.read_long_borrowed(
  edit self,
  take reader: Reader,
  edit outline: Outline,
  model: Pattern,
  bar: Int,
  offset: Offset?,
  has_corrections: Bool,
) -> Size fails Malformed {
  start = reader.position
  outline.patterns[bar] = if has_corrections {
    long + u32(outline.long_patterns.size)
  } else {
    model
  }

  if has_corrections {
    for number, borrowed in copy outline.long_bar(model) {
      first_event = number * max_pattern_size
      pattern = outline.changes.read_corrections(
        edit reader,
        borrowed,
        offset,
        bar,
        first_event,
        edit @script.corrections,
      )
      outline.long_patterns.push(pattern)
    }

    outline.long_patterns.push(0)
  }

  if offset is none {
    for pattern in outline.long_bar(outline.patterns[bar]) { @read_pitches(edit reader, pattern) }
  }

  Size(reader.position - start)
}
