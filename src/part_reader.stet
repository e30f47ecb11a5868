// Reads the bits of one part, which part_code wrote, into a script. FORMAT.md describes them.
//
// Each bar's bits depend on the bar that it follows, so this can't be spread over cores. It does as
// little as it can, and only looks back at four bytes for each bar, which mostly stay in the cache.
import ./bar_code { count_order }
import ./bar_reader
import ./codes { Malformed, Reader }
import ./music { Stave }
import ./notes { Offset }
import ./outline {
  Outline, block_size, copy_bars, kept_bars_keep_their_sizes, long_bar_sizes, resting_bars, size_of,
}
import ./part_code { distance_order, leader_width, shift_order }
import ./passage { Borrowing, Passage, Place, Reference }
import ./script { Bar, Pattern, Script, Step, has_notes, long, steps_make, written_count }
import ./stops { too_large }

// A part that meets an unread leader within its first `restart_bits` begins again afterward, which
// is quicker than holding on to a script's memory.
pub data Settings { keeps_passages: Bool, restart_bits: u64 = 4096 }

// It can pause while a part that it follows is read.
pub type PartReader {
  pub readonly part: Size,
  settings: Settings,
  first_bar: Size,
  end: Size,
  position: u64 = 0,  // in its bits
  bar: Size,          // the position of the next bar in the layout
  script: Script = Script {},
}

// It's between passages, and the outline still has the bars that it has read.
pub spec fn PartReader.can_resume(self, outline: Outline) -> Bool {
  @has_stave(outline)
    and @first_bar <= @bar <= @end
    and (@bar == @first_bar or (@has_read(outline, @bar) and @has_steps()))
}

spec fn PartReader.has_stave(self, outline: Outline) -> Bool {
  @part < outline.staves.size
    and @first_bar == outline.staves[@part].head + 1
    and @end == outline.staves[@part].end()
}

spec fn PartReader.has_steps(self) -> Bool { steps_make(@script.steps, @script.head, @script.bars) }

// The script and the outline both have the part's bars up to this one.
spec fn PartReader.has_read(self, outline: Outline, bar: Int) -> Bool {
  @script.head + 1 == @first_bar
    and @script.next_bar() == bar
    and bar <= @end
    and @end + block_size <= outline.patterns.size
    and @script.fills_its_bars(outline.changes.counts, outline.changes.numbered.all.size)
    and every at in @first_bar..bar { outline.bar_size(at) == @script.bars[at - @first_bar].size }
}

// `later` is `earlier` with more bars of one kind.
spec fn adds_bars(earlier: [Bar], later: [Bar], is_written: Bool) -> Bool {
  earlier.is_prefix_of(later)
    and every at in earlier.size..later.size { later[at].is_written == is_written }
}

// Each bar from `model` up to `limit` is there by the time that it's copied: they begin earlier in
// this part, or they're all in a higher part that has been read to its end.
spec fn PartReader.may_copy(self, outline: Outline, model: Int, limit: Int) -> Bool {
  0 < model < @bar
    and model < limit <= model + @end - @bar
    and (model >= @first_bar or (limit < @first_bar and outline.has_bars(model, limit)))
}

pub fn PartReader.new(part: Size, stave: Stave, settings: Settings) -> PartReader {
  PartReader { part, settings, first_bar: stave.head + 1, end: stave.end(), bar: stave.head + 1 }
}

// Returns none once it has replaced `script` with the whole part's. If it meets a leader that
// hasn't been read, it returns that part's number, and can be called again later.
pub simd fn PartReader.resume(
  edit self,
  bits: [u8],
  edit outline: Outline,
  edit script: Script,
) -> Size? fails Malformed {
  proved require outline.is_sound() and @can_resume(outline) and not outline.is_read[@part]
  claim never panics except [too_large]
  claim @part == old @part

  // It only waits for a higher part, so two parts can't wait for each other.
  claim if succeeds and result is some(leader) {
    leader < @part
      and @can_resume(outline)
      and outline.is_read == old outline.is_read
      and not outline.is_read[leader]
  }

  claim if succeeds and result is none {
    script.is_playable() and outline.is_read == (old outline.is_read).with_item_at(@part, true)
  }

  // It changes no other part's bars, so one that has paused finds them as it left them.
  spec stave = (old outline.staves)[old @part]
  claim if succeeds {
    outline.is_sound() and outline.keeps(old outline, stave.head + 1, stave.end())
  }

  if @bar == @first_bar {
    swap(edit @script, edit script)  // This is only so that its memory is reused.
    @begin(edit outline)
  }

  leader = @read_passages(bits, edit outline)
  if leader is none {
    Reader(bits, @position).expect_end()
    @finish(edit outline)
    swap(edit @script, edit script)
  } else if @position < @settings.restart_bits {
    swap(edit @script, edit script)
    (@position, @bar) = (0, @first_bar)
  }

  leader
}

fn PartReader.begin(edit self, edit outline: Outline) {
  proved require outline.is_sound() and @has_stave(outline) and not outline.is_read[@part]
  claim never panics
  claim @has_read(outline, @first_bar) and @has_steps()
  claim outline.is_sound() and outline.keeps(old outline, @first_bar, @end)

  @script.begin(@part, @first_bar - 1)
  outline.patterns.grow_to(@end + block_size, 0)
}

// Reads up to the end of the part, or else returns a leader that hasn't been read.
inline fn PartReader.read_passages(edit self, bits: [u8], edit outline: Outline) -> Size?
    fails Malformed {
  proved require outline.is_sound() and @has_stave(outline) and not outline.is_read[@part]
  proved require @has_read(outline, @bar) and @has_steps()
  claim never panics except [too_large]
  claim if succeeds { @has_read(outline, @bar) and @has_steps() }
  claim if succeeds {
    outline.is_sound() and outline.keeps(old outline, @first_bar, @end)
  }

  claim if succeeds {
    if result is some(leader) {
      leader < @part and not outline.is_read[leader]
    } else {
      @bar == @end
    }
  }

  while @bar < @end {
    invariant outline.is_sound() and outline.keeps(old outline, @first_bar, @end)

    var reader = Reader(bits, @position)
    start = @bar
    reference = read_reference(edit reader, @part)
    if reference is some(to) and to.part < @part and not outline.is_read[to.part] { return to.part }
    @read_passage(reader, edit outline, reference)
    if @settings.keeps_passages {
      @script.passages.push(Passage {
        start: start - @first_bar,
        end: @bar - @first_bar,
        reference,
      })
    }
  }

  none
}

// Reading another part doesn't disturb one that has paused.
pub proof fn can_still_resume(paused: PartReader, earlier: Outline, later: Outline, part: Size) {
  require earlier.is_sound(), paused.can_resume(earlier), part < paused.part
  require later.keeps(earlier, earlier.staves[part].head + 1, earlier.staves[part].end())
  claim paused.can_resume(later)
}

// Reads the rest of a passage, after its reference.
inline fn PartReader.read_passage(
  edit self,
  reader: Reader,
  edit outline: Outline,
  reference: Reference?,
) fails Malformed {
  proved require outline.is_sound()
    and @has_stave(outline)
    and @has_read(outline, @bar)
    and @has_steps()
  proved require if reference is some(to) and to.part < @part { outline.is_read[to.part] }
  claim never panics except [too_large]
  claim if succeeds {
    @bar > old @bar and @has_read(outline, @bar) and @has_steps()
  }

  claim if succeeds { outline.keeps(old outline, @first_bar, @end) }

  (start, first_leap) = (@bar, @script.leap_count)
  var model = @first_bar, offset: Offset = 0
  if reference is some(to) {
    (first_model, limit) = @models(outline, to)
    model = first_model
    if to.borrowing is :notes(interval) {
      offset = notes.offset(interval)
      @read_doubling(reader, edit outline, model, limit, offset)
    } else {
      @read_shared_rhythm(reader, edit outline, model, limit)
    }
  } else {
    @read_written(reader, edit outline)
  }

  if @bar == start { fail Malformed {} }
  step = Step {
    model,
    end: @bar,
    offset,
    is_written: reference is none,
    has_leaps: @script.leap_count > first_leap,
  }

  @script.steps.push(step)
}

// Returns the first bar that a passage follows, and the limit of those that it may.
inline fn PartReader.models(self, outline: Outline, to: Reference) -> (Size, Size) fails Malformed {
  proved require outline.is_sound() and @has_stave(outline) and @first_bar <= @bar <= @end
  proved require if to.part < @part { outline.is_read[to.part] }
  claim never panics
  claim if succeeds { @may_copy(outline, result.0, result.1) }

  // They're the bars that the reference names.
  claim if succeeds {
    to.part <= @part
      and result.0 == outline.staves[to.part].head + 1 + @bar - @first_bar + to.shift
      and outline.staves[to.part].head < result.0
      and result.1 <= outline.staves[to.part].end()
  }

  // If the first bar may follow its model, so may the rest, until either part runs out.
  target = to.target(Place { part: @part, bar: @bar - @first_bar }) else fail Malformed {}
  leader = outline.staves[target.part]
  model = leader.head + 1 + target.bar
  limit = min(leader.end(), model + @end - @bar)
  if model >= limit { fail Malformed {} }
  (model, limit)
}

fn PartReader.finish(edit self, edit outline: Outline) {
  proved require outline.is_sound()
    and @has_stave(outline)
    and @has_read(outline, @end)
    and @has_steps()
  claim never panics
  claim @script.is_playable() and outline.is_read == (old outline.is_read).with_item_at(@part, true)
  claim outline.is_sound()

  @script.patterns.clear()
  @script.patterns.extend(outline.patterns[@first_bar..@end])

  @script.long_bar_sizes = long_bar_sizes(@script.patterns, outline.long_bars)

  changes = outline.changes.numbered.all
  @script.new_changes = copy changes[outline.changes_sent..]
  (@script.change_count, @script.counts) = (changes.size, outline.changes.counts)
  outline.changes_sent = changes.size
  outline.is_read[@part] = true
}

inline fn read_reference(edit reader: Reader, part: Size) -> Reference? fails Malformed {
  proved require part < music.max_items
  claim never panics except [too_large]

  window = reader.peek()
  if window >> 63 == 0 {
    reader.skip(1)
    return none
  }

  reader.skip(2)
  var leader = part, shift = 0
  if window >> 62 == 3 {
    shift = -reader.number(distance_order) - 1
  } else {
    width = leader_width(part)
    leader_and_flag = (window <<% 2) >> (63 - width)
    reader.skip(width + 1)
    leader = Int(leader_and_flag / 2)
    if leader >= part { fail Malformed {} }
    if leader_and_flag % 2 == 1 { shift = reader.signed(shift_order) }
  }

  borrowing: Borrowing = if reader.flag() { :notes(reader.interval()) } else { :rhythm }
  Reference { part: leader, shift, borrowing }
}

// This and the next two each read a passage's bars.
simd fn PartReader.read_written(edit self, take reader: Reader, edit outline: Outline)
    fails Malformed {
  proved require @has_read(outline, @bar)
  claim never panics except [too_large]
  claim if succeeds {
    @has_advanced(old @script.bars, old outline, outline, @bar, is_written: true)
  }

  while reader.flag() {
    if @bar >= @end { fail Malformed {} }
    @read_written_bar(edit reader, edit outline)
    @bar += 1
  }

  if reader.flag() { fail Malformed {} }  // There's nothing to correct.
  @position = reader.position
}

// It has read on as far as `bar`, since it had these bars and the outline was `earlier`.
spec fn PartReader.has_advanced(
  self,
  bars: [Bar],
  earlier: Outline,
  outline: Outline,
  bar: Int,
  is_written: Bool,
) -> Bool {
  @has_read(outline, bar)
    and adds_bars(bars, @script.bars, is_written)
    and outline.keeps(earlier, @first_bar, @end)
}

// It may follow the bars from `first_model` up to `limit`.
simd fn PartReader.read_doubling(
  edit self,
  take reader: Reader,
  edit outline: Outline,
  first_model: Size,
  limit: Size,
  offset: Offset,
) fails Malformed {
  proved require @has_read(outline, @bar) and @may_copy(outline, first_model, limit)
  claim never panics except [too_large]
  claim if succeeds {
    @has_advanced(old @script.bars, old outline, outline, @bar, is_written: false)
  }

  claim if succeeds { @bar - old @bar <= limit - first_model }

  distance = @bar - first_model
  var model = first_model
  loop {
    invariant first_model <= model <= limit
    invariant @has_advanced(
      old @script.bars,
      old outline,
      outline,
      model + distance,
      is_written: false,
    )

    window = reader.peek()
    count = uncorrected_bars(window)
    if model + count > limit { fail Malformed {} }
    @borrow_bars(edit outline, model, model + distance, count)
    model += count
    marker = (window <<% count) >> 62
    reader.skip(count)
    if marker > 1 { continue }
    reader.skip(2)
    if marker == 0 { break }

    if model >= limit { fail Malformed {} }
    proof kept_bars_keep_their_sizes(old outline, outline, @first_bar, @end)
    _ = @read_borrowed_bar(
      edit reader,
      edit outline,
      model,
      model + distance,
      offset,
      has_corrections: true,
    )
    model += 1
  }

  (@position, @bar) = (reader.position, model + distance)
}

simd fn PartReader.read_shared_rhythm(
  edit self,
  take reader: Reader,
  edit outline: Outline,
  first_model: Size,
  limit: Size,
) fails Malformed {
  proved require @has_read(outline, @bar) and @may_copy(outline, first_model, limit)
  claim never panics except [too_large]
  claim if succeeds {
    @has_advanced(old @script.bars, old outline, outline, @bar, is_written: false)
  }

  claim if succeeds { @bar - old @bar <= limit - first_model }

  distance = @bar - first_model
  var model = first_model
  loop {
    invariant first_model <= model <= limit
    invariant @has_advanced(
      old @script.bars,
      old outline,
      outline,
      model + distance,
      is_written: false,
    )

    window = reader.peek()
    if window >> 62 == 0 { break }

    if model >= limit { fail Malformed {} }
    proof kept_bars_keep_their_sizes(old outline, outline, @first_bar, @end)
    (bar, has_corrections) = (model + distance, window >> 63 == 0)
    borrowed = outline.patterns[model]
    if has_corrections or has_notes(borrowed) or borrowed >= long {
      reader.skip(1 + Int(has_corrections))
      pattern = @read_borrowed_bar(edit reader, edit outline, model, bar, none, has_corrections)
      outline.read_pitches(edit reader, pattern, edit @script.leaps, edit @script.leap_count)
      model += 1
    } else {
      count = min(uncorrected_bars(window), resting_bars(outline.patterns, model, distance))
      if model + count > limit { fail Malformed {} }
      @borrow_bars(edit outline, model, bar, count)
      reader.skip(count)
      model += count
    }
  }

  reader.skip(2)
  (@position, @bar) = (reader.position, model + distance)
}

// Each 1 is a bar with no corrections. It counts no further than a block.
inline fn uncorrected_bars(window: u64) -> Size { min((~window).leading_zeros(), block_size) }

// Adds bars that have no bits of their own.
inline fn PartReader.borrow_bars(
  edit self,
  edit outline: Outline,
  model: Size,
  bar: Size,
  count: Size,
) {
  proved require @has_read(outline, bar) and count <= block_size and bar + count <= @end
  proved require model < bar and outline.has_bars(model, min(model + count, bar))
  claim never panics
  claim @has_advanced(old @script.bars, old outline, outline, bar + count, is_written: false)

  copy_bars(edit outline.patterns, model, bar, count, @end)
  proof kept_bars_keep_their_sizes(old outline, outline, bar, @end)
  prove every at in bar..bar + count { outline.bar_size(at) == outline.bar_size(at - bar + model) }
  prove every at in model..model + count { outline.bar_size(at) > 0 }
  @script.bars = proof_only(with_borrowed(@script.bars, outline, bar, count))
}

spec fn with_borrowed(bars: [Bar], outline: Outline, first: Int, count: Int) -> [Bar] {
  decreases count
  claim result.size == bars.size + max(count, 0) and adds_bars(bars, result, false)
  claim written_count(result) == written_count(bars)
  claim every at in bars.size..result.size {
    result[at].size == outline.bar_size(first + at - bars.size)
  }

  if count <= 0 { return bars }
  with_borrowed(bars, outline, first, count - 1)
    + [Bar { size: outline.bar_size(first + count - 1), is_written: false }]
}

// Reads any corrections to a bar, but not its pitches, and returns its pattern.
inline fn PartReader.read_borrowed_bar(
  edit self,
  edit reader: Reader,
  edit outline: Outline,
  model: Size,
  bar: Size,
  offset: Offset?,
  has_corrections: Bool,
) -> Pattern fails Malformed {
  proved require @has_read(outline, bar) and bar < @end and outline.bar_size(model) > 0
  claim never panics except [too_large]
  claim if succeeds {
    @has_advanced(old @script.bars, old outline, outline, bar + 1, is_written: false)
  }

  claim if succeeds { size_of(result, outline.long_bars) > 0 }

  spec size = outline.bar_size(model)
  var pattern = outline.patterns[model]
  if has_corrections {
    pattern = outline.read_corrections(edit reader, pattern, offset, bar, edit @script.corrections)
  }

  outline.patterns[bar] = pattern
  @script.bars = proof_only(@script.bars + [Bar { size, is_written: false }])
  pattern
}

inline fn PartReader.read_written_bar(edit self, edit reader: Reader, edit outline: Outline)
    fails Malformed {
  proved require @has_read(outline, @bar) and @bar < @end
  claim never panics except [too_large]
  claim if succeeds {
    @has_advanced(old @script.bars, old outline, outline, @bar + 1, is_written: true)
  }

  size = 1 + reader.number(count_order)
  pattern = outline.read_written(edit reader, size, edit @script.written)
  outline.patterns[@bar] = pattern
  proof kept_bars_keep_their_sizes(old outline, outline, @bar, @end)
  @script.bars = proof_only(@script.bars + [Bar { size, is_written: true }])
  outline.read_pitches(edit reader, pattern, edit @script.leaps, edit @script.leap_count)
}
