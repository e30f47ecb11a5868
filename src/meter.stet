// Tells the planner how many bits part_code would write, a piece at a time.
import hint
import ./bar_code { Melody }
import ./codes { Counter }
import ./leads { Lead }
import ./music { Music, Span, is_note }
import ./notes { Offset }
import ./part_code
import ./passage { Passage, Reference }
import ./planner { Sizes, Stretch }

// A bar's marker takes 1 bit, or 2 if it has corrections, and the end of a passage takes 2.
const end_size = 2
const written_overhead = 1 + end_size

// This many events are compared at once.
const lanes = 8

// A kind's ids, and the size of the code for each.
data Priced { ids: [u32; 4], sizes: [u32; 4] }

// What the meters for a score's parts share.
pub type Prices { kinds: List<Priced>, parts: List<u32> }

pub fn Prices.new(score: Music) -> Prices {
  var parts = List<u32>()
  parts.reserve_exact(score.layout.ends.size)
  for part, stave in score.layout.staves { parts.grow_to(stave.end(), u32(part)) }
  kinds = score.kinds.map(kind => Priced {
    ids: [kind.shape, kind.length, kind.marks, 0],
    sizes: [id_size(kind.shape), id_size(kind.length), id_size(kind.marks), 0],
  })

  Prices { kinds, parts }
}

inline fn counted(put: fn(edit Counter)) -> Int {
  var counter = Counter()
  put(edit counter)
  counter.total
}

fn id_size(id: u32) -> u32 { u32(counted((edit sink) => codes.put_number(edit sink, id))) }

// The size of the interval for each offset between two notes, from the lowest up.
const widest_offset = notes.offset_by(notes.step_count - 1, notes.fifth_count - 1)

const interval_sizes: List<u8> = List.filled_by(2 * Int(widest_offset) + 1, n => {
  u8(counted((edit sink) => codes.put_interval(edit sink, notes.interval(u16(n) -% widest_offset))))
})

inline fn interval_size(offset: Offset) -> u8 { interval_sizes[offset +% widest_offset] }

// The sizes of a bar if it's written out, and of its pitches alone.
data BarSizes { written: Size, pitches: Size }

pub type Meter {
  score: read Music,
  prices: read Prices,
  part: Size,
  first_bar: Size,
  bars: List<BarSizes>,
}

pub simd fn Meter.new(score: Music, prices: Prices, part: Size) -> Meter {
  first_bar = score.position(part, 0)
  var melody = Melody()
  bars = List.filled_by(score.layout.staves[part].bar_count, number => {
    bar = score.span(first_bar + number)
    pitches = melody.measure(score.words(bar))
    var rhythm =
      counted((edit sink) => codes.put_number(edit sink, bar.size - 1, bar_code.count_order))
    for at in bar.start..bar.start + bar.size {
      [shape, length, marks, _] = prices.kinds[score.events.kind(at)].sizes
      rhythm += Int(shape) + length + marks
    }

    BarSizes { written: 1 + rhythm + pitches, pitches }
  })

  Meter { score, prices, part, first_bar, bars }
}

// A bar that's about to be compared with many others. For each of its first events, `sounding` has
// the bits that matter if notes are borrowed.
pub type Focus {
  position: Size,
  span: Span,
  pitch_size: Size,
  is_simple: Bool,  // whether the rows have all that there is to compare
  words: [u32; lanes],
  sounding: [u32; lanes],
}

pub Meter is Sizes {
  Bar = Focus

  fn written_overhead(self) -> Int { written_overhead }

  inline fn written_size(self, bar: Size) -> Int { @bars[bar].written }

  inline fn focus(self, bar: Size) -> Focus {
    span = @score.span(@first_bar + bar)
    row = @score.events.words[span.start..span.start + lanes]
    count = i32(min(span.size, lanes))
    var words = [u32(0); lanes], sounding = [u32(0); lanes]
    for k in 0..lanes { words[k] = row[k] }
    for k in 0..lanes {
      bits: u32 = if words[k] & is_note != 0 { 0xffff_ffff } else { 0xffff }
      sounding[k] = if i32(k) < count { bits } else { 0 }
    }

    is_simple = span.size <= lanes and @score.events.kind_groups.is_empty()
    Focus {
      position: @first_bar + bar,
      span,
      pitch_size: @bars[bar].pitches,
      is_simple,
      words,
      sounding,
    }
  }

  inline fn leader(self, bar: Focus, lead: Lead) -> u32 {
    @prices.parts[bar.position - leads.distance(lead)]
  }

  inline fn overhead(self, leader: u32, lead: Lead) -> Int {
    interval = if leads.offset(lead) is some(offset) { interval_size(offset) } else { 0 }
    place =
      counted((edit sink) => part_code.put_leader(edit sink, @part, leader, @shift(leader, lead)))
    2 + place + interval + end_size
  }

  inline fn borrowed_size(self, bar: Focus, lead: Lead) -> Int? {
    // A lead that runs off its part meets the empty bar at a stave's head.
    position = bar.position - leads.distance(lead)
    if position == 0 { return none }
    model = @score.layout.ends[position - 1]
    if @score.layout.ends[position] - model != bar.span.size { return none }

    offset = leads.offset(lead)
    (compared, pitch_size): (u32, Int) = if offset is none {
      (0xffff, bar.pitch_size)
    } else {
      (0xffff_ffff, 0)
    }

    row = @score.events.words[model..model + lanes]
    var differences = [u32(0); lanes], changed: u32 = 0
    for k in 0..lanes {
      differences[k] =
        (music.transposed(row[k], u16.wrap(lead)) ^ bar.words[k]) & bar.sounding[k] & compared
    }

    for k in 0..lanes {
      changed |= if differences[k] != 0 { u32(1) << k } else { 0 }
    }

    if changed == 0 and bar.is_simple { return 1 + pitch_size }
    @corrected_size(bar.span, model, offset, changed) + pitch_size
  }
}

// Returns the size of a bar's marker and corrections. `first_changes` has a bit for each of its
// first events whose word differs.
simd fn Meter.corrected_size(
  self,
  bar: Span,
  model: Size,
  offset: Offset?,
  first_changes: u32,
) -> Int {
  hint.no_inline()
  events = @score.events
  if not events.kind_groups.is_empty() {
    if not bar_code.needs_corrections(@score, bar, model, offset) { return 1 }
    return 2
      + counted((edit sink) => bar_code.put_corrections(edit sink, @score, bar, model, offset))
  }

  (added, flags, pitched): (Offset, u32, u32) = if offset is some(usual) {
    (usual, 4, is_note)
  } else {
    (0, 3, 0)
  }

  var size: u64 = 0, changed = first_changes, done: Size = 0
  loop {
    while changed != 0 {
      event = done + changed.trailing_zeros()
      (word, origin) = (events.words[bar.start + event], events.words[model + event])
      (kind, borrowed) =
        (@prices.kinds[music.low_kind(word)], @prices.kinds[music.low_kind(origin)])
      var bits = u64(flags)
      for k in 0..3 {
        bits += u64(kind.sizes[k] & (0 -% u32(kind.ids[k] != borrowed.ids[k])))
      }

      needed = music.note(word) -% music.note(origin)
      size += bits
        + u64(u32(interval_size(needed)) & (0 -% (u32(needed != added) & word & pitched)))
      changed &= changed - 1
    }

    done += lanes
    if done >= bar.size {
      return if size == 0 { 1 } else { 2 + bar.size + Int(size) }
    }

    (own, other) =
      (events.words[bar.start + done..][..lanes], events.words[model + done..][..lanes])
    for k in 0..lanes {
      compared: u32 = if own[k] & pitched != 0 { 0xffff_ffff } else { 0xffff }
      changed |= if (music.transposed(other[k], added) ^ own[k]) & compared != 0 {
        u32(1) << k
      } else {
        0
      }
    }

    changed &= (u32(1) << min(bar.size - done, lanes)) - 1
  }
}

inline fn Meter.shift(self, leader: Size, lead: Lead) -> Int {
  @first_bar - @score.position(leader, 0) - leads.distance(lead)
}

pub fn Meter.passage(self, stretch: Stretch) -> Passage {
  reference = stretch.lead.map(lead => {
    part = @prices.parts[@first_bar + stretch.start - leads.distance(lead)]
    Reference {
      part,
      shift: @shift(part, lead),
      borrowing: if leads.offset(lead) is some(offset) {
        :notes(notes.interval(offset))
      } else {
        :rhythm
      },
    }
  })

  Passage { start: stretch.start, end: stretch.end, reference }
}

// Returns how many bits a passage takes.
pub simd fn Meter.size(self, passage: Passage) -> Int {
  to = passage.reference
    else return written_overhead + @bars[passage.start..passage.end].sum(bar => Int(bar.written))

  distance = @first_bar - @score.position(to.part, to.shift)
  lead = leads.new(u32(distance), to.borrowing.offset() else leads.rhythm_only)
  var size = @overhead(u32(to.part), lead)
  for bar in passage.start..passage.end {
    size += @borrowed_size(@focus(bar), lead) else panic("the plan follows a missing bar")
  }

  size
}
