// Tells the planner how many bits part_code would write, a piece at a time.
import cpu/simd
import ./bar_code { Melody }
import ./codes { Counter }
import ./leads { Lead }
import ./music { Music, Span, is_note, kinds_in_a_word }
import ./notes { Offset }
import ./part_code
import ./passage { Passage, Reference }
import ./planner { Sizes, Stretch, copied_size }

// A bar's marker takes 1 bit, or 2 if it has corrections, and the end of a passage takes 2.
const end_size = 2
const written_overhead = 1 + end_size

// This many events are compared at once.
const lanes = 8

type Row = [u32; lanes]

// For each kind, `ids` has its three ids side by side, at the bits that are in `fields`. `sizes`
// has a byte for the size of each one's code.
data KindTable { ids: List<u32>, sizes: List<u32>, fields: [u32; 3] }
  where ids.size == kinds_in_a_word, sizes.size >= kinds_in_a_word

// What the meters for a score's parts share. If the score has too many kinds or ids for the table,
// its bars are compared an event at a time.
pub type Prices { table: KindTable, fits_table: Bool, parts: [u32] }

pub fn Prices.new(score: Music, parts: [u32]) -> Prices {
  length_at = u64(score.kinds.map(kind => kind.shape).max() else 0).bit_width()
  marks_at = length_at + u64(score.kinds.map(kind => kind.length).max() else 0).bit_width()
  width = marks_at + u64(score.kinds.map(kind => kind.marks).max() else 0).bit_width()
  fits_table = width < 32 and score.kinds.size <= kinds_in_a_word
  var ids = List.filled(kinds_in_a_word, u32(0)), fields = [u32(0); 3]
  if fits_table {
    for id, kind in score.kinds {
      ids[id] = kind.shape | (kind.length << length_at) | (kind.marks << marks_at)
    }

    fields = [
      (u32(1) << length_at) - 1,
      (u32(1) << marks_at) - (u32(1) << length_at),
      u32.max_value() <<% marks_at,
    ]
  }

  var sizes = score.kinds.map(
    kind => id_size(kind.shape) | (id_size(kind.length) << 8) | (id_size(kind.marks) << 16)
  )
  sizes.grow_to(kinds_in_a_word, 0)
  Prices { table: KindTable { ids, sizes, fields }, fits_table, parts }
}

inline fn counted(put: fn(edit Counter)) -> Int {
  var counter = Counter()
  put(edit counter)
  counter.total
}

fn id_size(id: u32) -> u32 { u32(counted((edit sink) => codes.put_number(edit sink, id))) }

// The size of the interval for each offset between two notes. Those fit in 15 bits, with their
// sign.
const interval_sizes: List<u32> = List.filled_by(1 << 15, bits => {
  offset = u16.wrap(if bits < 1 << 14 { bits } else { bits - (1 << 15) })
  u32(counted((edit sink) => codes.put_interval(edit sink, notes.interval(offset))))
})

inline fn interval_size(offset: u32) -> u32 { interval_sizes[offset % (1 << 15)] }

// The sizes of a bar if it's written out, and of its pitches alone.
data BarSizes { written: Size, pitches: Size }

pub type Meter {
  score: read Music,
  prices: read Prices,
  part: Size,
  first_bar: Size,
  bars: List<BarSizes>,
}

pub simd fn Meter.new(score: Music, prices: Prices, part: Size) -> Meter {
  first_bar = score.position(part, 0)
  var melody = Melody()
  bars = List.filled_by(score.layout.staves[part].bar_count, number => {
    bar = score.span(first_bar + number)
    pitches = melody.measure(score.words(bar))
    var rhythm =
      counted((edit sink) => codes.put_number(edit sink, bar.size - 1, bar_code.count_order))
    for at in bar.start..bar.start + bar.size {
      sizes = prices.table.sizes[score.events.kind(at)]
      rhythm += (sizes *% 0x0101_0101) >> 24  // This adds up its bytes.
    }

    BarSizes { written: 1 + rhythm + pitches, pitches }
  })

  Meter { score, prices, part, first_bar, bars }
}

// Some of a bar's events, ready to be compared with many others. `wanted` has the bits of each word
// that have to match if notes are borrowed, and none after the bar's end.
data Probe { words: Row, wanted: Row, ids: Row, sizes: Row }

// `probe` has the bar's first events, and `is_probed_whole` says if there's no more to compare.
pub type Focus { position: Size, span: Span, pitch_size: Size, probe: Probe, is_probed_whole: Bool }

pub Meter is Sizes {
  Bar = Focus

  fn written_overhead(self) -> Int { written_overhead }

  inline fn written_size(self, bar: Size) -> Int { @bars[bar].written }

  inline fn focus(self, bar: Size) -> Focus {
    span = @score.span(@first_bar + bar)
    Focus {
      position: @first_bar + bar,
      span,
      pitch_size: @bars[bar].pitches,
      probe: @probe(span.start, span.size),
      is_probed_whole: span.size <= lanes and @prices.fits_table,
    }
  }

  inline fn leader(self, bar: Focus, lead: Lead) -> u32 {
    @prices.parts[bar.position - leads.distance(lead)]
  }

  inline fn overhead(self, leader: u32, lead: Lead) -> Int {
    interval = if leads.offset(lead) is some(offset) { interval_size(offset) } else { 0 }

    place =
      counted((edit sink) => part_code.put_leader(edit sink, @part, leader, @shift(leader, lead)))
    2 + place + interval + end_size
  }

  inline fn borrowed_size(self, bar: Focus, lead: Lead) -> Int? {
    // A lead that runs off its part meets the empty bar at a stave's head.
    position = bar.position - leads.distance(lead)
    if position == 0 { return none }
    model = @score.layout.ends[position - 1]
    if @score.layout.ends[position] - model != bar.span.size { return none }

    corrections = if bar.is_probed_whole {
      @corrections_size(bar.probe, model, lead)
    } else {
      @all_corrections_size(bar.span, model, lead)
    }

    (if corrections == 0 { copied_size } else { 2 + bar.span.size + corrections })
      + if leads.offset(lead) is none { bar.pitch_size } else { 0 }
  }
}

// Starts to fetch what's needed to try a lead to the bar `soon`, and then one to `later`.
pub inline fn Meter.prefetch(self, soon: u32, later: u32) {
  events = @score.layout.ends[soon]
  for line in 0..3 { @score.events.words.prefetch(events - 8 + 16 * line) }
  @score.layout.ends.prefetch(later)
  @prices.parts.prefetch(later)
}

inline fn Meter.probe(self, start: Size, count: Size) -> Probe {
  simd.enable_gathers()
  row = @score.events.words[start..start + lanes]
  table = @prices.table
  used = i32(min(count, lanes))
  var words = [u32(0); lanes]
  var wanted = [u32(0); lanes]
  var ids = [u32(0); lanes]
  var sizes = [u32(0); lanes]
  for k in 0..lanes { words[k] = row[k] }
  for k in 0..lanes {
    bits: u32 = if words[k] & is_note != 0 { 0xffff_ffff } else { 0xffff }
    wanted[k] = if i32(k) < used { bits } else { 0 }
  }

  for k in 0..lanes { ids[k] = table.ids[music.low_kind(words[k])] }
  for k in 0..lanes { sizes[k] = table.sizes[music.low_kind(words[k])] }
  Probe { words, wanted, ids, sizes }
}

// Returns the size of the corrections to the events from `model` on, apart from their first flags.
inline fn Meter.corrections_size(self, probe: Probe, model: Size, lead: Lead) -> Size {
  simd.enable_gathers()
  row = @score.events.words[model..model + lanes]
  compared: u32 = if leads.offset(lead) is none { 0xffff } else { 0xffff_ffff }
  var differences = [u32(0); lanes], alike: u32 = 0
  for k in 0..lanes {
    differences[k] =
      (music.transposed(row[k], u16.wrap(lead)) ^ probe.words[k]) & probe.wanted[k] & compared
  }

  for k in 0..lanes {
    alike |= if differences[k] == 0 { u32(1) << k } else { 0 }
  }

  if alike == 255 { return 0 }

  table = @prices.table
  var ids = [u32(0); lanes], intervals = [u32(0); lanes], total: u32 = 0
  for k in 0..lanes { ids[k] = table.ids[music.low_kind(row[k])] ^ probe.ids[k] }
  for k in 0..lanes {
    intervals[k] = interval_size((probe.words[k] >> 16) -% (row[k] >> 16))
  }

  flags = 3 + (compared >> 31)
  for k in 0..lanes {
    shape = if ids[k] & table.fields[0] == 0 { 0 } else { probe.sizes[k] % 256 }
    length = if ids[k] & table.fields[1] == 0 { 0 } else { (probe.sizes[k] >> 8) % 256 }
    marks = if ids[k] & table.fields[2] == 0 { 0 } else { probe.sizes[k] >> 16 }
    interval = if differences[k] >> 16 == 0 { 0 } else { intervals[k] % 256 }
    total += if differences[k] == 0 { 0 } else { flags + shape + length + marks + interval }
  }

  total
}

simd fn Meter.all_corrections_size(self, bar: Span, model: Size, lead: Lead) -> Size {
  if not @prices.fits_table {
    return counted(
      (edit sink) => bar_code.put_corrections(edit sink, @score, bar, model, leads.offset(lead))
    ) - bar.size
  }

  var size: Size = 0
  for done in 0..bar.size by lanes {
    size += @corrections_size(@probe(bar.start + done, bar.size - done), model + done, lead)
  }

  size
}

inline fn Meter.shift(self, leader: Size, lead: Lead) -> Int {
  @first_bar - @score.position(leader, 0) - leads.distance(lead)
}

pub fn Meter.passage(self, stretch: Stretch) -> Passage {
  reference = stretch.lead.map(lead => {
    part = @prices.parts[@first_bar + stretch.start - leads.distance(lead)]
    Reference {
      part,
      shift: @shift(part, lead),
      borrowing: if leads.offset(lead) is some(offset) {
        :notes(notes.interval(offset))
      } else {
        :rhythm
      },
    }
  })

  Passage { start: stretch.start, end: stretch.end, reference }
}
