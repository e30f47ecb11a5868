// Codes of a few bits for small numbers and for intervals, highest bit first.
//
// Everything is written to a Sink, which either keeps the bits or only counts them. So the size
// that the planner compares is worked out by the very code that later writes the file.
import cursor/bits
import ./pitch { Distance, Interval }

// The bits don't describe a score.
pub data Malformed {}

pub type Width = Int where 0 <= it <= 56

// Numbers below 2 to this power all have the shortest code.
pub type Order = Int where 0 <= it <= 8

// No count or position in a score can reach this, since no list is so long.
pub type Number = Int where 0 <= it < 1 << 54

pub trait Sink { put(edit self, value: Size, width: Width) }

pub type Counter { pub readonly total: Int = 0 }

pub fn Counter.new() -> Counter { Counter {} }

pub Counter is Sink {
  fn put(edit self, _value: Size, width: Width) { @total += width }
}

pub type Writer { out: bits.Writer = bits.Writer() }

pub fn Writer.new() -> Writer { Writer {} }

pub Writer is Sink {
  fn put(edit self, value: Size, width: Width) {
    if width > 32 { @out.put(value >> 32, width - 32) }
    @out.put(value, min(width, 32))
  }
}

// Pads the last byte with zeros.
pub fn Writer.finish(take self) -> List<u8> { (take @out).finish() }

pub inline fn put_flag<S: Sink>(edit sink: S, flag: Bool) { sink.put(Int(flag), 1) }

// Writes an exponential Golomb code: n + 2^order in binary, after a zero for each bit that it has
// beyond the fewest possible.
pub inline fn put_number<S: Sink>(edit sink: S, n: Number, order: Order = 0) {
  value = n + (1 << order)
  width = u64(value).bit_width()
  sink.put(0, width - order - 1)
  sink.put(value, width)
}

// Writes 0, -1, 1, -2… as the numbers 0, 1, 2, 3…
pub inline fn put_signed<S: Sink>(edit sink: S, n: Int, order: Order = 0) {
  put_number(edit sink, if n < 0 { -2 * n - 1 } else { 2 * n }, order)
}

// Writes the octaves, the steps that are left, and how far the interval is from a major or perfect
// one. A unison takes 3 bits, and an octave takes 5.
pub fn put_interval<S: Sink>(edit sink: S, interval: Interval) {
  octaves = (interval.steps + 3).floor_div(7)
  put_signed(edit sink, octaves)
  put_signed(edit sink, interval.steps - 7 * octaves)
  put_signed(edit sink, interval.semitones - pitch.natural_key(interval.steps))
}

pub type Reader { input: bits.Reader }

pub fn Reader.new(bytes: [u8]) -> Reader { Reader { input: bits.reader(bytes) } }

pub inline fn Reader.unsigned(edit self, width: Width) -> Size fails Malformed {
  @input.unsigned(width) catch _ { fail Malformed {} }
}

pub inline fn Reader.flag(edit self) -> Bool fails Malformed { @unsigned(1) == 1 }

pub inline fn Reader.number(edit self, order: Order = 0) -> Number fails Malformed {
  width = order + (@input.unary() catch _ { fail Malformed {} })
  if width > 54 { fail Malformed {} }
  Number.of((1 << width) + @unsigned(width) - (1 << order)) else fail Malformed {}
}

pub inline fn Reader.signed(edit self, order: Order = 0) -> Int fails Malformed {
  n = @number(order)
  if n % 2 == 1 { -(n + 1) / 2 } else { n / 2 }
}

pub fn Reader.interval(edit self) -> Interval fails Malformed {
  octaves = @signed()
  steps = Distance.of(7 * octaves + @signed()) else fail Malformed {}
  semitones = Distance.of(pitch.natural_key(steps) + @signed()) else fail Malformed {}
  Interval { steps, semitones }
}

// Fails unless all that's left is the padding of the last byte.
pub fn Reader.expect_end(edit self) fails Malformed {
  if @input.align() != 0 or @input.remaining() > 0 { fail Malformed {} }
}
