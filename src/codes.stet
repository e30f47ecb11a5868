// Codes of a few bits for small numbers and for intervals, highest bit first.
//
// Everything is written to a Sink, which either keeps the bits or only counts them. So a size is
// worked out by the very code that would write the file.
import ./bit_lists { Order, binary, bit_at, holds, interval_code, number_code, signed_code }
import ./pitch { Distance, Interval }
import ./stops { too_large }

// The bits don't describe a score.
pub data Malformed {}

pub type Width = Int where 0 <= it <= 56

// No count or position in a score can reach this, since no list is so long.
pub type Number = Int where 0 <= it < 1 << 54

pub trait Sink {
  // All that it has been given.
  bits(self) -> ProofOnly<List<Bool>>

  put(edit self, value: Size, width: Width)
    proved require value < 1 << width
    claim @bits() == (old self).bits() + binary(u64(value), width)
}

pub type Counter { pub readonly total: Int = 0, given: ProofOnly<List<Bool>> = proof_only([]) }
  claim @total == @given.size

pub fn Counter.new() -> Counter { Counter {} }

pub Counter is Sink {
  fn bits(self) -> ProofOnly<List<Bool>> { @given }

  fn put(edit self, value: Size, width: Width) {
    (@total, @given) = (@total + width, proof_only(@given + binary(u64(value), width)))
  }
}

// `pending` has the bits that aren't in `out` yet, at its bottom.
pub type Writer {
  out: List<u8> = [],
  pending: u64 = 0,
  pending_width: Int where 0 <= it < 32 = 0,
  given: ProofOnly<List<Bool>> = proof_only([]),
}
  claim @given.size == 8 * @out.size + @pending_width
  claim every at, bit in @given {
    bit
      == if at < 8 * @out.size { bit_at(@out, at) } else { has_bit(@pending, @given.size - 1 - at) }
  }

pub fn Writer.new() -> Writer { Writer {} }

pub Writer is Sink {
  fn bits(self) -> ProofOnly<List<Bool>> { @given }

  inline fn put(edit self, value: Size, width: Width) {
    if width <= 32 { @put_short(u64(value), width) } else { @put_long(u64(value), width) }
  }
}

inline fn Writer.put_short(edit self, value: u64, width: Width) {
  require width <= 32
  proved require value >> width == 0
  claim @given == old @given + binary(value, width)

  @pending = (@pending <<% width) | value
  prove every k in 0..64 {
    has_bit(@pending, k)
      == if k < width { has_bit(value, k) } else { has_bit(old @pending, k - width) }
  }

  total = @pending_width + width
  if total >= 32 { put_top(edit @out, @pending, total) }
  @pending_width = total % 32
  @given = proof_only(@given + binary(value, width))
}

// Adds four bytes, which start with the lowest `width` bits of `pending`.
inline fn put_top(edit out: List<u8>, pending: u64, width: Int) {
  proved require 0 < width < 64
  spec start = 8 * old out.size
  claim out.size == old out.size + 4
  claim every at in 0..start + min(width, 32) {
    bit_at(out, at)
      == if at < start { bit_at(old out, at) } else { has_bit(pending, start + width - 1 - at) }
  }

  out.put_be32(u32((pending <<% (64 - width)) >> 32))
}

fn Writer.put_long(edit self, value: u64, width: Width) {
  proved require width > 32 and value >> width == 0
  claim @given == old @given + binary(value, width)

  prove binary(value, width) == binary(value >> 32, width - 32) + binary(value & 0xffff_ffff, 32)
  @put_short(value >> 32, width - 32)
  @put_short(value & 0xffff_ffff, 32)
}

// In bits.
pub fn Writer.size(self) -> Size { 8 * @out.size + @pending_width }

// Takes back all but the first `size` bits.
pub fn Writer.truncate(edit self, size: Size) {
  require size <= @size()
  claim @bits() == (old self).bits()[..size]

  if size >= 8 * @out.size {
    @pending >>= @size() - size
  } else {
    @pending = u64(@out[size / 8]) >> (8 - size % 8)
    @out.truncate(size / 8)
  }

  (@pending_width, @given) = (size - 8 * @out.size, proof_only(@given[..size]))
}

// Pads the last byte with zeros.
pub fn Writer.finish(take self) -> List<u8> {
  claim holds(result, 0, (old self).bits()) and result.size == (old self).bits().size.ceil_div(8)

  size = @size().ceil_div(8)
  var out = take @out
  if @pending_width > 0 { put_top(edit out, @pending, @pending_width) }
  out.truncate(size)
  out
}

pub inline fn put_flag<S: Sink>(edit sink: S, flag: Bool) {
  claim sink.bits() == (old sink).bits() + [flag]

  sink.put(Int(flag), 1)
}

// Writes an exponential Golomb code: n + 2^order in binary, after a zero for each bit that it has
// beyond the fewest possible.
pub inline fn put_number<S: Sink>(edit sink: S, n: Number, order: Order = 0) {
  claim sink.bits() == (old sink).bits() + number_code(n, order)

  value = n + (1 << order)
  width = u64(value).bit_width()
  if width <= 16 { return sink.put(value, 2 * width - order - 1) }
  prove number_code(n, order) == binary(0, width - order - 1) + binary(u64(value), width)
  sink.put(0, width - order - 1)
  sink.put(value, width)
}

// Writes 0, -1, 1, -2… as the numbers 0, 1, 2, 3…
pub inline fn put_signed<S: Sink>(edit sink: S, n: Int, order: Order = 0) {
  claim sink.bits() == (old sink).bits() + signed_code(n, order)

  put_number(edit sink, if n < 0 { -2 * n - 1 } else { 2 * n }, order)
}

// Writes the octaves, the steps that are left, and how far the interval is from a major or perfect
// one. A unison takes 3 bits, and an octave takes 5.
pub fn put_interval<S: Sink>(edit sink: S, interval: Interval) {
  claim sink.bits() == (old sink).bits() + interval_code(interval)

  octaves = (interval.steps + 3).floor_div(7)
  put_signed(edit sink, octaves)
  put_signed(edit sink, interval.steps - 7 * octaves)
  put_signed(edit sink, interval.semitones - pitch.natural_key(interval.steps))
}

// How many of the bits that `peek` returns are sure to be real.
pub const window_width = 57

// It reads zeros once the bytes run out. No number can be made of those, so every loop soon fails
// or ends, and `expect_end` then notices.
pub type Reader { bytes: [u8], pub readonly position: u64 }

pub fn Reader.new(bytes: [u8], position: u64 = 0) -> Reader { Reader { bytes, position } }

// Returns a window on the next bits, with the first of them highest.
pub inline fn Reader.peek(self) -> u64 {
  at = Int(@position >> 3)
  word = if at + 8 <= @bytes.size { @bytes.load_be64(at) } else { last_word(@bytes, at) }
  word <<% Int(@position & 7)
}

fn last_word(bytes: [u8], at: Int) -> u64 {
  require at >= 0

  if at < bytes.size { bytes[at..].load_le64_padded().swap_bytes() } else { 0 }
}

pub inline fn Reader.skip(edit self, width: Size) {
  @position = @position.checked_add(u64(width)) else too_large()
}

pub inline fn Reader.seek(edit self, position: u64) { @position = position }

pub inline fn Reader.unsigned(edit self, width: Width) -> Size {
  value = Size(@peek() >> 8 >> (56 - width))
  @skip(width)
  value
}

pub inline fn Reader.flag(edit self) -> Bool { @unsigned(1) == 1 }

pub inline fn Reader.number(edit self, order: Order = 0) -> Number fails Malformed {
  claim never panics except [too_large]
  claim @position >= old @position
  claim @position <= old @position + 109

  window = @peek()
  zeros = window.leading_zeros()
  width = zeros + order + 1
  if zeros + width <= 54 {
    @skip(zeros + width)
    return Number(Int(window >> (64 - zeros - width)) - (1 << order))
  }

  if width > 55 { fail Malformed {} }
  @skip(zeros)
  Number.of(@unsigned(width) - (1 << order)) else fail Malformed {}
}

pub inline fn Reader.signed(edit self, order: Order = 0) -> Int fails Malformed {
  n = @number(order)
  (n / 2) ^ -(n % 2)
}

// Makes a table of what `read` gives for each pattern of `width` bits, along with how many of them
// it read. That's 0, beside `nothing`, if it failed or needed more.
pub fn short_codes<T: Copy + Owned>(
  width: Width,
  nothing: T,
  read: fn(edit Reader) -> T fails Malformed,
) -> List<(u8, T)> {
  List.filled_by(1 << width, pattern => {
    bytes = (u64(pattern) << (64 - width)).be_bytes()
    var reader = Reader(bytes)
    value = read(edit reader) catch _ { return (0, nothing) }
    if reader.position <= u64(width) { (u8(reader.position), value) } else { (0, nothing) }
  })
}

const short_interval_width = 11

type ShortDistance = i16 where -1000 <= it <= 1000

data ShortInterval { steps: ShortDistance = 0, semitones: ShortDistance = 0 }

const short_intervals = short_codes(short_interval_width, ShortInterval {}, (edit reader) => {
  interval = reader.any_interval()
  ShortInterval { steps: i16(interval.steps), semitones: i16(interval.semitones) }
})

pub inline fn Reader.interval(edit self) -> Interval fails Malformed {
  claim never panics except [too_large]
  claim @position >= old @position

  (width, short) = short_intervals[Int(@peek() >> (64 - short_interval_width))]
  if width == 0 { return @any_interval() }
  @skip(width)
  Interval { steps: short.steps, semitones: short.semitones }
}

inline fn Reader.any_interval(edit self) -> Interval fails Malformed {
  octaves = @signed()
  steps = Distance.of(7 * octaves + @signed()) else fail Malformed {}
  semitones = Distance.of(pitch.natural_key(steps) + @signed()) else fail Malformed {}
  Interval { steps, semitones }
}

// Fails unless all that's left is the padding of the last byte.
pub fn Reader.expect_end(self) fails Malformed {
  if @position.ceil_div(8) != u64(@bytes.size) or @peek() != 0 { fail Malformed {} }
}
