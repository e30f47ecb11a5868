// Codes of a few bits for small numbers and for intervals, highest bit first.
//
// Everything is written to a Sink, which either keeps the bits or only counts them. So a size is
// worked out by the very code that would write the file.
import ./bit_lists {
  Order, binary, bit_at, holds, holds_interval, interval_code, number_code, signed_code,
}
import ./pitch { Distance, Interval }
import ./stops { too_large }

// The bits don't describe a score.
pub data Malformed {}

pub type Width = Int where 0 <= it <= 56

// No count or position in a score can reach this, since no list is so long.
pub type Number = Int where 0 <= it < 1 << 54

pub trait Sink {
  // All that it has been given.
  bits(self) -> ProofOnly<List<Bool>>

  put(edit self, value: Size, width: Width)
    proved require value < 1 << width
    claim @bits() == (old self).bits() + binary(u64(value), width)
}

pub type Counter { pub readonly total: Int = 0, given: ProofOnly<List<Bool>> = proof_only([]) }
  claim @total == @given.size

pub fn Counter.new() -> Counter { Counter {} }

pub Counter is Sink {
  fn bits(self) -> ProofOnly<List<Bool>> { @given }

  fn put(edit self, value: Size, width: Width) {
    (@total, @given) = (@total + width, proof_only(@given + binary(u64(value), width)))
  }
}

// `pending` has the bits that aren't in `out` yet, at its bottom.
pub type Writer {
  out: List<u8> = [],
  pending: u64 = 0,
  pending_width: Int where 0 <= it < 32 = 0,
  given: ProofOnly<List<Bool>> = proof_only([]),
}
  claim @given.size == 8 * @out.size + @pending_width
  claim every at, bit in @given {
    bit
      == if at < 8 * @out.size { bit_at(@out, at) } else { has_bit(@pending, @given.size - 1 - at) }
  }

pub fn Writer.new() -> Writer { Writer {} }

pub Writer is Sink {
  fn bits(self) -> ProofOnly<List<Bool>> { @given }

  inline fn put(edit self, value: Size, width: Width) {
    if width <= 32 { @put_short(u64(value), width) } else { @put_long(u64(value), width) }
  }
}

inline fn Writer.put_short(edit self, value: u64, width: Width) {
  require width <= 32
  proved require value >> width == 0
  claim @given == old @given + binary(value, width)

  @pending = (@pending <<% width) | value
  prove every k in 0..64 {
    has_bit(@pending, k)
      == if k < width { has_bit(value, k) } else { has_bit(old @pending, k - width) }
  }

  total = @pending_width + width
  if total >= 32 { put_top(edit @out, @pending, total) }
  @pending_width = total % 32
  @given = proof_only(@given + binary(value, width))
}

// Adds four bytes, which start with the lowest `width` bits of `pending`.
inline fn put_top(edit out: List<u8>, pending: u64, width: Int) {
  proved require 0 < width < 64
  spec start = 8 * old out.size
  claim out.size == old out.size + 4
  claim every at in 0..start + min(width, 32) {
    bit_at(out, at)
      == if at < start { bit_at(old out, at) } else { has_bit(pending, start + width - 1 - at) }
  }

  out.put_be32(u32((pending <<% (64 - width)) >> 32))
}

fn Writer.put_long(edit self, value: u64, width: Width) {
  proved require width > 32 and value >> width == 0
  claim @given == old @given + binary(value, width)

  prove binary(value, width) == binary(value >> 32, width - 32) + binary(value & 0xffff_ffff, 32)
  @put_short(value >> 32, width - 32)
  @put_short(value & 0xffff_ffff, 32)
}

// In bits.
pub fn Writer.size(self) -> Size { 8 * @out.size + @pending_width }

// Takes back all but the first `size` bits.
pub fn Writer.truncate(edit self, size: Size) {
  require size <= @size()
  claim @bits() == (old self).bits()[..size]

  if size >= 8 * @out.size {
    @pending >>= @size() - size
  } else {
    @pending = u64(@out[size / 8]) >> (8 - size % 8)
    @out.truncate(size / 8)
  }

  (@pending_width, @given) = (size - 8 * @out.size, proof_only(@given[..size]))
}

// Pads the last byte with zeros.
pub fn Writer.finish(take self) -> List<u8> {
  claim holds(result, 0, (old self).bits()) and result.size == (old self).bits().size.ceil_div(8)

  size = @size().ceil_div(8)
  var out = take @out
  if @pending_width > 0 { put_top(edit out, @pending, @pending_width) }
  out.truncate(size)
  out
}

pub inline fn put_flag<S: Sink>(edit sink: S, flag: Bool) {
  claim sink.bits() == (old sink).bits() + [flag]

  sink.put(Int(flag), 1)
}

// Writes an exponential Golomb code: n + 2^order in binary, after a zero for each bit that it has
// beyond the fewest possible.
pub inline fn put_number<S: Sink>(edit sink: S, n: Number, order: Order = 0) {
  claim sink.bits() == (old sink).bits() + number_code(n, order)

  value = n + (1 << order)
  width = u64(value).bit_width()
  if width <= 16 { return sink.put(value, 2 * width - order - 1) }
  sink.put(0, width - order - 1)
  sink.put(value, width)
}

// Writes 0, -1, 1, -2… as the numbers 0, 1, 2, 3…
pub inline fn put_signed<S: Sink>(edit sink: S, n: Int, order: Order = 0) {
  claim sink.bits() == (old sink).bits() + signed_code(n, order)

  put_number(edit sink, if n < 0 { -2 * n - 1 } else { 2 * n }, order)
}

// Writes the octaves, the steps that are left, and how far the interval is from a major or perfect
// one. A unison takes 3 bits, and an octave takes 5.
pub fn put_interval<S: Sink>(edit sink: S, interval: Interval) {
  claim sink.bits() == (old sink).bits() + interval_code(interval)

  octaves = (interval.steps + 3).floor_div(7)
  put_signed(edit sink, octaves)
  put_signed(edit sink, interval.steps - 7 * octaves)
  put_signed(edit sink, interval.semitones - pitch.natural_key(interval.steps))
}

// How many of the bits that `peek` returns are sure to be real.
pub const window_width = 57

// It reads zeros once the bytes run out. No number can be made of those, so every loop soon fails
// or ends, and `expect_end` then notices.
pub type Reader { pub readonly bytes: [u8], pub readonly position: u64 }

pub fn Reader.new(bytes: [u8], position: u64 = 0) -> Reader { Reader { bytes, position } }

// The top `count` bits of the window are those at the position.
pub spec fn shows(window: u64, bytes: [u8], position: Int, count: Int) -> Bool {
  every k in 0..min(count, 64) { has_bit(window, 63 - k) == bit_at(bytes, position + k) }
}

pub proof fn top_of_window(window: u64, bytes: [u8], position: Int, value: u64, width: Width) {
  require width > 0, value >> width == 0, shows(window, bytes, position, width)
  claim holds(bytes, position, binary(value, width)) == (window >> (64 - width) == value)

  prove every k in 0..64 {
    has_bit(window >> (64 - width), k) == (k < width and bit_at(bytes, position + width - 1 - k))
  }
}

pub proof fn shifted_window(window: u64, bytes: [u8], position: Int, count: Int, width: Width) {
  require count <= 64, shows(window, bytes, position, count)
  claim shows(window <<% width, bytes, position + width, count - width)
}

// The code comes next.
pub spec fn Reader.is_at(self, code: [Bool]) -> Bool { holds(@bytes, Int(@position), code) }

pub spec fn Reader.has_read(self, earlier: Reader, code: [Bool]) -> Bool {
  earlier.is_at(code) and Int(@position) == Int(earlier.position) + code.size
}

// Returns a window on the next bits, with the first of them highest.
pub inline fn Reader.peek(self) -> u64 {
  claim shows(result, @bytes, Int(@position), window_width)

  at = Int(@position >> 3)
  word = if at + 8 <= @bytes.size { word_at(@bytes, at) } else { last_word(@bytes, at) }
  word <<% Int(@position & 7)
}

fn last_word(bytes: [u8], at: Int) -> u64 {
  require at >= 0
  claim shows(result, bytes, 8 * at, 64)

  var padded = [u8(0); 8]
  for k in 0..min(bytes.size - at, 8) { padded[k] = bytes[at + k] }
  word_at(padded, 0)
}

inline fn word_at(bytes: [u8], at: Int) -> u64 {
  claim shows(result, bytes, 8 * at, 64)

  bytes.load_be64(at)
}

pub inline fn Reader.skip(edit self, width: Size) {
  @position = @position.checked_add(u64(width)) else too_large()
}

pub inline fn Reader.seek(edit self, position: u64) { @position = position }

pub inline fn Reader.flag(edit self) -> Bool {
  claim @has_read(old self, [result])

  is_set = @peek() >> 63 == 1
  @skip(1)
  is_set
}

pub inline fn Reader.number(edit self, order: Order = 0) -> Number fails Malformed {
  claim never panics except [too_large]
  claim @position >= old @position
  claim @position <= old @position + 109
  claim if succeeds { @has_read(old self, number_code(result, order)) }
  claim every n: Number {
    if (old self).is_at(number_code(n, order)) { succeeds and result == n }
  }

  window = @peek()
  zeros = window.leading_zeros()
  width = zeros + order + 1
  prove every n: Number {
    if @is_at(number_code(n, order)) { u64(n + (1 << order)).bit_width() == width }
  } by {
    zeros_of_a_code(window, @bytes, Int(@position), n, order)
  }

  if width > 55 { fail Malformed {} }
  value = @after_zeros(window, zeros, width)
  Number.of(Int(value) - (1 << order)) else fail Malformed {}
}

proof fn zeros_of_a_code(window: u64, bytes: [u8], position: Int, n: Number, order: Order) {
  require shows(window, bytes, position, window_width),
    holds(bytes, position, number_code(n, order))

  spec zeros = u64(n + (1 << order)).bit_width() - order - 1
  claim window.leading_zeros() == zeros

  prove every k in 0..=zeros { number_code(n, order)[k] == (k == zeros) }

  bit_lists.highest_bit(window, zeros)
}

// Reads the window's leading zeros, and then a number of this width.
inline fn Reader.after_zeros(edit self, window: u64, zeros: Size, width: Width) -> u64 {
  proved require shows(window, @bytes, Int(@position), window_width)
    and zeros == window.leading_zeros()
    and zeros < width
  claim never panics except [too_large]
  claim result.bit_width() == width and @has_read(old self, binary(result, zeros + width))
  claim every value: u64 {
    if value >> width == 0 and (old self).is_at(binary(value, zeros + width)) { result == value }
  }

  @skip(zeros)
  rest = if zeros + width <= window_width { window <<% zeros } else { @peek() }
  prove shows(rest, @bytes, Int(@position), width) and has_bit(rest, 63)
  prove every value: u64 {
    if value >> width == 0 {
      (old self).is_at(binary(value, zeros + width)) == (rest >> (64 - width) == value)
    }
  } by {
    top_of_window(rest, @bytes, Int(@position), value, width)
  }

  @skip(width)
  rest >> (64 - width)
}

pub inline fn Reader.signed(edit self, order: Order = 0) -> Int fails Malformed {
  claim never panics except [too_large]
  claim @position >= old @position
  claim if succeeds {
    -(1 << 53) <= result < 1 << 53 and @has_read(old self, signed_code(result, order))
  }

  claim every n: i32 {
    if (old self).is_at(signed_code(n, order)) { succeeds and result == n }
  }

  n = @number(order)
  if n % 2 == 0 { n / 2 } else { -(n / 2) - 1 }
}

const short_width = 11

type ShortDistance = i16 where -1000 <= it <= 1000

// An interval, and the width of its code. That's 0 if there's no such code.
data ShortInterval { width: u8 = 0, steps: ShortDistance = 0, semitones: ShortDistance = 0 }

inline fn ShortInterval.interval(self) -> Interval {
  Interval { steps: @steps, semitones: @semitones }
}

spec fn ShortInterval.starts(self, pattern: Size) -> Bool {
  opaque

  code = interval_code(@interval())
  @width == 0 or (@width == code.size and code.is_prefix_of(binary(u64(pattern), short_width)))
}

fn ShortInterval.new(pattern: Size) -> ShortInterval {
  require pattern < 1 << short_width
  claim result.starts(pattern)

  bytes = (u16(pattern) << (16 - short_width)).be_bytes()
  prove every k in 0..short_width {
    bit_at(bytes, k) == has_bit(u64(pattern), short_width - 1 - k)
  }

  var reader = Reader(bytes)
  (interval, is_usual) = reader.any_interval() catch _ { return ShortInterval {} }
  if reader.position > short_width or not is_usual { return ShortInterval {} }
  ShortInterval {
    width: u8(reader.position),
    steps: i16(interval.steps),
    semitones: i16(interval.semitones),
  }
}

// What each pattern of bits starts with.
type ShortIntervals { all: List<ShortInterval> } where all.size == 1 << short_width
  claim every pattern, short in @all { short.starts(pattern) }

fn ShortIntervals.new() -> ShortIntervals {
  var all = List<ShortInterval>()
  for next in 0..1 << short_width { all.push(ShortInterval(next)) }

  ShortIntervals { all }
}

const short_intervals = ShortIntervals()

pub inline fn Reader.interval(edit self) -> Interval fails Malformed {
  claim never panics except [too_large]
  claim @position >= old @position

  // An interval's code reads back as that very interval, so an augmented fourth never becomes a
  // diminished fifth.
  claim every written: Interval {
    if (old self).is_at(interval_code(written)) {
      succeeds and result == written and @has_read(old self, interval_code(written))
    }
  }

  window = @peek()
  pattern = window >> (64 - short_width)
  short = short_intervals.all[Int(pattern)]
  if short.width == 0 { return @any_interval().0 }
  proof top_of_window(window, @bytes, Int(@position), pattern, short_width)
  prove @is_at(interval_code(short.interval()))
  prove every written: Interval {
    if @is_at(interval_code(written)) { written == short.interval() }
  } by {
    bit_lists.one_interval(@bytes, Int(@position), written, short.interval())
  }

  @skip(short.width)
  short.interval()
}

// Also returns whether it's written as `put_interval` would write it.
inline fn Reader.any_interval(edit self) -> (Interval, Bool) fails Malformed {
  claim never panics except [too_large]
  claim @position >= old @position
  claim if succeeds and result.1 { @has_read(old self, interval_code(result.0)) }
  claim every written: Interval {
    if (old self).is_at(interval_code(written)) { succeeds and result == (written, true) }
  }

  prove every written: Interval {
    @is_at(interval_code(written)) == holds_interval(@bytes, Int(@position), written)
  }

  octaves = @signed()
  more_steps = @signed()
  steps = Distance.of(7 * octaves + more_steps) else fail Malformed {}
  semitones = Distance.of(pitch.natural_key(steps) + @signed()) else fail Malformed {}
  (Interval { steps, semitones }, -3 <= more_steps <= 3)
}

// Fails unless all that's left is the padding of the last byte.
pub fn Reader.expect_end(self) fails Malformed {
  if @position.ceil_div(8) != u64(@bytes.size) or @peek() != 0 { fail Malformed {} }
}
