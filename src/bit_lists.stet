// The codes in FORMAT.md, as lists of bits. Only proofs use these.
import ./pitch { Interval }

// The lowest `width` bits of a number, highest first.
pub spec fn binary(value: u64, width: Int) -> [Bool] {
  opaque

  claim result.size == max(width, 0)
  claim every k, bit in result { bit == (width - k <= 64 and has_bit(value, width - 1 - k)) }

  range_list(0, max(width, 0)).map(k => 0 < width - k <= 64 and has_bit(value, width - 1 - k))
}

// Numbers below 2 to this power all have the shortest code.
pub type Order = Int where 0 <= it <= 8

pub spec fn number_code(n: Int, order: Order) -> [Bool] {
  value = u64((n + (1 << order)).floor_mod(1 << 56))
  binary(value, 2 * value.bit_width() - order - 1)
}

spec fn zigzag(n: Int) -> Int {
  if n < 0 { -2 * n - 1 } else { 2 * n }
}

pub spec fn signed_code(n: Int, order: Order) -> [Bool] { number_code(zigzag(n), order) }

pub spec fn interval_code(interval: Interval) -> [Bool] {
  (octaves, steps, excess) = parts_of(interval)
  signed_code(octaves, 0) + signed_code(steps, 0) + signed_code(excess, 0)
}

// There are zeros after the last byte.
pub spec fn bit_at(bytes: [u8], position: Int) -> Bool {
  0 <= position < 8 * bytes.size and has_bit(bytes[position / 8], 7 - position % 8)
}

pub spec fn holds(bytes: [u8], position: Int, code: [Bool]) -> Bool {
  every k, bit in code { bit_at(bytes, position + k) == bit }
}

// The three numbers in an interval's code.
spec fn parts_of(interval: Interval) -> (Int, Int, Int) {
  octaves = (interval.steps + 3).floor_div(7)
  (octaves, interval.steps - 7 * octaves, interval.semitones - pitch.natural_key(interval.steps))
}

pub spec fn holds_interval(bytes: [u8], position: Int, interval: Interval) -> Bool {
  (octaves, steps, excess) = parts_of(interval)
  second = position + signed_code(octaves, 0).size
  holds(bytes, position, signed_code(octaves, 0))
    and holds(bytes, second, signed_code(steps, 0))
    and holds(bytes, second + signed_code(steps, 0).size, signed_code(excess, 0))
}

// No interval's code starts with another's.
pub proof fn one_interval(bytes: [u8], position: Int, first: Interval, second: Interval) {
  require holds(bytes, position, interval_code(first)),
    holds(bytes, position, interval_code(second))
  claim first == second

  (octaves, steps, excess) = parts_of(first)
  other = parts_of(second)
  middle = position + signed_code(octaves, 0).size
  one_signed(bytes, position, i32(octaves), i32(other.0))
  one_signed(bytes, middle, i32(steps), i32(other.1))
  one_signed(bytes, middle + signed_code(steps, 0).size, i32(excess), i32(other.2))
}

proof fn one_signed(bytes: [u8], position: Int, first: i32, second: i32) {
  require holds(bytes, position, signed_code(first, 0)),
    holds(bytes, position, signed_code(second, 0))
  claim first == second

  (a, b) = (u64(zigzag(first) + 1), u64(zigzag(second) + 1))
  prove every k in 0..a.bit_width() { signed_code(first, 0)[k] == (k == a.bit_width() - 1) }
  prove every k in 0..b.bit_width() { signed_code(second, 0)[k] == (k == b.bit_width() - 1) }
  shorter = min(a.bit_width(), b.bit_width())
  prove signed_code(first, 0)[shorter - 1] == signed_code(second, 0)[shorter - 1]
  prove a.bit_width() == b.bit_width()
  prove every k in 0..shorter {
    signed_code(first, 0)[2 * shorter - 2 - k] == signed_code(second, 0)[2 * shorter - 2 - k]
      and has_bit(a, k) == has_bit(b, k)
  }

  prove every k in 0..64 { has_bit(a, k) == has_bit(b, k) }
  same_bits(a, b)
}

pub proof fn same_bits(first: u64, second: u64) {
  claim if every k in 0..64 { has_bit(first, k) == has_bit(second, k) } { first == second } by bits
}

pub proof fn highest_bit(word: u64, zeros: Int) {
  require 0 <= zeros < 64, has_bit(word, 63 - zeros)
  require every k in 0..64 { k <= 63 - zeros or not has_bit(word, k) }
  claim word.leading_zeros() == zeros by bits
}
