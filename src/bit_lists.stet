// The codes in FORMAT.md, as lists of bits. Only proofs use these.
import ./pitch { Interval }

// The lowest `width` bits of a number, highest first.
pub spec fn binary(value: u64, width: Int) -> [Bool] {
  opaque

  claim result.size == max(width, 0)
  claim every k, bit in result { bit == (width - k <= 64 and has_bit(value, width - 1 - k)) }

  range_list(0, max(width, 0)).map(k => 0 < width - k <= 64 and has_bit(value, width - 1 - k))
}

// Numbers below 2 to this power all have the shortest code.
pub type Order = Int where 0 <= it <= 8

pub spec fn number_code(n: Int, order: Order) -> [Bool] {
  value = u64((n + (1 << order)).floor_mod(1 << 56))
  binary(value, 2 * value.bit_width() - order - 1)
}

pub spec fn signed_code(n: Int, order: Order) -> [Bool] {
  number_code(if n < 0 { -2 * n - 1 } else { 2 * n }, order)
}

pub spec fn interval_code(interval: Interval) -> [Bool] {
  octaves = (interval.steps + 3).floor_div(7)
  signed_code(octaves, 0)
    + signed_code(interval.steps - 7 * octaves, 0)
    + signed_code(interval.semitones - pitch.natural_key(interval.steps), 0)
}

// There are zeros after the last byte.
pub spec fn bit_at(bytes: [u8], position: Int) -> Bool {
  0 <= position < 8 * bytes.size and has_bit(bytes[position / 8], 7 - position % 8)
}

pub spec fn holds(bytes: [u8], position: Int, code: [Bool]) -> Bool {
  every k, bit in code { bit_at(bytes, position + k) == bit }
}
