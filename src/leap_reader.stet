// Reads the pitches that are written out in a part's bits, as leaps from the pitch before.
import ./bar_code { Melody, leap_order }
import ./bit_lists { binary, holds }
import ./codes { Malformed, Reader, shows, window_width }
import ./music { Word, is_note }
import ./notes { Note }
import ./script { Leap }
import ./singer { Singer, are_real }
import ./stops { too_large }

// Returns the leap whose code the bits start with, plus the width of that code, or 0 if there's
// none.
inline fn leap_in(bits: u16) -> u32 {
  claim result % 65536 <= 16 and (result == 0) == (result % 65536 == 0)

  width = 2 * bits.leading_zeros() + leap_order + 1
  if width > 13 { return 0 }
  number = Int(bits >> (16 - width)) - (1 << leap_order)
  steps = if number % 2 == 0 { number / 2 } else { -(number + 1) / 2 }
  if steps.abs() >= notes.step_count { return 0 }
  accidental = u32(bits >> (13 - width)) % 8
  if accidental < 4 {
    leap(steps, 0) + u32(width + 1)
  } else {
    leap(steps, accidental - 3) + u32(width + 3)
  }
}

inline fn leap(steps: Int, sharps: Int) -> Leap {
  (u32(7 * sharps) << 24) | (u32(u8.wrap(steps)) << 16)
}

// What follows a code makes no difference to it.
proof fn ignores_what_follows(bits: u16, other: u16) {
  spec spare = 16 - Int(leap_in(bits) % 65536)
  claim if leap_in(bits) != 0 and bits >> spare == other >> spare {
    leap_in(other) == leap_in(bits)
  }
}

spec fn leap_at(bytes: [u8], position: u64) -> u32 {
  leap_in(u16(Reader(bytes, position).peek() >> 48))
}

// The position after this many codes.
spec fn after_leaps(bytes: [u8], start: u64, count: Int) -> u64 {
  decreases count

  if count <= 0 { return start }
  position = after_leaps(bytes, start, count - 1)
  position +% u64(leap_at(bytes, position) % 65536)
}

// They're the leaps whose codes come one after another from `start` on.
spec fn are_at(leaps: [Leap], bytes: [u8], start: u64) -> Bool {
  every k, found in leaps {
    code = leap_at(bytes, after_leaps(bytes, start, k))
    code != 0 and found >> 16 == code >> 16
  }
}

// A pitch's code reads back as a leap to that very note, whatever came before it. So its accidental
// can't change on the way.
pub proof fn pitch_survives(bytes: [u8], position: u64, melody: Melody, note: Note) {
  require melody.is_real(),
    notes.is_real(note),
    holds(bytes, Int(position), melody.pitch_code(note))
  claim melody.moved_by(leap_at(bytes, position)) == note
  claim Int(leap_at(bytes, position) % 65536) == melody.pitch_code(note).size

  steps = Int(notes.step(note)) - melody.step
  sharps =
    ((Int(notes.fifth(note)) - melody.fifths[notes.letters[notes.step(note)]]) / 7).floor_mod(5)
  number = u64((if steps < 0 { -2 * steps - 1 } else { 2 * steps }) + 4)
  width = 2 * number.bit_width() - 3
  (accidental, more) = if sharps == 0 { (u64(0), 1) } else { (u64(3 + sharps), 3) }
  prove melody.pitch_code(note) == binary(number, width) + binary(accidental, more)
  prove melody.pitch_code(note) == binary((number << more) | accidental, width + more)
  window = Reader(bytes, position).peek()
  codes.top_of_window(window, bytes, Int(position), (number << more) | accidental, width + more)
  reads_its_code(u16(window >> 48), steps, sharps)
  fields_of_a_leap(steps, sharps, width + more)
}

// Suppose that the pitches of some events were written at `start`, and read back as leaps. Singing
// those gives each note its own pitch again.
pub proof fn pitches_survive(
  bytes: [u8],
  start: u64,
  written: [Word],
  singer: Singer,
  unsung: [Word],
) {
  decreases written.size

  spec code = singer.melody.pitches_code(written)

  require singer.melody.is_real(),
    are_real(written),
    holds(bytes, Int(start), code),
    Int(start) + code.size < 1 << 63
  require are_at(singer.leaps, bytes, start),
    singer.leaps.size >= singer.progress(unsung, written.size).leap_count
  require written.size <= unsung.size,
    every at, word in written { unsung[at] & is_note == word & is_note }

  claim every at, word in written {
    word & is_note == 0 or singer.next_note(singer.progress(unsung, at)) == music.note(word)
  }

  spec last = singer.progress(unsung, written.size)
  claim last.melody == singer.melody.after(written) and last.melody.is_real()
  claim Int(after_leaps(bytes, start, last.leap_count)) == Int(start) + code.size

  if written.last() is some(word) {
    earlier = written[..written.size - 1]
    so_far = singer.progress(unsung, earlier.size)

    pitches_survive(bytes, start, earlier, singer, unsung)
    if word & is_note != 0 {
      position = after_leaps(bytes, start, so_far.leap_count)
      pitch_survives(bytes, position, so_far.melody, music.note(word))
    }
  }
}

proof fn fields_of_a_leap(steps: Int, sharps: Int, width: Int) {
  require 0 <= sharps < 5, 0 <= width <= 16, -notes.step_count < steps < notes.step_count

  spec found = leap(steps, sharps) +% u32(width)
  claim found >> 24 == 7 * sharps
    and u8.wrap(found >> 16) == u8.wrap(steps)
    and found % 65536 == width
}

proof fn reads_its_code(bits: u16, steps: Int, sharps: Int) {
  require -notes.step_count < steps < notes.step_count, 0 <= sharps < 5

  spec number = u64((if steps < 0 { -2 * steps - 1 } else { 2 * steps }) + 4)
  spec code = if sharps == 0 { number << 1 } else { (number << 3) | u64(3 + sharps) }
  spec width = 2 * number.bit_width() - if sharps == 0 { 2 } else { 0 }

  require u64(bits) >> (16 - width) == code

  claim leap_in(bits) == leap(steps, sharps) + width
}

const short_width = 10

// A code that's too long for the table has a width that's too long for any window.
const too_long = u32(window_width + 1)

fn short_leap(pattern: Int) -> u32 {
  found = leap_in(u16.wrap(pattern) <<% (16 - short_width))
  if found != 0 and found % 65536 <= short_width { found } else { too_long }
}

type ShortLeaps { all: [u32; 1 << short_width] }
  claim every pattern, found in @all { found == short_leap(pattern) }

fn ShortLeaps.new() -> ShortLeaps {
  var all = [u32(0); 1 << short_width]
  for pattern in 0..all.size { all[pattern] = short_leap(pattern) }
  ShortLeaps { all }
}

const short_leaps = ShortLeaps()

inline fn look_up(window: u64) -> u32 {
  claim result == too_long
    or (result != 0 and result % 65536 <= short_width and result == leap_in(u16(window >> 48)))

  proof ignores_what_follows(u16(window >> 48) & 0xffc0, u16(window >> 48))
  short_leaps.all[Int(window >> (64 - short_width))]
}

// The table is right if the code that it finds is among the window's real bits.
proof fn found_in_the_window(window: u64, real: Int, bytes: [u8], position: u64) {
  spec found = look_up(window)
  claim if real <= window_width
      and shows(window, bytes, Int(position), real)
      and Int(found % 65536) <= real {
    found != 0
      and found == leap_at(bytes, position)
      and shows(window <<% (found % 64), bytes, Int(position) + found % 65536, real - found % 65536)
  }

  if real <= window_width
      and shows(window, bytes, Int(position), real)
      and Int(found % 65536) <= real {
    (width, whole) = (Int(found % 65536), Reader(bytes, position).peek())
    codes.top_of_window(window, bytes, Int(position), window >> (64 - width), width)
    codes.top_of_window(whole, bytes, Int(position), window >> (64 - width), width)
    same_top(window, whole, width)
    ignores_what_follows(u16(window >> 48), u16(whole >> 48))
    codes.shifted_window(window, bytes, Int(position), real, width)
  }
}

proof fn same_top(first: u64, second: u64, width: Int) {
  require 0 < width <= 16, first >> (64 - width) == second >> (64 - width)
  claim u16(first >> 48) >> (16 - width) == u16(second >> 48) >> (16 - width)
}

const group_size = 8

// Puts leaps for `count` pitches `at` a position.
pub inline fn read(edit reader: Reader, count: Size, edit leaps: List<Leap>, at: Size)
    fails Malformed {
  claim never panics except [too_large]
  claim if succeeds { has_read(old reader, reader, leaps, at, count) }
  claim every k in 0..min(at, old leaps.size) { leaps.get(k) == (old leaps)[k] }

  if 1 <= count <= group_size and at + group_size < leaps.size {
    width = read_group(reader, count, edit leaps[at..at + group_size])
    if width <= window_width { return reader.skip(width) }
  }

  reader.seek(read_slowly(reader, count, edit leaps, at))
}

spec fn has_read(start: Reader, end: Reader, leaps: [Leap], at: Size, count: Size) -> Bool {
  at + count < leaps.size
    and are_at(leaps[at..at + count], start.bytes, start.position)
    and end.position == after_leaps(start.bytes, start.position, count)
}

// Reads a whole group from one window, however many are wanted, which is quicker than a loop whose
// end can't be predicted. Returns the width of the first `count`, which are wrong if that's more
// than the window's.
inline fn read_group(reader: Reader, count: Size, edit group: [Leap]) -> Size {
  proved require 1 <= count <= group.size and group.size == group_size
  claim never panics
  claim begins_right(reader, group, count, result)

  var window = reader.peek(), last: Leap = 0
  for k in 0..group_size {
    spec width = Int(last % 65536)

    invariant width <= 58 * k and begins_right(reader, group, k, width)
    invariant k < count or begins_right(reader, group, count, group[count - 1] % 65536)
    invariant if width <= window_width and Int(reader.position) + width < 1 << 64 {
      shows(window, reader.bytes, Int(reader.position) + width, window_width - width)
    }

    proof found_in_the_window(
      window,
      window_width - width,
      reader.bytes,
      reader.position +% u64(width),
    )
    found = look_up(window)
    window = window <<% (found % 64)
    last = found +% last % 65536
    group[k] = last
  }

  group[count - 1] % 65536
}

spec fn begins_right(reader: Reader, group: [Leap], count: Size, width: Int) -> Bool {
  if width <= window_width and Int(reader.position) + width < 1 << 64 {
    count <= group.size
      and are_at(group[..count], reader.bytes, reader.position)
      and Int(after_leaps(reader.bytes, reader.position, count)) == Int(reader.position) + width
  } else {
    true
  }
}

// Returns the position after them.
simd fn read_slowly(start: Reader, count: Size, edit leaps: List<Leap>, at: Size) -> u64
    fails Malformed {
  claim never panics except [too_large]
  claim if succeeds {
    has_read(start, Reader(start.bytes, result), leaps, at, count)
  }

  claim every k in 0..min(at, old leaps.size) { leaps.get(k) == (old leaps)[k] }

  if at + count + group_size >= leaps.size { leaps.grow_to(at + count + 512, 0) }
  var reader = start
  for done in 0..count {
    window = reader.peek()
    var found = look_up(window)
    if found == too_long { found = leap_in(u16(window >> 48)) }
    if found == 0 { fail Malformed {} }
    reader.skip(found % 65536)
    leaps[at + done] = found
  }

  reader.position
}
