// Turns a script's leaps into pitches.
import masks
import ./music { Word, block_size }
import ./notes
import ./script { Leap }
import ./stops { out_of_step }

// A part's previous step, and the last fifth that each letter had. They start as naturals.
pub data Melody {
  leaps: [Leap],  // those still to be played
  step: u8 = notes.step(notes.middle_c),
  fifths: [u8; 7] = notes.naturals,
}

// Accidentals go around in a cycle, from a double sharp to a double flat.
const cycled: List<u8> = List.filled_by(512, fifth => u8(fifth % notes.fifth_count))

spec fn only_changes_notes(earlier: [Word], later: [Word], start: Int) -> Bool {
  later.size == earlier.size and every at, word in later {
    word & 0xffff == earlier[at] & 0xffff and (at >= start or word == earlier[at])
  }
}

// Gives pitches to the events from `start` up to `end`, after those from `heard` on were borrowed.
pub simd fn Melody.resume(edit self, edit words: [Word], heard: Size, start: Size, end: Size) {
  proved require start <= end and end + block_size <= words.size
  claim never panics except [out_of_step]
  claim only_changes_notes(old words, words, start)

  @hear(words, heard, start)

  var step = u32(@step), played: Size = 0, first = start
  while first < end {
    invariant first >= start
      and played <= @leaps.size
      and only_changes_notes(old words, words, start)

    edit block = words[first..first + block_size + 1]
    var left = notes_in(block[..block_size], end - first)
    if left.count_ones() > @leaps.size - played { out_of_step() }
    leaps = @leaps[played..][..left.count_ones()]
    spec unplayed = block
    for leap in leaps {
      invariant only_changes_notes(unplayed, block, 0)

      step = (step + (leap >> 16)) % 256
      edit fifth = @fifths[notes.letters[step]]
      fifth = cycled[u32(fifth) + (leap >> 24)]
      edit word = block[left.trailing_zeros()]
      word = (word & 0xffff) | ((step | (u32(fifth) << 8)) << 16)
      left &= left -% 1
    }

    played += leaps.size
    first += block_size
  }

  (@step, @leaps) = (u8(step), @leaps[played..])
}

// Finds the last note with each letter, a block at a time.
inline fn Melody.hear(edit self, words: [Word], start: Size, end: Size) {
  proved require end + block_size <= words.size
  claim never panics

  var first = start
  while first < end {
    block = words[first..first + block_size]
    all_notes = notes_in(block, end - first)
    first += block_size
    if all_notes == 0 { continue }

    @step = notes.step(music.note(block[31 - all_notes.leading_zeros()]))

    // The first of these stands for a letter that isn't in the block.
    var fifths = [u8(0); 1 + block_size], row = [u8(0); block_size]
    for k in 0..block_size { row[k] = u8(block[k] >> 24) }
    for k in 0..block_size { fifths[1 + k] = row[k] }
    for k in 0..block_size { row[k] = letter_of(row[k]) }
    for letter in 0..7 {
      fifths[0] = @fifths[letter]
      places = masks.bitmask_x32(k => row[k] == u8(letter)) & all_notes
      @fifths[letter] = fifths[32 - places.leading_zeros()]
    }
  }
}

// It's `fifth % 7` for a real note, but bytes have no vector division.
inline fn letter_of(fifth: u8) -> u8 {
  below_21 = min(fifth, fifth -% 21)
  min(below_21, min(below_21 -% 7, below_21 -% 14))
}

// Has a bit for each note among the block's first `count` events.
inline fn notes_in(block: [Word], count: Size) -> u32 {
  require block.size == block_size, count > 0

  masks.bitmask_x32(k => i32.wrap(block[k] <<% 31) < 0)
    & (u32.max_value() >> max(block_size - count, 0))
}
