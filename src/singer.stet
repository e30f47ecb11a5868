// Turns a script's leaps into pitches.
import masks
import ./bar_code { Melody }
import ./music { Word, block_size, is_note }
import ./notes { Note }
import ./script { Leap }
import ./stops { out_of_step }

// `leaps` has those that are still to be sung.
pub data Singer { leaps: [Leap], melody: Melody = Melody {} }

// How far singing has got: the melody so far, and the number of leaps that it took.
pub spec data Progress { melody: Melody, leap_count: Int }

// Each note among the first `count` events takes the next leap.
pub spec fn Singer.progress(self, words: [Word], count: Int) -> Progress {
  decreases count
  claim result.leap_count >= 0

  if count <= 0 { return Progress { melody: @melody, leap_count: 0 } }
  so_far = @progress(words, count - 1)
  if count > words.size or words[count - 1] & is_note == 0 { return so_far }
  Progress { melody: so_far.melody.hearing(@next_note(so_far)), leap_count: so_far.leap_count + 1 }
}

pub spec fn Singer.next_note(self, so_far: Progress) -> Note {
  so_far.melody.moved_by(@leaps.get(so_far.leap_count) else 0)
}

// `sung` is `words`, with pitches for the notes among its first `count`.
spec fn Singer.sings(self, words: [Word], count: Int, sung: [Word]) -> Bool {
  sung.size == words.size and every at, word in words {
    sung[at]
      == if at < count and word & is_note != 0 {
        music.with_note(word, @next_note(@progress(words, at)))
      } else {
        word
      }
  }
}

// Gives pitches to the first `count` events.
pub simd fn Singer.sing(edit self, edit words: [Word], count: Size) {
  proved require count + block_size <= words.size
  claim never panics except [out_of_step]
  spec last = (old self).progress(old words, count)
  claim (old self).sings(old words, count, words)
  claim @melody == last.melody
    and last.leap_count <= old @leaps.size
    and @leaps == (old @leaps)[last.leap_count..]

  var step = u32(@melody.step), sung: Size = 0, first: Size = 0
  while first < count {
    spec reached = (old self).progress(old words, min(first, count))

    invariant (old self).sings(old words, min(first, count), words) and sung <= @leaps.size
    invariant step == reached.melody.step
      and @melody.fifths == reached.melody.fifths
      and sung == reached.leap_count

    var left = notes_in(words[first..first + block_size], count - first)
    if left.count_ones() > @leaps.size - sung { out_of_step() }
    leaps = @leaps[sung..][..left.count_ones()]
    spec end = min(first + block_size, count)
    proof rests_change_nothing(old self, old words, first, min(first + left.trailing_zeros(), end))
    for number, leap in leaps {
      spec next = min(first + left.trailing_zeros(), end)
      spec so_far = (old self).progress(old words, next)

      invariant left.count_ones() == leaps.size - number
        and marks_notes(left, old words, first, next, end)
      invariant (old self).sings(old words, next, words)
      invariant step == so_far.melody.step
        and @melody.fifths == so_far.melody.fifths
        and sung + number == so_far.leap_count

      prove has_bit32(left, left.trailing_zeros())
      note = take_leap(edit step, edit @melody.fifths, leap)
      edit word = words[first..first + block_size + 1][left.trailing_zeros()]
      word = music.with_note(word, note)
      left = without_lowest(left)
      proof rests_change_nothing(
        old self,
        old words,
        next + 1,
        min(first + left.trailing_zeros(), end),
      )
    }

    sung += leaps.size
    first += block_size
  }

  (@melody.step, @leaps) = (u8(step), @leaps[sung..])
}

// The mask is for the block at `first`, and has a bit for each note from `start` up to `end`.
spec fn marks_notes(mask: u32, words: [Word], first: Size, start: Int, end: Int) -> Bool {
  end <= words.size and every at in first..first + block_size {
    has_bit32(mask, at - first) == (start <= at < end and words[at] & is_note != 0)
  }
}

proof fn rests_change_nothing(singer: Singer, words: [Word], start: Int, end: Int) {
  require 0 <= start <= end <= words.size, every at in start..end { words[at] & is_note == 0 }
  claim singer.progress(words, end) == singer.progress(words, start)
}

inline fn without_lowest(mask: u32) -> u32 {
  claim mask == 0 or result.count_ones() == mask.count_ones() - 1
  claim mask == 0 or result.trailing_zeros() > mask.trailing_zeros()
  claim every k in 0..32 {
    has_bit32(result, k) == (has_bit32(mask, k) and k != mask.trailing_zeros())
  }

  mask & (mask -% 1)
}

// Accidentals go around in a cycle, from a double sharp to a double flat.
const cycled: List<u8> = List.filled_by(512, fifth => u8(fifth % notes.fifth_count))

inline fn take_leap(edit step: u32, edit fifths: [u8; 7], leap: Leap) -> Note {
  proved require step < 256
  spec earlier = Melody { step: u8(old step), fifths: old fifths }
  claim never panics
  claim result == earlier.moved_by(leap)
  claim step == notes.step(result) and fifths == earlier.hearing(result).fifths

  step = (step + (leap >> 16)) % 256
  edit fifth = fifths[notes.letters[step]]
  fifth = cycled[u32(fifth) + (leap >> 24)]
  notes.new(u8(step), fifth)
}

pub spec fn are_real(words: [Word]) -> Bool {
  every word in words { word & is_note == 0 or notes.is_real(music.note(word)) }
}

// Hears the first `count` events, which were borrowed.
pub simd fn Singer.hear(edit self, words: [Word], count: Size) {
  proved require count + block_size <= words.size
  claim never panics

  // It comes to expect the same accidentals as the writer did.
  claim if are_real(words[..count]) { @melody == (old @melody).after(words[..count]) }

  var first: Size = 0
  while first < count {
    invariant if are_real(words[..count]) {
      @melody == (old @melody).after(words[..min(first, count)])
    }

    spec end = min(first + block_size, count)
    proof heard_in_two(old @melody, words[..first], words[first..end])
    hear_block(edit @melody, words[first..first + block_size], count - first)
    first += block_size
  }
}

proof fn heard_in_two(melody: Melody, first: [Word], second: [Word]) {
  claim melody.after(first + second) == melody.after(first).after(second)
}

// Finds the last note with each letter.
inline fn hear_block(edit melody: Melody, block: [Word], count: Size) {
  require block.size == block_size, count > 0
  spec heard = block[..min(count, block_size)]
  claim never panics
  claim if are_real(heard) { melody == (old melody).after(heard) }

  all_notes = notes_in(block, count)
  proof last_step(old melody, heard, last_of(all_notes))
  if all_notes == 0 { return }

  melody.step = notes.step(music.note(block[last_of(all_notes)]))

  // The first of these stands for a letter that isn't in the block.
  var fifths = [u8(0); 1 + block_size], row = [u8(0); block_size]
  for k in 0..block_size { row[k] = notes.fifth(music.note(block[k])) }
  for k in 0..block_size { fifths[1 + k] = row[k] }
  for k in 0..block_size { row[k] = letter_of(row[k]) }
  for letter in 0..7 {
    invariant if are_real(heard) {
      every each_letter in 0..7 {
        melody.fifths[each_letter]
          == if each_letter < letter {
            (old melody).after(heard).fifths[each_letter]
          } else {
            (old melody).fifths[each_letter]
          }
      }
    }

    fifths[0] = melody.fifths[letter]
    places = masks.bitmask_x32(k => row[k] == u8(letter)) & all_notes
    prove if are_real(heard) {
      every k, word in heard { has_bit32(places, k) == has_letter(word, letter) }
    }

    proof last_fifth(old melody, heard, letter, last_of(places))
    melody.fifths[letter] = fifths[1 + last_of(places)]
  }
}

// Returns the position of the highest bit, or -1.
inline fn last_of(mask: u32) -> Int {
  claim -1 <= result < 32 and if result < 0 { mask == 0 } else { has_bit32(mask, result) }
  claim every k in 0..32 { k <= result or not has_bit32(mask, k) }

  31 - mask.leading_zeros()
}

spec fn has_letter(word: Word, letter: Int) -> Bool {
  word & is_note != 0 and notes.letters[notes.step(music.note(word))] == letter
}

proof fn last_step(melody: Melody, words: [Word], last: Int) {
  require every at, word in words { at <= last or word & is_note == 0 }
  claim if last < 0 { melody.after(words) == melody }
  claim if 0 <= last < words.size and words[last] & is_note != 0 {
    melody.after(words).step == notes.step(music.note(words[last]))
  }
}

proof fn last_fifth(melody: Melody, words: [Word], letter: Int, last: Int) {
  require 0 <= letter < 7

  spec is_last = every at, word in words { at <= last or not has_letter(word, letter) }
  spec fifth = melody.after(words).fifths[letter]
  claim if is_last and last < 0 { fifth == melody.fifths[letter] }
  claim if is_last and 0 <= last < words.size and has_letter(words[last], letter) {
    fifth == notes.fifth(music.note(words[last]))
  }
}

// Bytes have no vector division.
inline fn letter_of(fifth: u8) -> u8 {
  claim if fifth < notes.fifth_count { result == fifth % 7 }

  below_21 = min(fifth, fifth -% 21)
  min(below_21, min(below_21 -% 7, below_21 -% 14))
}

// Has a bit for each note among the block's first `count` events.
inline fn notes_in(block: [Word], count: Size) -> u32 {
  require block.size == block_size, count > 0
  claim every k in 0..block_size {
    has_bit32(result, k) == (k < count and block[k] & is_note != 0)
  }

  masks.bitmask_x32(k => i32.wrap(block[k] <<% 31) < 0)
    & (u32.max_value() >> max(block_size - count, 0))
}
