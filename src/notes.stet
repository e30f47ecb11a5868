// Pitches as 16-bit numbers, so that transposing one is a single addition.
//
// The low byte is the step on the staff. The high byte is the place on the line of fifths, which
// runs from Fbb to B##, and so keeps F# apart from Gb.
must not panic

import ./pitch { Interval, Pitch }

// It's only a pitch if it `is_valid`.
pub type Note = u16

// What an interval adds to a note. The addition wraps, so that it can lead down as well as up.
pub type Offset = u16

pub const step_count = 70
pub const fifth_count = 35

// F, C, G, D, A, E or B, as on the line of fifths.
pub type Letter = u8 where it < 7

// The letter of each step, and the fifth of each letter's white key.
pub const letters: List<Letter> = List.filled_by(256, n => Letter(u8((2 * n + 1) % 7)))
pub const naturals: [u8; 7] = [14, 15, 16, 17, 18, 19, 20]

pub const middle_c = of(pitch.middle_c)

// Its step and its fifth are of the same letter.
pub inline fn is_real(note: Note) -> Bool {
  is_valid(note) and fifth(note) % 7 == letters[step(note)]
}

pub fn of(written: Pitch) -> Note {
  claim is_real(result)

  step = written.staff_step()
  new(u8(step), u8(7 * (written.accidental() + 2) + (2 * step + 1) % 7))
}

pub inline fn new(step: u8, fifth: u8) -> Note { u16(step) + 256 * u16(fifth) }

pub inline fn step(note: Note) -> u8 { u8(note % 256) }

pub inline fn fifth(note: Note) -> u8 { u8(note / 256) }

pub inline fn is_valid(note: Note) -> Bool { note % 256 < step_count and note < 256 * fifth_count }

pub inline fn fifths(interval: Interval) -> Int { 7 * interval.semitones - 12 * interval.steps }

pub inline fn offset(interval: Interval) -> Offset { offset_by(interval.steps, fifths(interval)) }

// A move that's too far for any two pitches gets an offset that takes them all off the staff.
pub inline fn offset_by(more_steps: Int, more_fifths: Int) -> Offset {
  if -step_count < more_steps < step_count and -fifth_count < more_fifths < fifth_count {
    u16.wrap(more_steps + 256 * more_fifths)
  } else {
    step_count
  }
}

// Undoes `offset`, for the difference between two notes.
pub inline fn interval(difference: Offset) -> Interval {
  steps = Int(i8.wrap(difference))
  more_fifths = (Int(i16.wrap(difference)) - steps) / 256
  Interval { steps, semitones: (more_fifths + 12 * steps) / 7 }
}

pub inline fn transposed(note: Note, by_offset: Offset) -> Note { note +% by_offset }

pub proof fn stays_on_the_staff(note: Note, more_steps: Int, more_fifths: Int) {
  claim if is_valid(note) {
    is_valid(transposed(note, offset_by(more_steps, more_fifths)))
      == (0 <= step(note) + more_steps < step_count
        and 0 <= fifth(note) + more_fifths < fifth_count)
  }
}

pub proof fn stays_real(note: Note, by_interval: Interval) {
  spec moved = transposed(note, offset(by_interval))

  require is_real(note), is_valid(moved)

  claim is_real(moved)

  prove step(moved) == step(note) + by_interval.steps
  prove fifth(moved) == fifth(note) + fifths(by_interval)
  prove fifth(moved) % 7 == (2 * Int(step(moved)) + 1) % 7
}

proof fn place_of(written: Pitch) {
  spec key = pitch.natural_key(written.staff_step()) + written.accidental()
  claim step(of(written)) == written.staff_step()
  claim fifth(of(written)) == 15 + 7 * key - 12 * written.staff_step()
}

// Adding an interval's offset gives the very pitch that transposing does, and no other pitch has
// that number. If the pitch can't be spelled, it gives no pitch at all.
pub fn offset_transposes(leader: Pitch, by_interval: Interval, other: Pitch) -> Bool {
  claim result

  moved = transposed(of(leader), offset(by_interval))
  proof stays_on_the_staff(of(leader), by_interval.steps, fifths(by_interval))
  proof place_of(leader)
  proof place_of(other)
  interval(of(other) -% of(leader)) == leader.interval_to(other)
    and is_valid(moved) == (leader.transposed(by_interval) is not none)
    and (moved == of(other)) == (leader.transposed(by_interval) == other)
}
