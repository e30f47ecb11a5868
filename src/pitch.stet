// Pitches that keep their spelling, and the intervals between them.
//
// A pitch has both a place on the staff and a piano key. F#4 and Gb4 share a key but not a place,
// so they're different pitches, and an interval has to move both numbers.
must not panic

// Counts lines and spaces up from C0, as far as B9.
pub type Step = Int where 0 <= it < 70

// Counts sharps, or flats if it's negative.
pub type Accidental = Int where -2 <= it <= 2

// `key` counts semitones up from C0.
pub type Pitch { step: u8, key: i8 } where step < 70 and -2 <= Int(key) - natural_key(step) <= 2

pub const middle_c = Pitch.new(28, 0)

// The bound is far beyond any two pitches. It lets intervals be added without overflow.
pub type Distance = Int where -1000 <= it <= 1000

pub data Interval { steps: Distance, semitones: Distance }

pub const unison = Interval { steps: 0, semitones: 0 }

pub fn Interval.reversed(self) -> Interval { Interval { steps: -@steps, semitones: -@semitones } }

// Returns the semitones from a C to the white key that's this many steps above it, or below it.
pub fn natural_key(steps: Distance) -> Int { (12 * steps + 5).floor_div(7) }

pub fn Pitch.new(step: Step, accidental: Accidental) -> Pitch {
  claim result.staff_step() == step and result.accidental() == accidental

  Pitch { step: u8(step), key: i8(natural_key(step) + accidental) }
}

pub fn Pitch.staff_step(self) -> Step { @step }

pub fn Pitch.accidental(self) -> Accidental { Int(@key) - natural_key(@step) }

// Returns the one interval that leads from this pitch to the other.
pub fn Pitch.interval_to(self, other: Pitch) -> Interval {
  claim @transposed(result) == other

  Interval { steps: Int(other.step) - @step, semitones: Int(other.key) - @key }
}

// Returns none if the result is off the staff, or would need three sharps or flats. It's never
// respelled to fit.
pub fn Pitch.transposed(self, interval: Interval) -> Pitch? {
  claim if result is some(moved) { @leads_to(moved, interval) }
  claim every other: Pitch {
    if @leads_to(other, interval) { result == other }
  }

  step = try Step.of(@step + interval.steps)
  accidental = try Accidental.of(@key + interval.semitones - natural_key(step))
  Pitch.new(step, accidental)
}

// The other pitch sounds exactly that far away, and is on the line or space that the interval says.
pub spec fn Pitch.leads_to(self, other: Pitch, interval: Interval) -> Bool {
  other.piano_key() == @piano_key() + interval.semitones
    and other.staff_step() == @staff_step() + interval.steps
}

// Counts semitones up from C0, going only by the pitch's name.
spec fn Pitch.piano_key(self) -> Int {
  12 * (@staff_step() / 7) + [0, 2, 4, 5, 7, 9, 11][@staff_step() % 7] + @accidental()
}

// If a doubling takes a note to have been transposed by some interval, then transposing by that
// interval gives back its letter, its octave and its accidental, and no other spelling matches.
pub proof fn spelling_survives(leader: Pitch, written: Pitch, other: Pitch) {
  claim leader.transposed(leader.interval_to(written)) is some(restored)
    and restored.staff_step() == written.staff_step()
    and restored.accidental() == written.accidental()

  claim if leader.interval_to(other) == leader.interval_to(written) {
    other.staff_step() == written.staff_step() and other.accidental() == written.accidental()
  }
}

const letters = "CDEFGAB"

table accidental_text(accidental: Accidental) -> Str {
  -2   => "bb"
  -1   => "b"
  0    => ""
  1    => "#"
  else => "##"
}

// A pitch's name, such as F#4.
pub spec fn name(step: Int, accidental: Int) -> [u8] {
  claim 2 <= result.size <= 4

  sign: u8 = if accidental < 0 { 'b' } else { '#' }
  signs: [u8] = if accidental == 0 {
    []
  } else if accidental is 1 | -1 {
    [sign]
  } else {
    [sign, sign]
  }

  ["CDEFGAB"[step.floor_mod(7)]] + signs + ['0' + u8((step / 7).floor_mod(10))]
}

pub fn Pitch.write(self, edit out: List<u8>) {
  claim out == old out + name(@staff_step(), @accidental())

  out.push(letters[@staff_step() % 7])
  out.extend(accidental_text(@accidental()))
  out.push('0' + @step / 7)
}

// Reads the name that `text` starts with, and returns its pitch and the rest of the text.
pub fn read(text: [u8]) -> (Pitch, [u8])? {
  claim if result is some((found, rest)) {
    text == name(found.staff_step(), found.accidental()) + rest
  }

  claim every step: Step {
    every accidental: Accidental {
      if name(step, accidental).is_prefix_of(text) {
        result is some((found, _)) and found == Pitch.new(step, accidental)
      }
    }
  }

  [letter, ..] = text else return none
  if letter is not 'A'..='G' { return none }
  (accidental, octave_at): (Accidental, Int) = match text {
    [_, '#', '#', ..] => (2, 3)
    [_, '#', ..] => (1, 2)
    [_, 'b', 'b', ..] => (-2, 3)
    [_, 'b', ..] => (-1, 2)
    else => (0, 1)
  }

  digit = try text.get(octave_at)
  if digit is not '0'..='9' { return none }
  step = 7 * Int(digit - '0') + (Int(letter - 'A') + 5) % 7
  (Pitch.new(step, accidental), text[octave_at + 1..])
}
