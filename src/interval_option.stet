// The interval that `--up` or `--down` asks for.
must not panic

import ./pitch { Interval }

pub type BadOption = both | unknown_interval(option: Text)

BadOption is Shown {
  fn text(self) -> Text {
    match self {
      :both => "--up and --down can't be used together"
      :unknown_interval(option) =>
        "{option} has to be one of P1 A1 m2 M2 m3 M3 P4 A4 d5 P5 m6 M6 m7 M7, with 7 added to the"
          + " number for each octave more, up to {max_number}"
    }
  }
}

// Returns none if neither option was given.
pub fn parse(up: Text?, down: Text?) -> Interval? fails BadOption {
  match (up, down) {
    (none, none) => none
    (some(name), none) => named(name) else fail :unknown_interval("--up")
    (none, some(name)) => named(name)?.reversed() else fail :unknown_interval("--down")
    (some(_), some(_)) => fail :both
  }
}

const max_number = 29

// Reads a name such as M2 or P11, as an interval that leads up.
fn named(name: [u8]) -> Interval? {
  if name is not [_, '1'..='9', ..] { return none }
  number = try name[1..].parse_digits(10)
  if not (1 <= number <= max_number) { return none }
  steps = Int(number) - 1
  Interval { steps, semitones: 12 * (steps / 7) + try semitones(name[0], steps % 7 + 1) }
}

// The intervals within an octave.
table semitones(quality: u8, number: Int) -> Int? {
  'P' | 1 => 0
  'A' | 1 => 1
  'm' | 2 => 1
  'M' | 2 => 2
  'm' | 3 => 3
  'M' | 3 => 4
  'P' | 4 => 5
  'A' | 4 => 6
  'd' | 5 => 6
  'P' | 5 => 7
  'm' | 6 => 8
  'M' | 6 => 9
  'm' | 7 => 10
  'M' | 7 => 11
  _   | _ => none
}
