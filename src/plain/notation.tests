// Reads and writes a score as text, with one bar on each line:
//
//   # A heading
//
//   part Flute
//   r:4 F#5:8[mf][staccato] G5:8 A5~:2
//   A5:2. D5+F#5:4
import ./pitch { Pitch }
import ./score { Bars, Event, Part, Score, Tone, Vocabulary }
import ./tally { Tally }

pub table Problem | message: Str {
  not_utf8        | "the line isn't UTF-8"
  bar_before_part | "expected a line such as `part Flute` before the first bar"
  late_heading    | "a # line can only come before the first part. Use a [marking] here"
  cr_in_heading   | "a heading can't hold a carriage return. End each line with LF or CR LF"
  bad_name        | "expected a part's name, with no control characters"
  repeated_name   | "an earlier part has this name"
  bad_pitch       | "expected a pitch such as F#4, or r for a rest"
  missing_length  | "expected a colon and a length"
  bad_length      | "expected a length such as 4, 2. or 8/3"
  bad_marking     | "expected a marking such as [mf], with no control characters"
  missing_space   | "expected a space before the next note"
}

// Lines and columns count from 1, and columns count characters.
pub data Mistake { line: Int, column: Int, problem: Problem }

Mistake is Shown {
  fn text(self) -> Text { "line {@line}, column {@column}: {@problem.message}" }
}

// A mistake in one line, which was found with `unread` of its bytes still to go.
data Slip { problem: Problem, unread: Size }

pub const byte_order_mark = "\u{feff}"
const spaces = ascii_set(" \t")
const length_characters = ascii_set("0123456789./")

type Parser {
  heading: List<Text> = [],
  parts: List<Part> = [],
  names: Set<Text> = Set(),
  shapes: Tally<Tone> = Tally(),
  lengths: Tally<u8> = Tally(),
  marks: Tally<u8> = Tally(),
  // These two are only kept so that their memory is reused.
  bar: List<Event> = [],
  tones: List<Tone> = [],
}

pub fn parse(text: [u8]) -> Score fails Mistake {
  var parser = Parser {}, number = 0
  for whole_line in (text.strip_prefix(byte_order_mark) else text).split('\n') {
    number += 1
    line = whole_line.trim_end()
    parser.read_line(line.trim_start()) catch slip {
      column = 1 + line[..line.size - slip.unread].utf8_lossy().char_count()
      fail Mistake { line: number, column, problem: slip.problem }
    }
  }

  parser.finish()
}

fn slip(problem: Problem, unread: [u8]) -> Slip { Slip { problem, unread: unread.size } }

fn Parser.read_line(edit self, line: [u8]) fails Slip {
  text = line.utf8() else fail slip(:not_utf8, line)
  if text.is_empty() { return }
  if text.starts_with("#") {
    if not @parts.is_empty() { fail slip(:late_heading, line) }
    for at, byte in line {
      if byte == '\r' { fail slip(:cr_in_heading, line[at..]) }
    }

    @heading.push(text)
  } else if text.starts_with("part") and (line.size == 4 or spaces.has(line[4])) {
    name = text[4..].trim_start()
    if not is_part_name(name) { fail slip(:bad_name, name) }
    if @names.has(name) { fail slip(:repeated_name, name) }
    @names.add(name)
    @parts.push(Part { name, bars: Bars() })
  } else {
    if @parts.is_empty() { fail slip(:bar_before_part, line) }
    @read_bar(line)
  }
}

fn Parser.read_bar(edit self, line: [u8]) fails Slip {
  @bar.clear()
  var rest = line
  while not rest.is_empty() {
    (pitch, after_notes) = read_notes(rest, edit @tones)
    [':', ..] = after_notes else fail slip(:missing_length, after_notes)
    length_end = after_notes.skip(1, length_characters)
    length = after_notes[1..length_end]
    if not is_length(length) { fail slip(:bad_length, after_notes[1..]) }
    (marks, after_marks) = split_marks(after_notes[length_end..])
    if after_marks is ['[', ..] { fail slip(:bad_marking, after_marks) }
    if after_marks is [next, ..] and not spaces.has(next) { fail slip(:missing_space, after_marks) }

    @bar.push(Event {
      pitch,
      shape: @shapes.add(@tones),
      length: @lengths.add(length),
      marks: @marks.add(marks),
    })

    rest = after_marks[after_marks.skip(0, spaces)..]
  }

  @parts[@parts.size - 1].bars.push(@bar)
}

// Reads a rest, a note or a chord into `tones`. Returns its first pitch and the text after it.
fn read_notes(text: [u8], edit tones: List<Tone>) -> (Pitch?, [u8]) fails Slip {
  tones.clear()
  if text is ['r', ..] { return (none, text[1..]) }

  var first: Pitch? = none, rest = text
  loop {
    (note, after) = pitch.read(rest) else fail slip(:bad_pitch, rest)
    root = first else note
    first = root
    is_tied = after is ['~', ..]
    tones.push(Tone { interval: root.interval_to(note), is_tied })
    rest = after[Int(is_tied)..]
    if rest is not ['+', ..] { return (first, rest) }
    rest = rest[1..]
  }
}

// Splits the text after the well-formed markings that it starts with.
fn split_marks(text: [u8]) -> ([u8], [u8]) {
  var end: Size = 0
  while text[end..] is ['[', ..] and text[end..].find(']') is some(size) {
    words = text[end + 1..end + size]
    if words.is_empty() or words.has('[') or has_control_character(words) { break }
    end += size + 1
  }

  (text[..end], text[end..])
}

fn Parser.finish(take self) -> Score {
  shapes = @shapes.ranked()
  lengths = @lengths.ranked()
  marks = @marks.ranked()
  var parts = take @parts
  for edit part in parts {
    part.bars.edit_events((edit event) => {
      event.shape = shapes.new_ids[event.shape]
      event.length = lengths.new_ids[event.length]
      event.marks = marks.new_ids[event.marks]
    })
  }

  vocabulary = Vocabulary { shapes: shapes.items, lengths: lengths.items, marks: marks.items }
  Score { heading: @heading, vocabulary, parts }
}

fn has_control_character(text: [u8]) -> Bool { text.any(byte => byte < ' ' or byte == 0x7f) }

pub fn is_heading_line(line: Str) -> Bool {
  line.starts_with("#") and line == line.trim() and not line.has('\n')
}

pub fn is_marks(text: [u8]) -> Bool { split_marks(text).1.is_empty() }

pub fn is_part_name(name: Str) -> Bool {
  not name.is_empty() and name == name.trim() and not has_control_character(name)
}

// A length is a note value, then any dots, and then perhaps the size of the tuplet that it's in.
pub fn is_length(text: [u8]) -> Bool {
  (dotted, tuplet) = text.cut('/')
  if tuplet is some(size) {
    if size is [] | ['0', ..] | ['1'] or not size.all(byte => byte.is_digit()) { return false }
  }

  value = dotted[..dotted.find_or_end('.')]
  dotted[value.size..].all(byte => byte == '.')
    and value is "0" | "1" | "2" | "4" | "8" | "16" | "32" | "64" | "128" | "256"
}

// Writes a score in the standard layout, which has one space between notes, and a blank line before
// each part that isn't at the top.
pub fn write(heading: [Text], vocabulary: Vocabulary, parts: [Part]) -> List<u8> {
  var out = List<u8>()
  for line in heading { out.extend("{line}\n") }
  for part in parts {
    if not out.is_empty() { out.push('\n') }
    out.extend("part {part.name}\n")
    for bar in 0..part.bars.count() {
      for at, event in part.bars.at(bar) {
        if at > 0 { out.push(' ') }
        write_event(event, vocabulary, edit out)
      }

      out.push('\n')
    }
  }

  out
}

fn write_event(event: Event, vocabulary: Vocabulary, edit out: List<u8>) {
  if event.pitch is some(root) {
    for at, tone in vocabulary.shapes[event.shape] {
      if at > 0 { out.push('+') }
      (root.transposed(tone.interval) else panic("a chord's note has no spelling")).write(edit out)
      if tone.is_tied { out.push('~') }
    }
  } else {
    out.push('r')
  }

  out.push(':')
  out.extend(vocabulary.lengths[event.length])
  out.extend(vocabulary.marks[event.marks])
}
