// Reads a score from text, with one bar on each line:
//
//   # A heading
//
//   part Flute
//   r:4 F#5:8[mf][staccato] G5:8 A5~:2
//   A5:2. D5+F#5:4
import ./kinds { Kind, Kinds }
import ./music { Events, Layout, Music, Stave, kinds_in_a_word }
import ./notes
import ./pitch { Pitch }
import ./score { Score, Tone, Vocabulary }
import ./tally { Tally }

pub table Problem | message: Str {
  not_utf8        | "the line isn't UTF-8"
  bar_before_part | "expected a line such as `part Flute` before the first bar"
  late_heading    | "a # line can only come before the first part. Use a [marking] here"
  bad_name        | "expected a part's name, with no control characters"
  repeated_name   | "an earlier part has this name"
  bad_pitch       | "expected a pitch such as F#4, or r for a rest"
  missing_length  | "expected a colon and a length"
  bad_length      | "expected a length such as 4, 2. or 8/3"
  bad_marking     | "expected a marking such as [mf], with no control characters"
  missing_space   | "expected a space before the next note"
}

// Lines and columns count from 1, and columns count characters.
pub data Mistake { line: Int, column: Int, problem: Problem }

Mistake is Shown {
  fn text(self) -> Text { "line {@line}, column {@column}: {@problem.message}" }
}

// A mistake in one line, which was found with `unread` of its bytes still to go.
data Slip { problem: Problem, unread: Size }

pub const byte_order_mark = "\u{feff}"
const spaces = ascii_set(" \t")
const length_characters = ascii_set("0123456789./")

type Parser {
  heading: List<Text> = [],
  heads: List<Size> = [],
  ends: List<Size> = [],
  events: Events = Events { words: [] },
  kinds: Kinds = Kinds(),
  names: Set<Text> = Set(),
  shapes: Tally<Tone> = Tally(),
  lengths: Tally<u8> = Tally(),
  marks: Tally<u8> = Tally(),
  tones: List<Tone> = [],  // only kept so that its memory is reused
}

pub fn parse(text: [u8]) -> Score fails Mistake {
  var parser = Parser {}, number = 0
  for whole_line in (text.strip_prefix(byte_order_mark) else text).split('\n') {
    number += 1
    line = whole_line.trim_end()
    parser.read_line(line.trim_start()) catch slip {
      column = 1 + line[..line.size - slip.unread].utf8_lossy().char_count()
      fail Mistake { line: number, column, problem: slip.problem }
    }
  }

  parser.finish()
}

fn slip(problem: Problem, unread: [u8]) -> Slip { Slip { problem, unread: unread.size } }

fn Parser.read_line(edit self, line: [u8]) fails Slip {
  text = line.utf8() else fail slip(:not_utf8, line)
  if text.is_empty() { return }
  if text.starts_with("#") {
    if not @heads.is_empty() { fail slip(:late_heading, line) }
    @heading.push(text)
  } else if text.starts_with("part") and (line.size == 4 or spaces.has(line[4])) {
    name = text[4..].trim_start()
    if not is_part_name(name) { fail slip(:bad_name, name) }
    if @names.has(name) { fail slip(:repeated_name, name) }
    @names.add(name)
    @heads.push(@ends.size)
    @ends.push(@events.words.size)
  } else {
    if @heads.is_empty() { fail slip(:bar_before_part, line) }
    @read_bar(line)
  }
}

fn Parser.read_bar(edit self, line: [u8]) fails Slip {
  var rest = line
  while not rest.is_empty() {
    (first, after_notes) = read_notes(rest, edit @tones)
    [':', ..] = after_notes else fail slip(:missing_length, after_notes)
    length_end = after_notes.skip(1, length_characters)
    length = after_notes[1..length_end]
    if not is_length(length) { fail slip(:bad_length, after_notes[1..]) }
    (marks, after_marks) = split_marks(after_notes[length_end..])
    if after_marks is ['[', ..] { fail slip(:bad_marking, after_marks) }
    if after_marks is [next, ..] and not spaces.has(next) { fail slip(:missing_space, after_marks) }

    kind = @kinds.id(Kind {
      shape: @shapes.add(@tones),
      length: @lengths.add(length),
      marks: @marks.add(marks),
    })

    if kind >= kinds_in_a_word or not @events.kind_groups.is_empty() {
      @events.kind_groups.grow_to(@events.words.size, 0)
      @events.kind_groups.push(kind / kinds_in_a_word)
    }

    // A note that's borrowed from a rest is measured from middle C.
    note = notes.of(first else pitch.middle_c)
    @events.words.push(music.with_note(music.word_for(kind, music.flags_for(@tones)), note))
    rest = after_marks[after_marks.skip(0, spaces)..]
  }

  @ends.push(@events.words.size)
}

// Reads a rest, a note or a chord into `tones`. Returns its first pitch and the text after it.
fn read_notes(text: [u8], edit tones: List<Tone>) -> (Pitch?, [u8]) fails Slip {
  tones.clear()
  if text is ['r', ..] { return (none, text[1..]) }

  var first: Pitch? = none, rest = text
  loop {
    (note, after) = pitch.read(rest) else fail slip(:bad_pitch, rest)
    root = first else note
    first = root
    is_tied = after is ['~', ..]
    tones.push(Tone { interval: root.interval_to(note), is_tied })
    rest = after[Int(is_tied)..]
    if rest is not ['+', ..] { return (first, rest) }
    rest = rest[1..]
  }
}

// Splits the text after the well-formed markings that it starts with.
fn split_marks(text: [u8]) -> ([u8], [u8]) {
  var end: Size = 0
  while text[end..] is ['[', ..] and text[end..].find(']') is some(size) {
    words = text[end + 1..end + size]
    if words.is_empty() or words.has('[') or has_control_character(words) { break }
    end += size + 1
  }

  (text[..end], text[end..])
}

fn Parser.finish(take self) -> Score {
  shapes = @shapes.ranked()
  lengths = @lengths.ranked()
  marks = @marks.ranked()
  var kinds = copy @kinds.all
  for edit kind in kinds[1..] {
    kind = Kind {
      shape: shapes.new_ids[kind.shape],
      length: lengths.new_ids[kind.length],
      marks: marks.new_ids[kind.marks],
    }
  }

  staves = List.filled_by(@heads.size, part => Stave {
    head: @heads[part],
    bar_count: (@heads.get(part + 1) else @ends.size) - @heads[part] - 1,
  })

  @events.words.grow_by(music.block_size, 0)
  bars = Music { layout: Layout { staves, ends: take @ends }, events: take @events, kinds }
  vocabulary = Vocabulary { shapes: shapes.items, lengths: lengths.items, marks: marks.items }
  Score { heading: @heading, names: @names.keys(), vocabulary, music: bars }
}

fn has_control_character(text: [u8]) -> Bool { text.any(byte => byte < ' ' or byte == 0x7f) }

pub fn is_heading_line(line: Str) -> Bool {
  line.starts_with("#") and line == line.trim() and not line.has('\n')
}

pub fn is_marks(text: [u8]) -> Bool { split_marks(text).1.is_empty() }

pub fn is_part_name(name: Str) -> Bool {
  not name.is_empty() and name == name.trim() and not has_control_character(name)
}

// A length is a note value, then any dots, and then perhaps the size of the tuplet that it's in.
pub fn is_length(text: [u8]) -> Bool {
  (dotted, tuplet) = text.cut('/')
  if tuplet is some(size) {
    if size is [] | ['0', ..] | ['1'] or not size.all(byte => byte.is_digit()) { return false }
  }

  value = dotted[..dotted.find_or_end('.')]
  dotted[value.size..].all(byte => byte == '.')
    and value is "0" | "1" | "2" | "4" | "8" | "16" | "32" | "64" | "128" | "256"
}
