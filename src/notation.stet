// Reads a score from text, with one bar on each line:
//
//   # A heading
//
//   part Flute
//   r:4 F#5:8[mf][staccato] G5:8 A5~:2
//   A5:2. D5+F#5:4
import ./glossary { Glossary, reach }
import ./kinds { Kind, Kinds }
import ./music { Events, Word, kinds_in_a_word }
import ./notes
import ./pitch { Pitch }
import ./score { Tone }
import ./tally { Tally }

pub table Problem | message: Str {
  not_utf8        | "the line isn't UTF-8"
  bar_before_part | "expected a line such as `part Flute` before the first bar"
  late_heading    | "a # line can only come before the first part. Use a [marking] here"
  cr_in_heading   | "a heading can't hold a carriage return. End each line with LF or CR LF"
  bad_name        | "expected a part's name, with no control characters"
  repeated_name   | "an earlier part has this name"
  bad_pitch       | "expected a pitch such as F#4, or r for a rest"
  missing_length  | "expected a colon and a length"
  bad_length      | "expected a length such as 4, 2. or 8/3"
  bad_marking     | "expected a marking such as [mf], with no control characters"
  missing_space   | "expected a space before the next note"
}

// Lines and columns count from 1, and columns count characters.
pub data Mistake { line: Int, column: Int, problem: Problem }

Mistake is Shown {
  fn text(self) -> Text { "line {@line}, column {@column}: {@problem.message}" }
}

// A mistake in one line, which was found with `unread` of its bytes still to go.
data Slip { problem: Problem, unread: Size }

pub const byte_order_mark = "\u{feff}"
const spaces = ascii_set(" \t")
const length_characters = ascii_set("0123456789./")

// Some whole lines of a score, with its own numbering of bars, events and kinds. `ends` is as in a
// Layout, and `heads` has the position in it of each part that starts here.
pub data Piece {
  heading: List<Text> = [],
  names: Set<Text> = Set(),
  heads: List<Size> = [],
  ends: List<Size> = [],
  events: Events = Events { words: [] },
  kinds: Kinds = Kinds(),
  shapes: Tally<Tone> = Tally(),
  lengths: Tally<u8> = Tally(),
  marks: Tally<u8> = Tally(),
}

// Each bar but a head has some of the events, in order, and the heading has no CR.
pub spec fn Piece.is_sound(self) -> Bool {
  @events.are_all_of(@kinds.all.size)
    and are_bars(@ends, @heads, @events.words.size)
    and every line in @heading { not line.has('\r') }
}

pub spec fn are_bars(ends: [Size], heads: [Size], event_count: Int) -> Bool {
  music.rises(heads, 0, heads.size)
    and (every head in heads { head < ends.size })
    and every bar, end in ends {
      end <= event_count and (heads.has(bar) or end > if bar == 0 { 0 } else { ends[bar - 1] })
    }
}

pub spec fn Piece.starts_with_a_part(self) -> Bool { @heads.size > 0 and @heads[0] == 0 }

type Parser {
  is_in_part: Bool,
  piece: Piece = Piece {},
  glossary: Glossary = Glossary(),
  tones: List<Tone> = [],  // only kept so that its memory is reused
}

spec fn Parser.is_sound(self) -> Bool {
  @piece.is_sound() and @glossary.is_all_of(@piece.kinds.all.size)
}

// It has only added events and bars to `earlier`.
spec fn Parser.extends(self, earlier: Piece) -> Bool {
  @is_sound()
    and adds_bars(earlier.ends, earlier.events.words.size, @piece.ends, @piece.events.words.size)
}

// The new bars end in order, among the new events.
spec fn adds_bars(earlier: [Size], first_event: Int, later: [Size], event_count: Int) -> Bool {
  first_event <= event_count
    and earlier.is_prefix_of(later)
    and music.rises(later, earlier.size, later.size)
    and every bar in earlier.size..later.size { first_event < later[bar] <= event_count }
}

// `is_in_part` says whether a part has begun before this text.
pub fn read(text: [u8], is_in_part: Bool) -> Piece fails Mistake {
  claim if succeeds { result.is_sound() }
  claim if succeeds {
    is_in_part or result.ends.is_empty() or result.starts_with_a_part()
  }

  var parser = Parser { is_in_part }, at: Size = 0

  // An event takes at least four bytes, with the space after it.
  parser.piece.events.words.reserve(text.size / 4 + 1)
  parser.piece.ends.reserve(text.size / 16)
  while at < text.size {
    invariant is_in_part
      or if parser.is_in_part {
        parser.piece.starts_with_a_part()
      } else {
        parser.piece.ends.is_empty()
      }

    if parser.is_in_part { at += parser.read_known_bars(text[at..]) }
    whole_line = text[at..].cut('\n').0
    line = whole_line.trim_end()
    parser.read_line(line.trim_start()) catch slip {
      column = 1 + line[..line.size - slip.unread].utf8_lossy().char_count()
      fail Mistake {
        line: 1 + text[..at].count(byte => byte == '\n'),
        column,
        problem: slip.problem,
      }
    }

    at += whole_line.size + 1
  }

  parser.piece.count_kinds()
  take parser.piece
}

// Reads bars for as long as they're in the standard layout, apart from a CR before the LF, and
// returns how many bytes those take. It leaves any other line to `read_line`, and those near the
// end.
simd fn Parser.read_known_bars(edit self, text: [u8]) -> Size {
  proved require @is_sound()
  claim @is_sound()

  (first_bar, first_event) = (@piece.ends.size, @piece.events.words.size)
  var at: Size = 0
  while at + reach <= text.size and @piece.events.kind_groups.is_empty() {
    invariant @extends(old @piece)

    at += read_known_events(
      @glossary,
      text[at..],
      edit @piece.events.words,
      edit @piece.ends,
      proof_only(@piece.kinds.all.size),
    )
    at += @learn_event(text[at..]) else break
  }

  // This takes back the events of a line that wasn't finished.
  line_start = if text[..at].find_last('\n') is some(end) { end + 1 } else { 0 }
  event_count = @piece.ends[first_bar..].last() else first_event
  @piece.events.words.truncate(event_count)
  @piece.events.kind_groups.truncate(event_count)
  line_start
}

// Events are gathered in batches of this many, since a bar's end can be stored without a branch
// there.
const batch_size = 128

spec fn are_known(words: [Word], count: Int, kind_count: Int) -> Bool {
  count <= words.size and every at in 0..count { 0 < music.low_kind(words[at]) < kind_count }
}

// Reads events up to the first that isn't in the glossary, and returns how many bytes they take.
inline fn read_known_events(
  known: Glossary,
  text: [u8],
  edit words: List<Word>,
  edit ends: List<Size>,
  kind_count: ProofOnly<Size>,
) -> Size {
  proved require known.is_all_of(kind_count) and are_known(words, words.size, kind_count)
  claim are_known(words, words.size, kind_count)
    and adds_bars(old ends, old words.size, ends, words.size)

  var rest = text, batch = [u32(0); batch_size], batch_ends = [u8(0); 256]
  loop {
    var count: u8 = 0, bar_count: u8 = 0
    while count < batch_size and rest.size >= reach {
      invariant every bar in 0..bar_count {
        0 < batch_ends[bar] <= count
          and every earlier in 0..bar { batch_ends[earlier] < batch_ends[bar] }
      }

      (word, size) = known.find(rest[..reach]) else break
      var gap = 1
      if (u32(rest[size]) ^ ' ') * (u32(rest[size]) ^ '\n') != 0 {
        if rest[size..] is not ['\r', '\n', ..] { break }
        gap = 2
      }

      batch[count] = word
      count += 1
      batch_ends[bar_count] = count
      bar_count += u8(rest[size] != ' ')
      rest = rest[size + gap..]
    }

    for bar, end in batch_ends[..bar_count] {
      invariant adds_bars(
        old ends,
        old words.size,
        ends,
        words.size + if bar == 0 { 0 } else { Int(batch_ends[bar - 1]) },
      )

      ends.push(words.size + end)
    }

    words.extend(batch[..count])
    if count < batch_size { return text.size - rest.size }
  }
}

// Reads one event and the space or the line ending after it, and returns how many bytes they take.
// It may have added the event even if it returns none.
fn Parser.learn_event(edit self, text: [u8]) -> Size? {
  proved require @is_sound()
  claim @extends(old @piece)

  if text.size < reach { return none }
  rest = @read_event(text) catch _ { return none }
  size = text.size - rest.size
  gap = match rest {
    [' ' | '\n', ..] => 1
    ['\r', '\n', ..] => 2
    else => return none
  }

  _ = try text[..size].utf8()
  words = @piece.events.words

  // The glossary only has room for a word, which may no longer say what kind an event is.
  if @piece.events.kind_groups.is_empty() {
    @glossary.add(text[..reach], size, words[words.size - 1])
  }

  if rest[0] != ' ' { @piece.ends.push(words.size) }
  size + gap
}

fn slip(problem: Problem, unread: [u8]) -> Slip { Slip { problem, unread: unread.size } }

fn Parser.read_line(edit self, line: [u8]) fails Slip {
  proved require @is_sound()
  claim if succeeds {
    @is_sound() and (old @piece.heads).is_prefix_of(@piece.heads)
  }

  claim if succeeds and old @is_in_part { @is_in_part }
  claim if succeeds and not old @is_in_part and (old @piece.ends).is_empty() {
    if @is_in_part { @piece.starts_with_a_part() } else { @piece.ends.is_empty() }
  }

  text = line.utf8() else fail slip(:not_utf8, line)
  if text.is_empty() { return }
  if text.starts_with("#") {
    if @is_in_part { fail slip(:late_heading, line) }
    if text.find('\r') is some(at) { fail slip(:cr_in_heading, line[at..]) }
    @piece.heading.push(text)
  } else if text.starts_with("part") and (line.size == 4 or spaces.has(line[4])) {
    name = text[4..].trim_start()
    if not is_part_name(name) { fail slip(:bad_name, name) }
    if @piece.names.has(name) { fail slip(:repeated_name, name) }
    @piece.names.add(name)
    @is_in_part = true
    @piece.heads.push(@piece.ends.size)
    @piece.ends.push(@piece.events.words.size)
  } else {
    if not @is_in_part { fail slip(:bar_before_part, line) }
    @read_bar(line)
  }
}

fn Parser.read_bar(edit self, line: [u8]) fails Slip {
  proved require @is_sound() and not line.is_empty()
  claim if succeeds { @is_sound() }

  var rest = line
  while not rest.is_empty() {
    after = @read_event(rest)
    if after is [next, ..] and not spaces.has(next) { fail slip(:missing_space, after) }
    rest = after[after.skip(0, spaces)..]
  }

  @piece.ends.push(@piece.events.words.size)
}

// Adds the event that the text starts with, and returns the rest of the text.
fn Parser.read_event(edit self, text: [u8]) -> [u8] fails Slip {
  from text
  proved require @is_sound()
  claim @is_sound() and @piece.events.words.size == old @piece.events.words.size + Int(succeeds)

  (first, after_notes) = read_notes(text, edit @tones)
  [':', ..] = after_notes else fail slip(:missing_length, after_notes)
  length_end = after_notes.skip(1, length_characters)
  length = after_notes[1..length_end]
  if not is_length(length) { fail slip(:bad_length, after_notes[1..]) }
  (marks, after_marks) = split_marks(after_notes[length_end..])
  if after_marks is ['[', ..] { fail slip(:bad_marking, after_marks) }

  kind = @piece.kinds.id(Kind {
    shape: @piece.shapes.add(@tones, count: 0),
    length: @piece.lengths.add(length, count: 0),
    marks: @piece.marks.add(marks, count: 0),
  })

  // A note that's borrowed from a rest is measured from middle C.
  @piece.events.push(kind, music.flags_for(@tones), notes.of(first else pitch.middle_c))
  after_marks
}

// Reads a rest, a note or a chord into `tones`. Returns its first pitch and the text after it.
fn read_notes(text: [u8], edit tones: List<Tone>) -> (Pitch?, [u8]) fails Slip {
  tones.clear()
  if text is ['r', ..] { return (none, text[1..]) }

  var first: Pitch? = none, rest = text
  loop {
    (note, after) = pitch.read(rest) else fail slip(:bad_pitch, rest)
    root = first else note
    first = root
    is_tied = after is ['~', ..]
    tones.push(Tone { interval: root.interval_to(note), is_tied })
    rest = after[Int(is_tied)..]
    if rest is not ['+', ..] { return (first, rest) }
    rest = rest[1..]
  }
}

// Splits the text after the well-formed markings that it starts with.
fn split_marks(text: [u8]) -> ([u8], [u8]) {
  var end: Size = 0
  while text[end..] is ['[', ..] and text[end..].find(']') is some(size) {
    words = text[end + 1..end + size]
    if words.is_empty() or words.has('[') or has_control_character(words) { break }
    end += size + 1
  }

  (text[..end], text[end..])
}

fn Piece.count_kinds(edit self) {
  var counts = List.filled(@kinds.all.size, 0)
  for at in 0..@events.words.size { counts[@events.kind(at)] += 1 }
  for id in 1..counts.size {
    kind = @kinds.all[id]
    @shapes.count(kind.shape, counts[id])
    @lengths.count(kind.length, counts[id])
    @marks.count(kind.marks, counts[id])
  }
}

fn has_control_character(text: [u8]) -> Bool { text.any(byte => byte < ' ' or byte == 0x7f) }

// Whether a packed file may have this in its heading. Older ones can have a CR there.
pub fn is_heading_line(line: Str) -> Bool {
  line.starts_with("#") and line == line.trim() and not line.has('\n')
}

pub fn is_marks(text: [u8]) -> Bool { split_marks(text).1.is_empty() }

pub fn is_part_name(name: Str) -> Bool {
  not name.is_empty() and name == name.trim() and not has_control_character(name)
}

// A length is a note value, then any dots, and then perhaps the size of the tuplet that it's in.
pub fn is_length(text: [u8]) -> Bool {
  (dotted, tuplet) = text.cut('/')
  if tuplet is some(size) {
    if size is [] | ['0', ..] | ['1'] or not size.all(byte => byte.is_digit()) { return false }
  }

  value = dotted[..dotted.find_or_end('.')]
  dotted[value.size..].all(byte => byte == '.')
    and value is "0" | "1" | "2" | "4" | "8" | "16" | "32" | "64" | "128" | "256"
}
