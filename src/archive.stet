// The frame of a packed file: its heading, its vocabulary, the bits of each part, and a checksum.
// FORMAT.md describes it.
import crc
import cursor { Cursor }
import leb128
import ./codes { Malformed }
import ./notation
import ./pitch { Distance, Interval }
import ./score { Score, Tone, Vocabulary }

const format_name = "ODP"
const version: u8 = 1
pub const signature: List<u8> = concat([format_name, [version]])
const checksum_size = 4

pub table Unreadable | message: Str {
  not_packed         | "it isn't a packed score"
  unknown_version    | "it's in a version of the format that this program doesn't know"
  damaged            | "it's damaged"
}

Unreadable is Shown {
  fn text(self) -> Text { @message }
}

// A part that's still packed.
pub data Section { name: Text, bar_count: Size, bits: [u8] }

pub data Archive { heading: List<Text>, vocabulary: Vocabulary, sections: List<Section> }

pub fn Archive.names(self) -> List<Text> { @sections.map(section => section.name) }

// Has the names of the parts that there are.
pub data NoSuchPart { names: List<Text> }

NoSuchPart is Shown {
  fn text(self) -> Text {
    if @names.is_empty() {
      "it has no parts"
    } else {
      "it has no such part, only {@names.join(", ")}"
    }
  }
}

pub fn Archive.find_part(self, name: Str) -> Size fails NoSuchPart {
  @sections.find_where(section => section.name == name) else fail NoSuchPart { names: @names() }
}

// `packed_parts` has the bits of each of the score's parts.
pub fn write(score: Score, packed_parts: [List<u8>]) -> List<u8> {
  require packed_parts.size == score.names.size

  var out = copy signature
  leb128.put(edit out, u64(score.heading.size))
  for line in score.heading { cursor.put_length_prefixed(edit out, line) }
  put_words(edit out, score.vocabulary.lengths)
  put_words(edit out, score.vocabulary.marks)
  leb128.put(edit out, u64(score.vocabulary.shapes.size))
  for tones in score.vocabulary.shapes { put_shape(edit out, tones) }
  leb128.put(edit out, u64(score.names.size))
  for index, name in score.names {
    cursor.put_length_prefixed(edit out, name)
    leb128.put(edit out, u64(score.music.layout.staves[index].bar_count))
    cursor.put_length_prefixed(edit out, packed_parts[index])
  }

  out.put_le32(crc.crc32(0, out))
  out
}

fn put_words(edit out: List<u8>, words: [List<u8>]) {
  leb128.put(edit out, u64(words.size))
  for word in words { cursor.put_length_prefixed(edit out, word) }
}

fn put_shape(edit out: List<u8>, tones: [Tone]) {
  leb128.put(edit out, u64(tones.size))
  for tone in tones {
    leb128.put_zigzag(edit out, tone.interval.steps)
    leb128.put_zigzag(edit out, tone.interval.semitones)
    out.push(u8(tone.is_tied))
  }
}

// Checks the file and reads its frame, but doesn't unpack any part.
pub fn open(file: [u8]) -> Archive fails Unreadable {
  claim never panics

  // A file is only opened if it ends with the checksum of all the rest.
  claim if succeeds {
    file.size > 4 and file.le32(file.size - 4) == crc.crc32(0, file[..file.size - 4])
  }

  versioned = file.strip_prefix(format_name) else fail :not_packed
  if versioned.size < 1 + checksum_size { fail :damaged }
  if versioned[0] != version { fail :unknown_version }
  end = file.size - checksum_size
  if file.le32(end) != crc.crc32(0, file[..end]) { fail :damaged }
  read_frame(file[signature.size..end]) catch _ { fail :damaged }
}

// Each list grows as its items are read, so a false count can't ask for a great deal of memory.
fn read_frame(frame: [u8]) -> Archive {
  var input = cursor.new(frame), heading = List<Text>(), vocabulary = Vocabulary {}
  for _ in 0..input.varint_size() {
    heading.push(read_text(edit input, notation.is_heading_line))
  }

  for _ in 0..input.varint_size() {
    vocabulary.lengths.push(copy read_text(edit input, text => notation.is_length(text)).bytes)
  }

  for _ in 0..input.varint_size() {
    vocabulary.marks.push(copy read_text(edit input, text => notation.is_marks(text)).bytes)
  }

  for _ in 0..input.varint_size() { vocabulary.shapes.push(read_shape(edit input)) }

  var sections = List<Section>(), names = Set<Text>()
  for _ in 0..input.varint_size() {
    name = read_text(edit input, notation.is_part_name)
    if names.has(name) { fail Malformed {} }
    names.add(name)
    bar_count = input.varint_size()
    sections.push(Section { name, bar_count, bits: input.length_prefixed() })
  }

  if not input.is_at_end() { fail Malformed {} }
  Archive { heading, vocabulary, sections }
}

fn read_text(edit input: Cursor, is_valid: fn(Str) -> Bool) -> Text {
  text = input.length_prefixed().utf8() else fail Malformed {}
  if not is_valid(text) { fail Malformed {} }
  text
}

fn read_shape(edit input: Cursor) -> List<Tone> {
  var tones = List<Tone>()
  for _ in 0..input.varint_size() {
    steps = Distance.of(input.zigzag_varint()) else fail Malformed {}
    semitones = Distance.of(input.zigzag_varint()) else fail Malformed {}
    tie = input.u8()
    if tie > 1 { fail Malformed {} }
    tones.push(Tone { interval: Interval { steps, semitones }, is_tied: tie == 1 })
  }

  tones
}
