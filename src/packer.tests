import codec
import ./helpers { Damage, extracted, follow, forged, unpacked }
import ./leads
import ./music { Music }
import ./pitch { Interval }
import ./plain/notation as plain_notation
import ./parsing

fn packed(text: [u8]) -> List<u8> { pack(text).file }

fn restores(file: [u8], text: [u8]) -> Bool { checked_list(file, text) is not none }

type PartCount = Int where 0 <= it <= 6
type BarCount = Int where 0 <= it <= 30

test "a packed score comes back byte for byte" (seed: u32, parts: PartCount, bars: BarCount) {
  text = helpers.made_up_score(seed, parts, bars)
  expect unpacked(helpers.file_of(text)) == text.bytes
}

test "a score with no parts is refused, unless it has another mistake" {
  expect packed(each("", "\u{feff} \r\n", "# part A\n", "# A\u{2028}part B")) fails NoParts {}
  expect packed(each("C4:4\n", "# A\rpart B\n", "part\n")) fails Mistake { .. }
}

test "packing changes only a score's layout" {
  expect unpacked(packed("\u{feff}\r\npart  A\r\n C4:4[a  b]\t r:4"))
    == "part A\nC4:4[a  b] r:4\n".bytes
}

test "pack's own check notices any change but one of layout" {
  file = packed("part A\nF#4~:4[f] r:4\n")
  expect restores(file, "part A\n\nF#4~:4[f]   r:4")
  for bar in ["Gb4~:4[f] r:4", "F#4:4[f] r:4", "F#4~:4 r:4", "F#4~:4[f]", "F#4~:4[f]\nr:4"] {
    expect not restores(file, "part A\n{bar}\n")
  }

  expect not restores(file, "part A\n") and not restores(file, "part A\nF#4~:4[f] r:4\nr:1")
  expect not restores(file[1..], "part A\nF#4~:4[f] r:4\n")
}

test "pack's own check notices a change of spacing in a heading, a name or a marking" {
  text = "# a b\npart c d\nr:4[e f] r:4\n"
  file = packed(text)
  for words in ["a b", "c d", "e f"] {
    expect not restores(file, text.replace(words, words.replace(" ", "  ")))
  }
}

fn planned(score: Music, part: Size) -> List<Passage> {
  owners = score.layout.parts()
  prices = Prices(score, owners)
  copied = Copies(score)
  sources = PartCopies(copied, score.layout.staves, part)
  plan(score.layout.staves[part], Meter(score, prices, part), sources, Index(score, owners))
}

fn plan_of(text: Str, part: Size) -> List<Passage> { planned(parsing.parse(text).music, part) }

test "a part is divided into a doubling, a shared rhythm, an original passage and a repeat" {
  text = """
    part Flute
    C5:4[f] D5:8 E5:8 F#5:4 G5:4
    A5:4. G5:8 E5:4 C5:4
    F5:8 A5:8 C6:8 A5:8 G5:2
    G5:8 G5:16 G5:16 A5:8[accent] B5:8 C6:4. r:8
    D6:8. C6:16 B5:8[accent] A5:8 G5:2
    part Clarinet
    D5:4[f] E5:8 F#5:8 G#5:4 A5:4
    B5:4. A5:8 Gb5:4 D5:4
    G5:8 B5:8 D6:8 B5:8 A5:2
    C4:8 E4:16 D4:16 C4:8[accent] G4:8 F4:4. r:8
    A3:8. C4:16 F4:8[accent] B3:8 C4:2
    E4:2 B4:4 A4:8 D4:8 F4:8 E4:8 A3:8
    E4:2 B4:4 A4:8 D4:8 F4:8 E4:8 A3:8
    E4:2 B4:4 A4:8 D4:8 F4:8 E4:8 A3:8

    """

  expect plan_of(text, 1) == [
    follow(0, 3, 0, 0, :notes(Interval { steps: 1, semitones: 2 })),
    follow(3, 5, 0, 0, :rhythm),
    Passage { start: 5, end: 6, reference: none },
    follow(6, 8, 1, -1, :notes(pitch.unison)),
  ]

  // The doubling would give an F-sharp where the clarinet has a G-flat.
  expect unpacked(packed(text)).contains("B5:4. A5:8 Gb5:4 D5:4")
}

// Sixteen bars that each stay on one pitch, so that all their intervals cross bar lines.
fn slow_line(length: Int) -> Text {
  "C3 A2 F2 G2 E3 A2 D3 G2 C3 E2 F2 B2 E3 D3 G2 C2".words()
    .map(name => "{name}:{length} ".repeat(length) + "\n")
    .join("")
}

test "a bass line that has one pitch in each bar is found to repeat" {
  expect plan_of("part Bass\n" + slow_line(4).repeat(8), 0).last()
    == follow(16, 128, 0, -16, :notes(pitch.unison))
}

test "a doubling in whole notes is found, however many parts are between" {
  var text = "part Flute\n" + slow_line(1)
  for part in 0..20 { text.add("part Pad {part}\n" + "E4:1\n".repeat(16)) }
  expect plan_of(text + "part Violin\n" + slow_line(1), 21)
    == [follow(0, 16, 0, 0, :notes(pitch.unison))]
}

test "a bar that's cheaper to write out isn't borrowed" {
  // Writing it out takes 14 bits, and borrowing the rhythm from another bar number would take 17.
  expect plan_of("part A\nr:1\nC7:4\npart B\nC4:4", 1)
    == [Passage { start: 0, end: 1, reference: none }]
}

// What the planner takes a passage's size to be.
fn metered_size(score: Music, part: Size, meter: Meter, passage: Passage) -> Int {
  bars = List.filled_by(passage.end - passage.start, number => passage.start + number)
  to = passage.reference
    else return meter.written_overhead() + bars.sum(bar => meter.written_size(bar))
  distance = score.position(part, 0) - score.position(to.part, to.shift)
  lead = leads.new(u32(distance), to.borrowing.offset() else leads.rhythm_only)
  meter.overhead(u32(to.part), lead) + bars.sum(
    bar => meter.borrowed_size(meter.focus(bar), lead) else panic("it can't be followed")
  )
}

test "the planner's sizes add up to the bytes that are written" (seed: u32) {
  parts = parsing.parse(helpers.made_up_score(seed, 4, 20)).music
  owners = parts.layout.parts()
  prices = Prices(parts, owners)
  for part in 0..parts.layout.staves.size {
    passages = planned(parts, part)
    meter = Meter(parts, prices, part)
    for count in 0..=passages.size {
      bits = passages[..count].sum(passage => metered_size(parts, part, meter, passage))
      expect part_code.write(parts, part, passages[..count]).size == bits.ceil_div(8)
    }
  }
}

test "writing any borrowed passage out never makes a part smaller" (seed: u32) {
  parts = parsing.parse(helpers.made_up_score(seed, 3, 20)).music
  passages = planned(parts, 2)
  packed_size = part_code.write(parts, 2, passages).size
  for at, passage in passages {
    var other = copy passages
    other[at] = passage.written_out()
    expect part_code.write(parts, 2, other).size >= packed_size
  }
}

// The writer's claim takes each passage by itself. But bars that are written out beside others need
// no start or end of their own.
test "a borrowed passage is smaller even than joining the written bars beside it" (seed: u32) {
  parts = parsing.parse(helpers.made_up_score(seed, 3, 20)).music
  owners = parts.layout.parts()
  prices = Prices(parts, owners)
  meter = Meter(parts, prices, 2)
  passages = planned(parts, 2)
  for at, passage in passages {
    if passage.reference is none { continue }
    joins =
      [at - 1, at + 1].count(next => passages.get(next) is some(Passage { reference: none, .. }))
    expect metered_size(parts, 2, meter, passage)
      < metered_size(parts, 2, meter, passage.written_out()) - joins * meter.written_overhead()
  }
}

test "an extracted part is that part of the score" (
  seed: u32,
  part_count: PartCount,
  bars: BarCount,
) {
  parts = helpers.made_up_parts(seed, part_count, bars)
  file = helpers.file_of(parts.join("\n"))
  for number, part in parts { expect extracted(file, "P{number}") == part.bytes }
  expect extracted(file, "P{part_count}") fails NoSuchPart { .. }
}

// A packed file may have a CR inside its heading, though a score may not. The parser allows a form
// feed there, and treats it as it does a CR everywhere else.
fn with_form_feeds(text: [u8]) -> List<u8> { text.replace("\r", "\u{c}") }

fn expect_refused_or_valid(file: [u8]) {
  text = with_form_feeds(unpacked(file)) catch _ { return }
  score = plain_notation.parse(text)
  expect plain_notation.write(score.heading, score.vocabulary, score.parts) == text
  for part in score.parts {
    expect with_form_feeds(extracted(file, part.name))
      == plain_notation.write(score.heading, score.vocabulary, [part])
  }

  for detail in Detail.all { _ = list(file, detail) }
}

test "a forged file is refused, or else unpacks to a valid score" (
  seed: u32,
  damages: List<Damage>,
) {
  expect_refused_or_valid(forged(packed("# A\n" + helpers.made_up_score(seed, 3, 12)), damages))
}

test "a file with any single bit forged is refused, or else unpacks to a valid score" {
  file = packed("# A\n" + helpers.made_up_score(each(1, 2, 3), 4, 12))
  for bit in 0..8 * (file.size - 4) { expect_refused_or_valid(forged(file, [:flip(u16(bit))])) }
}

test "a file with a CR forged into its heading unpacks to a score that's otherwise valid" {
  file = forged(packed("# A\n" + helpers.made_up_score(0, 3, 12)), [:set(7, '\r')])
  expect unpacked(file).starts_with("#\rA\n")
  expect_refused_or_valid(file)
}

// Pack's own check would panic if it and the parser disagreed about what counts as spacing.
test "a score with any byte added anywhere is packed or refused" {
  text = "# a\npart A\nC4:4[f] r:8\n".bytes
  for at in 0..=text.size {
    for byte in 0..=255 {
      file = packed(concat([text[..at], [u8(byte)], text[at..]])) catch _ { continue }
      expect unpacked(packed(unpacked(file))) == unpacked(file)
    }
  }
}

const example: [u8] = embed "../examples/curtain.score"

// Don't change these bytes to suit the code. People have saved files like this one.
const example_in_version_1 = """
  4f445001010c23204375727461696e205570070134013803382f3302342e013202322e013105000a5b73746163636174
  6f5d035b665d095b6665726d6174615d045b6d665d08010000000003000000020400060c000100000103000000040600
  0a100003000000040800080e00030000000408000a120004000000080e001220001c30000405466c757465082a51bad6
  4d4a111052ca2b5ad485d55551ddd9a56d4a2368537bdfff553d571ffc51eb5fe33310d988bc000e436c6172696e6574
  20696e204262080694fd22a51e000854726f6d626f6e65081485710510ad59555841442b5515d4311e7190a400055069
  616e6f08227e52fcb9d1686c70733d9b31b51fb3698c9ce7c6f9cf628fd9ed9e7ff3df295b88001df2c323
  """

test "a file in version 1 of the format can still be unpacked" {
  expect unpacked(try codec.from_hex(example_in_version_1.replace("\n", ""))) == example
}

test "an old file with no parts can still be unpacked" {
  file = try codec.from_hex("4f445001010723204163742032000000005d683811")
  expect unpacked(file) == "# Act 2\n".bytes and list(file, each(Detail.all)).is_empty()
  expect file == helpers.file_of("# Act 2\n")
}

test "an old file with a CR inside its heading can still be unpacked" {
  file = try codec.from_hex(
    "4f44500101132320410d7061727420466c7574650d43343a34"
      + "0101340100010100000001044f626f65010267c0339ebd1f"
  )

  text = "# A\rpart Flute\rC4:4\n\npart Oboe\nD4:4\n".bytes
  expect unpacked(file) == text and extracted(file, "Oboe") == text
}
