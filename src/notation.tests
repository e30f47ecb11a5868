import ./helpers
import ./parsing { parse }

fn rewritten(text: Str) -> Text { helpers.unpacked(helpers.file_of(text)).utf8_lossy() }

const everything = """
  # Ouverture – 2nd draft
  #

  part Piano r.h.
  r:4[Allegro, 4/4] F#5:8[mf][staccato] Gb5:8 A5~:2
  C4~+E4+Gbb4~:2.. B9+C0:8/3 C##4+C##4:256./12[più  mosso]
  r:0

  part Tacet

  """

test "a score in the standard layout comes back byte for byte" {
  expect rewritten(everything) == everything
  expect rewritten("") == ""
}

test "a score in any other layout comes back in the standard one" {
  expect rewritten(
    "\u{feff}  # a  b \r\npart\t Horn  1\r\n\r\n C4:4 \t D4:4[a  b]  \r\npart B\nr:1"
  ) == "# a  b\n\npart Horn  1\nC4:4 D4:4[a  b]\n\npart B\nr:1\n"
}

test "chords that differ only by transposition share a shape" {
  score = parse("part A\nC4:4 C4+E4:8 F#2+A#2:8 F#2+Bb2:8")
  expect List.filled_by(4, at => score.music.kind(at).shape) == [1, 0, 0, 2]
  expect score.vocabulary.lengths == ["8".bytes, "4".bytes]
}

fn expect_mistake(bar: Str, column: Int, problem: Problem) {
  _ = parse("part A\n{bar}") catch mistake {
    expect mistake == Mistake { line: 2, column, problem }
    return
  }

  panic("{bar} was accepted")
}

test "a mistake is reported with its place" {
  expect_mistake("H4:4", 1, :bad_pitch)
  expect_mistake("  C4:4[é] C4+:4", 14, :bad_pitch)
  expect_mistake("C4", 3, :missing_length)
  expect_mistake("r~:4", 2, :missing_length)
  expect_mistake("C10:4", 3, :missing_length)
  for length in ["", "3", "04", ".", "4.4", "4/", "4/1", "4/03", "4/3.", "4/3/3", "512"] {
    expect_mistake("C4:{length}", 4, :bad_length)
  }

  for marks in ["[", "[]", "[f", "[f D4:4[p]", "[a\tb]"] {
    expect_mistake("C4:4{marks}", 5, :bad_marking)
  }

  expect_mistake("C4:4D4:4", 5, :missing_space)
  expect_mistake("C4:4[f]~", 8, :missing_space)
  expect_mistake("# late", 1, :late_heading)
  expect_mistake("part", 5, :bad_name)
  expect_mistake("part a\u{1b}", 6, :bad_name)
  expect_mistake("part  A", 7, :repeated_name)
  expect parse("C4:4") fails Mistake { line: 1, column: 1, problem: :bar_before_part }
  expect parse(['#', 0xff]) fails Mistake { line: 1, column: 1, problem: :not_utf8 }
}

test "the first CR inside a heading line is reported, and not one in the spacing before it" {
  expect parse("\u{feff}#\r\n\r # é \r\rb\rc\r\n#\rd") fails Mistake {
    line: 2,
    column: 7,
    problem: :cr_in_heading,
  }
}

test "a heading keeps any other control character" {
  for byte in u8(0)..' ' {
    if byte is '\r' | '\n' { continue }
    text = "# a{Char(byte)}b\n"
    expect rewritten(text) == text
  }
}

test "made-up scores come back byte for byte" (seed: u32) {
  text = helpers.made_up_score(seed, 3, 10)
  expect rewritten(text) == text
}

test "an event isn't mistaken for a similar one that was read before" {
  long = "a".repeat(each(23..28))
  bars = "A4~+C5:4 G4~+C5:4 Gbb4~+C5:4\nC4:4[{long}] Dbb4:4[{long}] C4:4[{long}][f]\nC4:4[+] D4:4[+] r:4 C4:4\n"
  text = "part A\n" + bars.repeat(3)
  expect rewritten(text) == text and rewritten(text.replace("\n", "\r\n")) == text
  for bar in [":4", "C4r:4", "C4C4:4[+]", "C4"] {
    expect parse("{text}{bar}\n{bars}") fails Mistake { line: 11, .. }
  }
}
