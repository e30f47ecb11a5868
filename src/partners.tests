import random
import ./archive
import ./helpers { Damage, forged, made_up_score, unpacked }
import ./packer
import ./parsing
import ./plain/partners as plain
import ./survey { Survey }
import ./tangles { Tangle }

fn reports(file: [u8], name: Text?, asked: Query) -> List<Text> {
  var texts = List<Text>()
  Survey(file, name).each_part(asked, lines => { texts.push(lines.utf8_lossy()) })
  texts
}

// The parts have to be named P0, P1 and so on.
fn expect_plain_answers(text: Str, file: [u8], seed: u32) {
  expect reports(file, none, Query {}) == plain.reports(text, 1, 1, Int.max_value())
  asked = any_query(seed)
  expected = plain.reports(text, asked.least, asked.start + 1, asked.end)
  expect reports(file, none, asked) == expected
  for part, lines in expected { expect reports(file, "P{part}", asked) == [lines] }
}

fn any_query(seed: u32) -> Query {
  var rng = random.new(seed)
  start = rng.below(6)
  Query { least: 1 + rng.below(5), start, end: start + 1 + rng.below(30) }
}

// It has few kinds of bar, so its stretches are long, with doublings of all lengths inside them.
fn crowded_score(seed: u32) -> Text {
  bars = [
    "r:1", "C4:2 D4:2", "C5:2[f] D5:2", "B#3:2 C##4:2", "C4:2 Ebb4:2", "C4:2 C4:2",
    "A3~+C4:2 D4+A3:2", "C4+C4~:2 D4:2", "Cbb0:2 Dbb0:2", "A##9:2 B##9:2", "r:2 D4:2",
  ]

  var rng = random.new(seed), text = ""
  for part in 0..rng.below(12) {
    text.add("part P{part}\n")
    for _ in 0..rng.below(12) {
      text.add("{bars[rng.below(bars.size)]}\n".repeat(1 + rng.below(5)))
    }
  }

  text
}

test "the report is the one that the score's text gives" (seed: u32) {
  for text in [made_up_score(seed, 5, 24), crowded_score(seed)] {
    expect_plain_answers(text, helpers.file_of(text), seed)
  }
}

test "the report is the same whichever bars are stored as references" (seed: u32) {
  tangle = Tangle(seed)
  expect_plain_answers(tangle.parts.join("\n"), tangle.file, seed)
}

fn expect_same_as_unpack(file: [u8]) {
  text = unpacked(file) catch reason {
    expect ({
      _ = Survey(file, none)
      ""
    } catch e {
      "{e}"
    }) == "{reason}"

    return
  }

  expect reports(file, none, Query {}) == plain.reports(text.utf8_lossy(), 1, 1, Int.max_value())
}

test "a forged file is refused, or else gets the report of the text that it unpacks to" (
  seed: u32,
  damages: List<Damage>,
) {
  expect_same_as_unpack(forged(packer.pack(made_up_score(seed, 4, 12)).file, damages))
}

test "a file with any single bit forged is refused, or else gets its text's report" {
  file = packer.pack(made_up_score(each(4, 5, 6), 4, 12)).file
  for bit in 0..8 * (file.size - 4) { expect_same_as_unpack(forged(file, [:flip(u16(bit))])) }
}

test "each passage is in the other part's report, with its interval reversed" (seed: u32) {
  texts = reports(helpers.file_of(crowded_score(seed)), none, any_query(seed))
  for part, text in texts {
    for row in text.lines()[1..] {
      (before, some(rest)) = row.trim().cut('P') else continue
      (number, interval) = rest.cut(',')
      ending: Text = match interval {
        none => ""
        some(words) if words.starts_with(" up ") => ", down{words[3..]}"
        some(words) => ", up{words[5..]}"
      }

      other = number.to_int() else panic("no part is named")
      expect texts[other].contains("  {before}P{part}{ending}\n")
    }
  }
}

test "a length is the same however many times the file lists it" {
  text = "part P0\nC4:4\npart P1\nC4:8\n"
  file = packer.pack(text).file
  var score = parsing.parse(text)
  score.vocabulary.lengths[1] = score.vocabulary.lengths[0]
  changed = archive.write(score, archive.open(file).sections.map(section => copy section.bits))
  expect reports(changed, none, Query {}) == ["P0\n  1  doubling P1\n", "P1\n  1  doubling P0\n"]
}

test "kinds of event that a word can't tell apart aren't confused" {
  set_time_limit(120s)
  events = List.filled_by(1 + (1 << 14), n => "C4:4/{2 + n}")
  last = events[events.size - 1]
  text = "part P0\nC4:4/2\n{events.join(" ")}\npart P1\n{last}\npart P2\n{last}\n"
  expect reports(packer.pack(text).file, none, Query {})
    == ["P0\n  1-2  alone\n", "P1\n  1  doubling P2\n", "P2\n  1  doubling P1\n"]
}
