// The tuned program has to give the very bytes, or the very message, that the plain one does.
import random
import ./helpers { Damage, extracted, forged, made_up_score, unpacked }
import ./look_alikes { score_of_common_phrases, score_of_look_alikes }
import ./packer
import ./plain/packer as plain
import ./tangles { Tangle }

type Answer = bytes(List<u8>) | refused(Text)

fn expect_same_unpacking(file: [u8], names: [Text]) {
  expect (Answer.bytes(unpacked(file)) catch e { :refused("{e}") })
    == (Answer.bytes(plain.unpack(file)) catch e { :refused("{e}") })

  expect (Answer.bytes(packer.list(file, :totals)) catch e { :refused("{e}") })
    == (Answer.bytes(plain.list(file, :totals)) catch e { :refused("{e}") })

  expect (Answer.bytes(packer.list(file, :passages)) catch e { :refused("{e}") })
    == (Answer.bytes(plain.list(file, :passages)) catch e { :refused("{e}") })

  for name in names {
    expect (Answer.bytes(extracted(file, name)) catch e { :refused("{e}") })
      == (Answer.bytes(plain.extract(file, name)) catch e { :refused("{e}") })
  }
}

fn expect_same(text: [u8]) {
  answer = Answer.bytes(packer.pack(text).file) catch e { :refused("{e}") }
  expect answer == (Answer.bytes(plain.pack(text)) catch e { :refused("{e}") })
  if answer is :bytes(file) { expect_same_unpacking(file, ["P0", "P2", "P17", "Trombone"]) }
}

const example: [u8] = embed "../examples/curtain.score"

test "both versions agree on the example, and on an empty score" {
  expect_same(example)
  expect_same("")
}

test "both versions agree on made-up scores" (seed: u32) { expect_same(made_up_score(seed, 4, 30)) }

test "both versions agree when there are more references than the planner can follow" (seed: u32) {
  expect_same(made_up_score(seed, 30, 5))
}

test "both versions agree on scores of a few short bars, where many references tie" (seed: u32) {
  bars = ["r:1", "r:1", "C4:1", "D5:1", "C4:1[f]", "C4:2 r:2", "r:2 E4:2", "C4:2 D4:2", "E4:2 F4:2"]
  var rng = random.new(seed), text = ""
  for part in 0..18 {
    text.add("part P{part}\n")
    for _ in 0..rng.below(12) {
      text.add("{bars[rng.below(bars.size)]}\n".repeat(1 + rng.below(2)))
    }
  }

  expect_same(text)
}

test "both versions agree on scores with many exact copies" (seed: u32) {
  expect_same(score_of_look_alikes(seed))
}

test "both versions agree when phrases are played too often to try every source" (seed: u32) {
  expect_same(score_of_common_phrases(seed))
}

// Rewrites each bar of a score.
fn with_bars(text: Str, rewrite: fn(Str) -> Text) -> Text {
  text.lines().map(line => if line.has(':') { rewrite(line) } else { line }).join("\n")
}

type Repeats = Int where 2 <= it <= 20

test "both versions agree on long bars" (seed: u32, repeats: Repeats) {
  expect_same(with_bars(made_up_score(seed, 3, 6), bar => "{bar} ".repeat(repeats)))
}

test "both versions agree on long passages" (seed: u32, repeats: Repeats) {
  expect_same(with_bars(made_up_score(seed, 3, 2), bar => "{bar}\n".repeat(4 * repeats)))
}

test "both versions agree on hundreds of markings, lengths and chords" {
  var text = "part Everything\n"
  for n in 0..600 {
    text.add(
      "C4+D{n % 10}+E{n / 10 % 10}+F{n / 100 % 3}:4/{2 + n % 300}[{"la".repeat(n % 30)}{n % 300}]\n"
    )
  }

  expect_same(text + made_up_score(each(1, 2, 3), 4, 30))
}

test "both versions agree on more kinds of event than a word can number" {
  set_time_limit(120s)
  var text = "part Everything\n"
  for marks in 0..128 {
    text.add(List.filled_by(128, length => "r:4/{2 + length}[{marks}]").join(" ") + "\n")
  }

  // The first new kind differs from the very first only in the bits that a word leaves out.
  text.add("part Alike\nr:4/2[0] r:4/3[0] r:4/4[0]\nr:0 r:4/3[0] r:4/4[0]\n")
  expect_same(text + made_up_score(each(1, 2), 4, 30))
}

test "both versions agree on a score with a byte changed, added or removed" {
  text = "# a\npart A\nC#4~:4[f] r:8\nBb3+D4:2.\npart B\nC#4~:4[f] r:8\nBb3+D4:2.\n".bytes

  // The parser only takes its shortcuts well before the end.
  ending = "r:1\n".repeat(each(0, 10))
  for at in 0..text.size {
    expect_same(concat([text[..at], text[at + 1..], ending]))
    for byte in concat([" \t\r\n\u{c}\u{0}#+~:[]Abr4", [0xc3]]) {
      expect_same(concat([text[..at], [byte], text[at..], ending]))
      expect_same(concat([text[..at], [byte], text[at + 1..], ending]))
    }
  }
}

test "both versions agree on forged files" (seed: u32, damages: List<Damage>) {
  expect_same_unpacking(forged(plain.pack(made_up_score(seed, 4, 12)), damages), ["P1", "P3"])
}

test "both versions agree on forged files with long bars and long passages" (
  seed: u32,
  damages: List<Damage>,
) {
  text = with_bars(made_up_score(seed, 3, 2), bar => "{bar}\n".repeat(20) + "{bar} ".repeat(12))
  expect_same_unpacking(forged(plain.pack(text), damages), ["P2"])
}

test "both versions agree on files that no planner would write, forged or not" (
  seed: u32,
  damages: List<Damage>,
) {
  file = Tangle(seed).file
  expect_same_unpacking(file, ["P4"])
  expect_same_unpacking(forged(file, damages), ["P4"])
}

test "both versions agree on files with any single bit forged" {
  file = plain.pack(made_up_score(each(4, 5, 6), 4, 12))
  for bit in 0..8 * (file.size - 4) {
    expect_same_unpacking(forged(file, [:flip(u16(bit))]), ["P1", "P3"])
  }
}
