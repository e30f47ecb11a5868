import ./helpers

type Outcome = parsed(Score) | refused(Mistake)

fn outcome(text: Str, piece_size: Size) -> Outcome {
  Outcome.parsed(parse(text, piece_size)) catch mistake { :refused(mistake) }
}

test "a score is the same however it's cut into pieces" (seed: u32, piece_size: u8) {
  text = helpers.made_up_score(seed, 4, 12)
  expect parse(text, piece_size) == parse(text)
}

test "a mistake or a heading is the same when it depends on an earlier piece" {
  lines = ["# a", "part A", "part B", "C4:4 r:4", "C4:3", ""]
  for choice in 0..lines.size.pow(4) {
    text = List.filled_by(4, line => lines[choice / lines.size.pow(line) % lines.size]).join("\n")
    for piece_size in [0, 8] {
      expect outcome(text, piece_size) == outcome(text, usual_piece_size)
    }
  }
}

test "however its lines end, a score keeps all its parts, or is refused where they run together" {
  lines = ["\u{feff}\r # é\t1", "#", "part A", "C4:4", "part B"]
  endings = ["\n", "\r\n", " \r\r\n\r", "\r", " \r\r"]
  for choice in 0..endings.size.pow(lines.size) {
    chosen = List.filled_by(lines.size, at => endings[choice / endings.size.pow(at) % endings.size])
    text = List.filled_by(lines.size, at => lines[at] + chosen[at]).join("")
    unended = chosen[..lines.size - 1].find_where(ending => not ending.has('\n'))
    for piece_size in [0, usual_piece_size] {
      match outcome(text, piece_size) {
        :parsed(score) => {
          expect score.names == ["A", "B"] and score.heading == ["# é\t1", "#"]
          expect unended is none
        }
        :refused(mistake) => expect unended == mistake.line - 1
      }
    }
  }
}
