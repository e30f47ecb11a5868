import ./helpers

type Outcome = parsed(Score) | refused(Mistake)

fn outcome(text: Str, piece_size: Size) -> Outcome {
  Outcome.parsed(parse(text, piece_size)) catch mistake { :refused(mistake) }
}

test "a score is the same however it's cut into pieces" (seed: u32, piece_size: u8) {
  text = helpers.made_up_score(seed, 4, 12)
  expect parse(text, piece_size) == parse(text)
}

test "so is a mistake, or a heading, that depends on an earlier piece" {
  lines = ["# a", "part A", "part B", "C4:4 r:4", "C4:3", ""]
  for choice in 0..lines.size.pow(4) {
    text = List.filled_by(4, line => lines[choice / lines.size.pow(line) % lines.size]).join("\n")
    for piece_size in [0, 8] {
      expect outcome(text, piece_size) == outcome(text, usual_piece_size)
    }
  }
}
