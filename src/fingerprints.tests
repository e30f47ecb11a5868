import random
import ./bar_code
import ./helpers
import ./parsing
import ./pitch { Interval }

test "transposing changes no fingerprint, and respelling changes the melody's" {
  bars = parsing.parse("""
    part A
    D4:4 r:8 F#4:8
    Eb6:4[ff] r:8 G6:8
    D4:4 r:8 Gb4:8
    D4:4 F#4:8 r:8
    """).music

  prints = List.filled_by(4, bar => fingerprint(bars, 1 + bar).0)
  expect prints[1] == prints[0]
  expect prints[2].rhythm == prints[0].rhythm and prints[2].melody != prints[0].melody
  expect prints[3].rhythm != prints[0].rhythm
}

test "only bars that may be followed are proposed" (seed: u32) {
  parts = parsing.parse(helpers.made_up_score(seed, 4, 12)).music
  index = Index(parts, parts.layout.parts())
  for part, stave in parts.layout.staves {
    for bar in 0..stave.bar_count {
      here = parts.position(part, bar)
      var proposals = Shortlist()
      index.propose_alike(u32(here), :rhythm, edit proposals)
      for lead in proposals.all() {
        expect leads.distance(lead) > 0
        expect parts.span(here - leads.distance(lead)).size == parts.span(here).size
      }
    }
  }
}

test "a doubling is proposed from its first bar, though that has another rhythm" {
  parts = parsing.parse("part A\nC4:2 D4:2\nE4:2 G4:2\npart B\nC5:2. D5:4\nE5:2 G5:2").music
  var proposals = Shortlist()
  Index(parts, parts.layout.parts()).propose(parts.layout.staves[1], 0, edit proposals)
  distance = u32(parts.position(1, 0) - parts.position(0, 0))
  expect proposals.all()
    == [leads.new(distance, notes.offset(Interval { steps: 7, semitones: 12 }))]
}

// Each of these bars is like a third of the others, apart from its pitch.
fn plain_bars(edit rng: random.Rng, count: Size) -> List<Text> {
  List.filled_by(count, _ => {
    figure = ["X3:1\n", "X3:2 X4:2\n", "r:2 X3:2\n"][rng.below(3)]
    figure.replace("X", ["C", "D", "E", "F#", "Gb", "A"][rng.below(6)])
  })
}

test "any eight bars that have been played before are offered an exact model" (seed: u32) {
  var rng = random.new(seed), text = ""
  var tune = plain_bars(edit rng, 8)
  for _ in 0..rng.below(4) { tune[1 + rng.below(7)] = "r:1\n" }

  // The last part ends with the tune, which it or a higher part has played.
  last = rng.below(30)
  leader = rng.below(last + 1)
  for part in 0..=last {
    text.add("part P{part}\n" + plain_bars(edit rng, rng.below(20)).join(""))
    if part == leader { text.add(tune.join("")) }
    text.add(plain_bars(edit rng, rng.below(20)).join(""))
  }

  octave = rng.below(4)
  text.add(tune.join("").replace("3:", "{octave}:").replace("4:", "{octave + 1}:"))
  score = parsing.parse(text).music
  stave = score.layout.staves[last]
  var proposals = Shortlist()
  Index(score, score.layout.parts()).propose(stave, stave.bar_count - 8, edit proposals)
  expect proposals.all().any(lead => is_exact(score, stave.end() - 8, stave.end(), lead))
}

fn is_exact(score: Music, start: Size, end: Size, lead: leads.Lead) -> Bool {
  offset = leads.offset(lead) else return false
  if leads.distance(lead) >= start { return false }
  for at in start..end {
    (bar, model) = (score.span(at), score.span(at - leads.distance(lead)))
    if bar.size != model.size or bar_code.needs_corrections(score, bar, model.start, offset) {
      return false
    }
  }

  true
}

test "a long melody is offered its model, though their markings, ties and chords differ" {
  line = "C4 A3 F3 G3 E4 A3 D4 G3".words().list()
  changed = each("X:1[p]", "X~:1", "X+C6:1")
  text = "part A\n{line.map(note => "{note}:1\n").join("")}"
    + "E4:1\n".repeat(20)
    + line.map(note => changed.replace("X", note) + "\n").join("")

  score = parsing.parse(text).music
  var proposals = Shortlist()
  Index(score, score.layout.parts()).propose(score.layout.staves[0], 28, edit proposals)
  expect proposals.all().has(leads.new(28, 0))
}
