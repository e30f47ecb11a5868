import ./helpers
import ./parsing
import ./pitch { Interval }

test "transposing changes no fingerprint, and respelling changes the melody's" {
  bars = parsing.parse("""
    part A
    D4:4 r:8 F#4:8
    Eb6:4[ff] r:8 G6:8
    D4:4 r:8 Gb4:8
    D4:4 F#4:8 r:8
    """).music

  prints = List.filled_by(4, bar => fingerprint(bars, 1 + bar).0)
  expect prints[1] == prints[0]
  expect prints[2].rhythm == prints[0].rhythm and prints[2].melody != prints[0].melody
  expect prints[3].rhythm != prints[0].rhythm
}

test "only bars that may be followed are proposed" (seed: u32) {
  parts = parsing.parse(helpers.made_up_score(seed, 4, 12)).music
  index = Index(parts, parts.layout.parts())
  for part, stave in parts.layout.staves {
    for bar in 0..stave.bar_count {
      here = parts.position(part, bar)
      var proposals = Shortlist()
      index.propose_alike(u32(here), :rhythm, edit proposals)
      for lead in proposals.all() {
        expect leads.distance(lead) > 0
        expect parts.span(here - leads.distance(lead)).size == parts.span(here).size
      }
    }
  }
}

test "a doubling is proposed from its first bar, though that has another rhythm" {
  parts = parsing.parse("part A\nC4:2 D4:2\nE4:2 G4:2\npart B\nC5:2. D5:4\nE5:2 G5:2").music
  var proposals = Shortlist()
  Index(parts, parts.layout.parts()).propose(parts.layout.staves[1], 0, edit proposals)
  distance = u32(parts.position(1, 0) - parts.position(0, 0))
  expect proposals.all()
    == [leads.new(distance, notes.offset(Interval { steps: 7, semitones: 12 }))]
}
