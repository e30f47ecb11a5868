// Makes up scores whose exact copies are hidden among many similar bars.
import random

// Each has bars that differ in just one way. X stands for a pitch, and Y and Z for a third and a
// fourth above it.
const styles = [
  "X:1",
  "X:1|r:1|r:1|r:1[fermata]",
  "X:2 X:2|r:2 X:2|r:1",
  "X:4[C] X:4 X:2|X:4[Am] X:4 X:2|X:4[F] X:4 X:2|X:4[G7] X:4 X:2",
  "X:4[accent] X:4|X:4 X:4[accent]|X:4 X:4",
  "X+Y:2 X+Z:2|X+Z:2 X+Y:2|X+Y+Z:2 X+Y:2",
  "X~:2 X:2|X:2 X~:2|X:2 X:2|X:2. X:4",
]

const roots = ["C4 E4 F4", "D4 F#4 G4", "E4 G#4 A4", "F#4 A#4 B4", "G#4 B#4 C#5", "A#4 C##5 D#5"]

// `root` is a position in `roots`, so adding to it transposes the bar by whole tones.
data Bar { figure: Size, root: Int }

// Its parts copy each other in long stretches, some of which have a bar changed.
pub fn score_of_look_alikes(seed: u32) -> Text {
  var rng = random.new(seed), played = List<Bar>(), text = ""
  figures = styles[rng.below(styles.size)].split('|').list()
  root_count = if figures.size == 1 { 4 } else { 1 + rng.below(3) }
  for part in 0..1 + rng.below(16) {
    first = played.size
    for _ in 0..rng.below(5) {
      (start, shift) = (played.size, rng.below(3) - 1)
      source = if start > 0 and rng.below(3) > 0 { some(rng.below(start)) } else { none }
      for bar in 0..1 + rng.below(24) {
        var next = Bar { figure: rng.below(figures.size), root: 1 + rng.below(root_count) }
        if source is some(at) and rng.below(30) > 0 {
          next = Bar { ..played[at + bar], root: played[at + bar].root + shift }
        }

        played.push(next)
      }

      if rng.below(8) == 0 { played.grow_by(rng.below(16), played[played.size - 1]) }
    }

    text.add("part P{part}\n")
    for bar in played[first..] {
      names = roots[bar.root.floor_mod(roots.size)].words().list()
      figure = figures[bar.figure].replace("X", names[0]).replace("Y", names[1])
      text.add(figure.replace("Z", names[2]) + "\n")
    }
  }

  text
}

// Many parts rest, or play a two-bar figure in one of three octaves, for a long time.
pub fn score_of_common_phrases(seed: u32) -> Text {
  var rng = random.new(seed), text = ""
  for part in 0..rng.below(40) {
    text.add("part P{part}\n")
    for _ in 0..1 + rng.below(2) {
      octave = 3 + rng.below(3)
      bars = ["r:1\nr:1\n", "C{octave}:1\nr:1\n", "C{octave}:1[f]\nD{octave}:1\n"][rng.below(3)]
      text.add(bars.repeat(rng.below(9)))
    }
  }

  text + "part Last\n"
}
