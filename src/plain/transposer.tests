// Transposes a part slowly, from its text in the standard layout. It never sees a packed file.

pub data OutOfRange { bar: Int }

const letters = "CDEFGAB"
const white_keys = [0, 2, 4, 5, 7, 9, 11]
const accidentals = ["bb", "b", "", "#", "##"]

pub fn transposed(text: Str, steps: Int, semitones: Int) -> Text fails OutOfRange {
  var out = "", bar = 0
  for line in text.lines() {
    if line.is_empty() or line.starts_with("#") or line.starts_with("part ") {
      out.add("{line}\n")
      continue
    }

    bar += 1
    pieces = line.split(']').map(piece => {
      (unmarked, marking) = piece.cut('[')
      events =
        unmarked.split(' ').map(word => event(word, steps, semitones) else fail OutOfRange { bar })
      events.join(" ") + (marking.map(words => "[{words}") else "")
    })

    out.add(pieces.join("]") + "\n")
  }

  out
}

fn event(word: Str, steps: Int, semitones: Int) -> Text? {
  if word.is_empty() or word.starts_with("r") { return word }
  (chord, some(length)) = word.cut(':') else panic("an event has no length")
  var names = List<Text>()
  for name in chord.split('+') {
    tie = if name.ends_with("~") { "~" } else { "" }
    names.push("{try note(name.trim_suffix("~"), steps, semitones)}{tie}")
  }

  "{names.join("+")}:{length}"
}

fn white_key(step: Int) -> Int { 12 * step.floor_div(7) + white_keys[step.floor_mod(7)] }

fn note(name: Str, steps: Int, semitones: Int) -> Text? {
  letter = letters.find(name[0]) else panic("a note has no letter")
  var step = 7 * Int(name[name.size - 1] - '0') + letter
  key = white_key(step) + name.count("#") - name.count("b") + semitones
  step += steps
  while key - white_key(step) > 2 { step += 1 }
  while key - white_key(step) < -2 { step -= 1 }
  if not (0 <= step.floor_div(7) <= 9) { return none }
  "{Char(letters[step % 7])}{accidentals[key - white_key(step) + 2]}{step / 7}"
}
