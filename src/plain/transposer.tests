// Transposes a part slowly, from its text in the standard layout. It never sees a packed file.

// A note is out of range, or else would need three sharps or flats.
pub data Refused { bar: Int, is_out_of_range: Bool }

const letters = "CDEFGAB"
const white_keys = [0, 2, 4, 5, 7, 9, 11]
const accidentals = ["bb", "b", "", "#", "##"]

pub fn transposed(text: Str, steps: Int, semitones: Int) -> Text fails Refused {
  var out = "", bar = 0
  for line in text.lines() {
    if line.is_empty() or line.starts_with("#") or line.starts_with("part ") {
      out.add("{line}\n")
      continue
    }

    bar += 1
    pieces = line.split(']').map(piece => {
      (unmarked, marking) = piece.cut('[')
      events = unmarked.split(' ').map(word => event(word, bar, steps, semitones))
      events.join(" ") + (marking.map(words => "[{words}") else "")
    })

    out.add(pieces.join("]") + "\n")
  }

  out
}

fn event(word: Str, bar: Int, steps: Int, semitones: Int) -> Text fails Refused {
  if word.is_empty() or word.starts_with("r") { return word }
  (chord, some(length)) = word.cut(':') else panic("an event has no length")
  moved = chord.split('+').map(name => note(name, steps, semitones))
  is_out_of_range = moved.any(tone => not (0 <= tone.step.floor_div(7) <= 9))
  if is_out_of_range or moved.any(tone => tone.sharps.abs() >= 3) {
    fail Refused { bar, is_out_of_range }
  }

  "{moved.map(tone => tone.name()).join("+")}:{length}"
}

fn white_key(step: Int) -> Int { 12 * step.floor_div(7) + white_keys[step.floor_mod(7)] }

data Note { step: Int, sharps: Int, is_tied: Bool }

fn note(text: Str, steps: Int, semitones: Int) -> Note {
  name = text.trim_suffix("~")
  letter = letters.find(name[0]) else panic("a note has no letter")
  step = 7 * Int(name[name.size - 1] - '0') + letter
  key = white_key(step) + name.count("#") - name.count("b") + semitones
  Note { step: step + steps, sharps: key - white_key(step + steps), is_tied: text.ends_with("~") }
}

fn Note.name(self) -> Text {
  tie = if @is_tied { "~" } else { "" }
  "{Char(letters[@step % 7])}{accidentals[@sharps + 2]}{@step / 7}{tie}"
}
