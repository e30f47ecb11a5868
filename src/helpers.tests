// Makes up scores whose parts copy each other, in the standard layout, and forges packed files.
import crc
import random
import ./archive
import ./packer { NoParts }
import ./parsing
import ./passage { Borrowing, Passage, Reference }
import ./pitch { Interval, Pitch }
import ./printer { Printout }
import ./top_line { Bar }
import ./unpacking

// `rest` is whatever follows the pitches, as in ":4[f]".
data Note { pitches: List<(Pitch, Bool)>, rest: Text }

const lengths = ["4", "4", "8", "8", "8", "2", "4.", "16", "8/3", "1"]
const markings = ["", "", "", "", "", "[f]", "[p][dolce]", "[accent]"]

// An octave, a tone, a sixth, and the ones that only respell a note or run out of accidentals.
const intervals = [(0, 0), (7, 12), (-7, -12), (1, 2), (5, 9), (1, 0), (0, 1), (-1, -2)]

fn pick<T: Copy>(edit rng: random.Rng, choices: [T]) -> T { choices[rng.below(choices.size)] }

fn any_pitches(edit rng: random.Rng) -> List<(Pitch, Bool)> {
  var pitches = List<(Pitch, Bool)>()
  for _ in 0..pick(edit rng, [0, 1, 1, 1, 1, 1, 1, 3]) {
    step = if rng.below(20) == 0 { pick(edit rng, [0, 69]) } else { 28 + rng.below(10) }
    accidental = pick(edit rng, [0, 0, 0, 0, 1, -1, 2, -2])
    pitches.push((Pitch(step, accidental), rng.below(10) == 0))
  }

  pitches
}

fn any_note(edit rng: random.Rng) -> Note {
  Note {
    pitches: any_pitches(edit rng),
    rest: ":{pick(edit rng, lengths)}{pick(edit rng, markings)}",
  }
}

// Copies a bar's notes or only its rhythm, with a slip now and then.
fn imitate(edit rng: random.Rng, take bar: List<Note>, interval: Interval?) -> List<Note> {
  for edit note in bar {
    if rng.below(25) == 0 {
      note = any_note(edit rng)
    } else if interval is some(by_how_much) {
      for edit tone in note.pitches { tone.0 = tone.0.transposed(by_how_much) else tone.0 }
    } else {
      for edit tone in note.pitches { tone.0 = Pitch(21 + rng.below(10), 0) }
    }
  }

  bar
}

fn bar_text(bar: [Note]) -> Text {
  var out = List<u8>()
  for at, note in bar {
    if at > 0 { out.push(' ') }
    if note.pitches.is_empty() { out.push('r') }
    for index, tone in note.pitches {
      if index > 0 { out.push('+') }
      tone.0.write(edit out)
      if tone.1 { out.push('~') }
    }

    out.extend(note.rest)
  }

  out.utf8_lossy()
}

// The parts are named P0, P1 and so on, and each has up to `max_bars` bars.
pub fn made_up_parts(seed: u32, part_count: Size, max_bars: Size) -> List<Text> {
  var rng = random.new(seed), parts = List<List<List<Note>>>()
  for part in 0..part_count {
    parts.push([])
    bar_count = if rng.below(4) == 0 { rng.below(max_bars + 1) } else { max_bars }
    while parts[part].size < bar_count {
      start = parts[part].size
      leader = rng.below(part + 1)
      leader_start = if leader < part and rng.below(3) > 0 { start } else { rng.below(start + 1) }
      (steps, semitones) = pick(edit rng, intervals)
      interval = if rng.below(4) > 0 { some(Interval { steps, semitones }) } else { none }
      is_original = rng.below(4) == 0
      for offset in 0..min(1 + rng.below(8), bar_count - start) {
        if not is_original and parts[leader].get(leader_start + offset) is some(model) {
          bar = imitate(edit rng, model, interval)
          parts[part].push(bar)
        } else {
          size = 1 + rng.below(6)
          parts[part].push(List.filled_by(size, _ => any_note(edit rng)))
        }
      }
    }
  }

  List.filled_by(part_count, part => {
    "part P{part}\n" + parts[part].map(bar => bar_text(bar) + "\n").join("")
  })
}

pub fn made_up_score(seed: u32, part_count: Size, max_bars: Size) -> Text {
  made_up_parts(seed, part_count, max_bars).join("\n")
}

pub fn follow(start: Size, end: Size, part: Size, shift: Int, borrowing: Borrowing) -> Passage {
  Passage { start, end, reference: Reference { part, shift, borrowing } }
}

// The pages are short, so that a small score has several batches of them.
pub fn text_of(printout: Printout) -> List<u8> {
  var text = List<u8>()
  printout.each_page(page => { text.extend(page) }, page_lines: 5)
  text
}

// Packs a score. For one with no parts, it returns the file that `pack` used to save.
pub fn file_of(text: [u8]) -> List<u8> {
  packer.pack(text).file catch NoParts(_) { archive.write(parsing.parse(text), []) }
}

pub fn unpacked(file: [u8]) -> List<u8> { text_of(packer.unpack(file)) }

pub fn extracted(file: [u8], name: Str) -> List<u8> { text_of(packer.extract(file, name)) }

pub fn top_lines(text: Str) -> List<List<Bar>> {
  file = packer.pack(text).file
  top_line.of_each_part(unpacking.all_parts(archive.open(file)))
}

pub type Damage = flip(u16) | set(u16, u8) | remove(u16)

// Damages a packed file and then mends its checksum, so that the damage reaches the decoder.
pub fn forged(file: [u8], damages: [Damage]) -> List<u8> {
  var body = copy file[..file.size - 4]
  for damage in damages.first_items(3) {
    match damage {
      :flip(bit) => body[Int(bit) / 8 % body.size] ^= u8(1) << (bit % 8)
      :set(at, byte) => body[Int(at) % body.size] = byte
      :remove(at) => _ = body.remove(Int(at) % body.size)
    }
  }

  body.put_le32(crc.crc32(0, body))
  body
}
