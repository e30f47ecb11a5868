// What the text of unpacked music is. Only proofs use this, and the printer is proved to match it.
import ./kinds { Kind }
import ./music
import ./note_names
import ./notes { Note }
import ./score { Tone, Unpacked, Vocabulary }

// The line for the bar at this position in the layout.
pub spec fn bar_text(score: Unpacked, bar: Int) -> [u8] {
  ends = score.music.layout.ends
  if not (0 < bar < ends.size) { return [] }
  spaced(score, ends[bar - 1], ends[bar] - 1) + event_text(score, ends[bar] - 1) + ['\n']
}

pub spec fn bars_text(score: Unpacked, start: Int, end: Int) -> [u8] {
  decreases end - start

  if end <= start { [] } else { bars_text(score, start, end - 1) + bar_text(score, end - 1) }
}

// Some events, each with a space after it.
pub spec fn spaced(score: Unpacked, start: Int, end: Int) -> [u8] {
  decreases end - start

  if end <= start {
    []
  } else {
    spaced(score, start, end - 1) + event_text(score, end - 1) + [' ']
  }
}

pub spec fn event_text(score: Unpacked, at: Int) -> [u8] {
  opaque

  word = score.music.events.words.get(at) else return []
  kind = score.music.kinds.get(music.kind_number(word, score.music.events.group(at))) else return []
  tones = score.vocabulary.shapes.get(kind.shape) else return []
  pitches(music.note(word), tones) + ending_text(score.vocabulary, kind)
}

// A chord as far as its last pitch, as in "C4~+E4".
pub spec fn pitches(first: Note, tones: [Tone]) -> [u8] {
  claim result.size <= 6 * tones.size

  last = tones.last() else return []
  name = note_names.text(notes.transposed(first, notes.offset(last.interval)))
  if tones.size == 1 { return name }
  pitches(first, tones[..tones.size - 1]) + tie(tones[tones.size - 2]) + ['+'] + name
}

// All of an event's text after its last pitch, as in "~:4[f]". A rest's has the r too.
pub spec fn ending_text(vocabulary: Vocabulary, kind: Kind) -> [u8] {
  if not vocabulary.has(kind) { return [] }
  start = if vocabulary.shapes[kind.shape].last() is some(tone) { tie(tone) } else { ['r'] }
  start + [':'] + vocabulary.lengths[kind.length] + vocabulary.marks[kind.marks]
}

pub spec fn tie(tone: Tone) -> [u8] {
  if tone.is_tied { ['~'] } else { [] }
}

pub proof fn spaced_in_two(score: Unpacked, start: Int, middle: Int, end: Int) {
  require start <= middle <= end
  claim spaced(score, start, end) == spaced(score, start, middle) + spaced(score, middle, end)
}
