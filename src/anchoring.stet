// Anchors each chord's shape at its first tone, so that it can be transposed by moving that tone.
//
// Only a forged file has a shape that isn't anchored already. Its chord is measured from a note
// that it lacks, and that one could have no name where it would go, though all the chord's own
// notes do.
import ./music { Word }
import ./notes { Note }
import ./pitch { Interval, Pitch }
import ./score { Tone, Vocabulary, is_spelled }

pub fn anchored_vocabulary(take vocabulary: Vocabulary) -> Vocabulary {
  claim never panics
  claim result.lengths == old vocabulary.lengths and result.marks == old vocabulary.marks
  claim result.shapes.size == old vocabulary.shapes.size
  claim every id, tones in old vocabulary.shapes { result.shapes[id] == anchored_shape(tones) }

  for edit tones in vocabulary.shapes { anchor(edit tones) }
  vocabulary
}

fn anchor(edit tones: [Tone]) {
  claim never panics
  claim tones == anchored_shape(old tones)

  first = tones.first() else return
  for edit tone in tones { tone = anchored_tone(tone, first) }
}

// A lone tone no longer counts as a chord.
pub fn anchored_flags(tones: [Tone]) -> Word {
  claim result == music.flags_for(anchored_shape(tones))

  if tones.size == 1 { music.is_note } else { music.flags_for(tones) }
}

pub fn anchored_tone(tone: Tone, first: Tone) -> Tone {
  if first.interval == pitch.unison { return tone }
  difference = notes.offset(tone.interval) -% notes.offset(first.interval)
  Tone { ..tone, interval: notes.interval(difference) }
}

pub spec fn anchored_shape(tones: [Tone]) -> [Tone] {
  tones.map(tone => anchored_tone(tone, tones[0]))
}

// Once two tones have moved by one interval, the anchored shape still leads from one to the other.
pub proof fn chord_keeps_its_shape(
  note: Note,
  first: Tone,
  other: Tone,
  interval: Interval,
  new_first: Pitch,
  new_other: Pitch,
) {
  require notes.is_real(note), is_spelled(note, [first]), is_spelled(note, [other])
  require first.pitch(note).transposed(interval) == new_first
  require other.pitch(note).transposed(interval) == new_other
  claim is_spelled(notes.of(new_first), [anchored_tone(other, first)])
  claim anchored_tone(other, first).pitch(notes.of(new_first)) == new_other

  tone_is_its_pitch(note, first)
  tone_is_its_pitch(note, other)
  notes.stays_on_the_staff(note, other.interval.steps, notes.fifths(other.interval))
  prove notes.offset_transposes(first.pitch(note), other.interval, other.pitch(note))
  prove notes.offset_transposes(first.pitch(note), interval, other.pitch(note))
  prove anchored_tone(other, first).interval == first.pitch(note).interval_to(other.pitch(note))
  prove anchored_tone(other, first).interval == new_first.interval_to(new_other)
  tone_leads_to(new_first, new_other, other.is_tied)
}

proof fn tone_is_its_pitch(note: Note, tone: Tone) {
  require notes.is_real(note), is_spelled(note, [tone])
  claim notes.of(tone.pitch(note)) == notes.transposed(note, notes.offset(tone.interval))

  notes.stays_real(note, tone.interval)
}

proof fn tone_leads_to(first: Pitch, other: Pitch, is_tied: Bool) {
  spec tone = Tone { interval: first.interval_to(other), is_tied }
  claim notes.transposed(notes.of(first), notes.offset(tone.interval)) == notes.of(other)
  claim tone.pitch(notes.of(first)) == other

  prove notes.offset_transposes(first, tone.interval, other)
}
