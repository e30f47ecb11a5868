// A part as `partners` compares it: with no markings, and only the highest note of each chord.
// Nothing is left of how the score was stored.
import ./music { Span }
import ./pitch { Pitch }
import ./score { Id, Tone, Unpacked }

pub type Sound = rest | note | tied_note

// Two lengths have the same number just if they're written the same way.
pub data Beat { length: Id, sound: Sound }

pub type Bar { pub readonly rhythm: List<Beat> = [], pub readonly pitches: List<Pitch> = [] }
  // Each beat that isn't a rest has a pitch.
  claim @pitches.size == @rhythm.count(beat => beat.sound is not :rest)

pub fn Bar.is_resting(self) -> Bool {
  claim result == @rhythm.all(beat => beat.sound is :rest)

  @pitches.is_empty()
}

// Returns the bars of each part. All the parts have to have been unpacked.
pub fn of_each_part(unpacked: Unpacked) -> List<List<Bar>> {
  tops = unpacked.vocabulary.shapes.map(tones => highest(tones))
  lengths = first_ids(unpacked.vocabulary.lengths)
  unpacked.music.layout.staves.map(stave => List.filled_by(stave.bar_count, bar => {
    bar_at(unpacked, unpacked.music.span(stave.head + 1 + bar), tops, lengths)
  }))
}

fn highest(tones: [Tone]) -> Tone? {
  claim (result is none) == tones.is_empty()

  // The place on the staff comes before the accidental, and a tie on either writing counts.
  claim if result is some(top) {
    tones.has(top) and every tone in tones {
      tone.interval.steps <= top.interval.steps
        and (tone.interval.steps < top.interval.steps
          or tone.interval.semitones <= top.interval.semitones)
        and if tone.interval == top.interval and tone.is_tied { top.is_tied }
    }
  }

  tones.max_by(tone => (tone.interval.steps, tone.interval.semitones, tone.is_tied))
}

// Returns where each length is first listed, since a file may list one twice.
fn first_ids(lengths: [List<u8>]) -> List<Id> {
  var firsts = Map<List<u8>, Id>()
  List.filled_by(lengths.size, id => firsts.get_or_insert(lengths[id], Id(id)))
}

fn bar_at(unpacked: Unpacked, span: Span, tops: [Tone?], lengths: [Id]) -> Bar {
  var bar = Bar {}
  for at, word in unpacked.music.words(span) {
    kind = unpacked.music.kind(span.start + at)
    length = lengths[kind.length]
    if tops[kind.shape] is some(top) {
      bar.rhythm.push(Beat { length, sound: if top.is_tied { :tied_note } else { :note } })
      bar.pitches.push(top.pitch(music.note(word)))
    } else {
      bar.rhythm.push(Beat { length, sound: :rest })
    }
  }

  bar
}
