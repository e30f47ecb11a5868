// A part as `partners` compares it: with no markings, and only the highest note of each chord.
// Nothing is left of how the score was stored.
import ./music { Span }
import ./notes { Note }
import ./pitch { Pitch }
import ./score { Id, Tone, Unpacked }

pub type Sound = rest | note | tied_note

// Two lengths have the same number just if they're written the same way.
pub data Beat { length: Id, sound: Sound }

// `pitches` has one for each beat that isn't a rest.
pub type Bar { pub readonly rhythm: List<Beat> = [], pub readonly pitches: List<Pitch> = [] }

pub fn Bar.is_resting(self) -> Bool { @pitches.is_empty() }

// Returns the bars of each part. All the parts have to have been unpacked.
pub fn of_each_part(unpacked: Unpacked) -> List<List<Bar>> {
  tops = unpacked.vocabulary.shapes.map(tones => highest(tones))
  lengths = first_ids(unpacked.vocabulary.lengths)
  unpacked.music.layout.staves.map(stave => List.filled_by(stave.bar_count, bar => {
    bar_at(unpacked, unpacked.music.span(stave.head + 1 + bar), tops, lengths)
  }))
}

// A rest has none. Of two tones at the same pitch, a tied one wins.
fn highest(tones: [Tone]) -> Tone? {
  tones.max_by(tone => (tone.interval.steps, tone.interval.semitones, tone.is_tied))
}

// Returns where each length is first listed, since a file may list one twice.
fn first_ids(lengths: [List<u8>]) -> List<Id> {
  var firsts = Map<List<u8>, Id>()
  List.filled_by(lengths.size, id => firsts.get_or_insert(lengths[id], Id(id)))
}

fn bar_at(unpacked: Unpacked, span: Span, tops: [Tone?], lengths: [Id]) -> Bar {
  var bar = Bar {}
  for at, word in unpacked.music.words(span) {
    kind = unpacked.music.kind(span.start + at)
    length = lengths[kind.length]
    if tops[kind.shape] is some(top) {
      bar.rhythm.push(Beat { length, sound: if top.is_tied { :tied_note } else { :note } })
      bar.pitches.push(pitch_of(notes.transposed(music.note(word), notes.offset(top.interval))))
    } else {
      bar.rhythm.push(Beat { length, sound: :rest })
    }
  }

  bar
}

fn pitch_of(note: Note) -> Pitch { Pitch(notes.step(note), Int(notes.fifth(note)) / 7 - 2) }
