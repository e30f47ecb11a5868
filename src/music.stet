// A score as it's unpacked. Bars share the rhythms that they borrow, and a part's notes are in a
// row, so a doubling is unpacked without looking at its events.
import ./kinds { Kind, Kinds }
import ./notes { Note, Offset }
import ./score { Id, Vocabulary }

// `end` counts the notes in its part up to the end of this bar, where a chord counts as one. Its
// events start at `rhythm / 2` in `Music.rhythms`, and `rhythm` is odd if any of them is a chord.
pub data Bar { end: Size = 0, rhythm: Size = 0 }

// Where a part is. `Music.bars` has an empty bar at `head`, and then the part's own. `first_note`
// is none until it has been unpacked.
pub data Stave { head: Size, bar_count: Size, first_note: Size? = none }

// What the events of one kind sound. A lone note that's moved from its own pitch counts as a chord,
// though only a forged file has one.
pub data Sound { is_note: Bool = false, is_chord: Bool = false }

pub data Music {
  vocabulary: Vocabulary,
  staves: List<Stave>,
  bars: List<Bar>,
  offsets: List<List<Offset>>,  // for each shape, from an event's first note to each of its notes
  notes: List<Note> = [],       // the first note of each event that isn't a rest
  rhythms: List<Id> = [],       // kinds, with a barline after each bar's
  kinds: Kinds = Kinds(),
  sounds: List<Sound> = [Sound {}],  // for each kind
}

pub fn Music.new(vocabulary: Vocabulary, bar_counts: [Size]) -> Music {
  var staves = List<Stave>(), head: Size = 0
  for bar_count in bar_counts {
    staves.push(Stave { head, bar_count })
    head += 1 + bar_count
  }

  offsets = vocabulary.shapes.map(tones => tones.map(tone => notes.offset(tone.interval)))
  Music { vocabulary, staves, bars: List.filled(head, Bar {}), offsets }
}

pub inline fn Bar.new(end: Size, first_event: Size, has_chords: Bool) -> Bar {
  Bar { end, rhythm: 2 * first_event + Int(has_chords) }
}

pub inline fn Bar.first_event(self) -> Size { @rhythm / 2 }

pub inline fn Bar.has_chords(self) -> Bool { @rhythm % 2 == 1 }

// Returns the number for a kind of event.
pub fn Music.kind_id(edit self, kind: Kind) -> Id {
  id = @kinds.id(kind)
  if id == @sounds.size {
    offsets = @offsets[kind.shape]
    @sounds.push(Sound { is_note: not offsets.is_empty(), is_chord: offsets is not [] | [0] })
  }

  id
}

// Whether every note of a part is on the staff and has a name, including those in its chords.
pub simd fn Music.can_spell(self, stave: Stave, first_notes: [Note]) -> Bool {
  var highest: u16 = 0, sharpest: u16 = 0
  for note in first_notes {
    highest = max(highest, note % 256)
    sharpest = max(sharpest, note)
  }

  if not notes.is_valid(notes.new(notes.step(highest), notes.fifth(sharpest))) { return false }

  bars = @bars[stave.head..stave.head + 1 + stave.bar_count]
  for number in 1..bars.size {
    if bars[number].has_chords()
        and not @can_spell_chords(bars[number], first_notes[bars[number - 1].end..]) {
      return false
    }
  }

  true
}

fn Music.can_spell_chords(self, bar: Bar, first_notes: [Note]) -> Bool {
  var next: Size = 0
  for id in @rhythms[bar.first_event()..] {
    if id == kinds.barline { break }
    if @sounds[id].is_chord {
      for offset in @offsets[@kinds.all[id].shape] {
        if not notes.is_valid(notes.transposed(first_notes[next], offset)) { return false }
      }
    }

    next += Int(@sounds[id].is_note)
  }

  true
}
