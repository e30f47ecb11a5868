// A score in memory: parts made of bars, and bars made of small events of one size.
import ./pitch { Interval, Pitch }

// A position in one of a Vocabulary's lists.
pub type Id = u32

// One note of an event, measured from the event's first note.
pub data Tone { interval: Interval, is_tied: Bool }

// A note, a chord or a rest. Transposing it changes `pitch` alone.
pub data Event {
  pitch: Pitch?,  // the first note, or none for a rest
  shape: Id,
  length: Id,
  marks: Id,
}

// All that a score's events can refer to. Each list has its commonest item first, because small
// ids have the shortest codes.
pub data Vocabulary {
  shapes: List<List<Tone>> = [],  // A rest has no tones, and a single note has one.
  lengths: List<List<u8>> = [],   // as written, such as "4." or "8/3"
  marks: List<List<u8>> = [],     // all of one event's markings, such as "[ff][accent]" or ""
}

// One part's music. The events are in a single list, and bar n is between `edges[n]` and the next.
pub type Bars { events: List<Event> = [], edges: List<Size> = [0] } where edges.size >= 1

pub data Part { name: Text, bars: Bars }

pub data Score { heading: List<Text> = [], vocabulary: Vocabulary, parts: List<Part> }

pub fn Bars.new() -> Bars { Bars {} }

pub fn Bars.count(self) -> Size { @edges.size - 1 }

pub fn Bars.at(self, bar: Size) -> [Event] {
  require bar < @count()

  @events[@edges[bar]..@edges[bar + 1]]
}

pub fn Bars.push(edit self, bar: [Event]) {
  @events.extend(bar)
  @edges.push(@events.size)
}

pub fn Bars.edit_events(edit self, change: fn(edit Event)) {
  for edit event in @events { change(edit event) }
}
