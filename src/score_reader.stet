// Reads a score's parts in an order that has each leader before those that follow it.
import ./archive { Section }
import ./codes { Malformed }
import ./music { Stave }
import ./outline { Outline }
import ./part_reader { PartReader, Settings }
import ./score { Vocabulary }
import ./script { Playable, Script }
import ./stops { out_of_step, too_large }

// Each bar takes at least a bit. A part that claims more bars gets no memory for them.
fn has_false_count(section: Section) -> Bool { section.bar_count > 8 * section.bits.size }

pub fn bars_to_allow(section: Section) -> Size {
  if has_false_count(section) { 0 } else { section.bar_count }
}

// A chain of leaders can be as long as the score is tall, so this keeps a list and doesn't recurse.
pub type ScoreReader {
  settings: Settings,
  next: Size,
  paused: List<PartReader> = [],
  outline: Outline,
}
  claim can_go_on(@paused, @next, @outline)

// Each part that has paused is waiting for a higher one, and no part is read twice.
spec fn can_go_on(paused: [PartReader], next: Size, outline: Outline) -> Bool {
  outline.is_sound()
    and (every part in next..outline.is_read.size { not outline.is_read[part] })
    and (every reader in paused {
      reader.can_resume(outline) and reader.part < next and not outline.is_read[reader.part]
    })
    and every later in 0..paused.size {
      every earlier in 0..later { paused[later].part < paused[earlier].part }
    }
}

// It reads the parts from `start` on, and those that they follow.
pub fn ScoreReader.new(
  vocabulary: Vocabulary,
  staves: [Stave],
  start: Size,
  settings: Settings,
) -> ScoreReader {
  proved require music.are_in_order(staves)
  claim never panics

  ScoreReader { settings, next: start, outline: Outline(vocabulary, staves) }
}

pub fn ScoreReader.is_done(self) -> Bool { @paused.is_empty() and @next >= @outline.staves.size }

// Reads a part whose leaders have all been read. `spare` only lends its memory.
pub fn ScoreReader.read_part(
  take self,
  sections: [Section],
  take spare: Script,
) -> (ScoreReader, Playable) fails Malformed {
  // No bits can crash the reader.
  claim never panics except [too_large, out_of_step]

  if @is_done() or sections.size < @outline.staves.size { out_of_step() }
  ScoreReader { settings, next: first_unread, paused: waiting, outline: so_far } = take self
  var next = first_unread, paused = waiting, outline = so_far
  var reader = paused.pop() else {
    next += 1
    PartReader(first_unread, outline.staves[first_unread], settings)
  }

  loop {
    invariant can_go_on(paused, next, outline) and sections.size >= outline.staves.size
    invariant reader.can_resume(outline) and reader.part < next and not outline.is_read[reader.part]
    invariant every other in paused { reader.part < other.part }

    section = sections[reader.part]
    if has_false_count(section) { fail Malformed {} }
    spec earlier = outline
    leader = reader.resume(section.bits, edit outline, edit spare)
    prove every other in paused { other.can_resume(outline) } by {
      part_reader.can_still_resume(other, earlier, outline, reader.part)
    }

    part = leader else return (ScoreReader { settings, next, paused, outline }, Playable(spare))
    paused.push(replace(edit reader, PartReader(part, outline.staves[part], settings)))
  }
}
