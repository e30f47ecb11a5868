// Unpacks parts on demand, so that extracting one leaves alone those that it doesn't follow.
import ./archive { Archive, Section, Unreadable }
import ./music { Music }
import ./part_reader { Entry, PartReader, Workspace }

pub fn all_parts(opened: Archive) -> Music fails Unreadable {
  var space = workspace(opened, opened.sections.size)
  for part in 0..opened.sections.size { _ = add(edit space, opened, part, keeps_entries: false) }
  space.finish()
}

// The same, but it also passes on each part's passages, as soon as that part is in the music.
pub fn with_passages(opened: Archive, visit: fn(Music, Size, [Entry])) -> Music fails Unreadable {
  var space = workspace(opened, opened.sections.size)
  for part in 0..opened.sections.size {
    entries = add(edit space, opened, part, keeps_entries: true)
    visit(space.music, part, entries)
  }

  space.finish()
}

pub fn one_part(opened: Archive, part: Size) -> Music fails Unreadable {
  require part < opened.sections.size

  var space = workspace(opened, part + 1)
  _ = add(edit space, opened, part, keeps_entries: false)
  space.finish()
}

// Each bar takes at least a bit. A part that claims more bars gets no memory for them.
fn has_false_count(section: Section) -> Bool { section.bar_count > 8 * section.bits.size }

fn workspace(opened: Archive, part_count: Size) -> Workspace {
  bar_counts = opened.sections[..part_count].map(section => if has_false_count(section) {
    0
  } else {
    section.bar_count
  })

  Workspace(Music(opened.vocabulary, bar_counts))
}

// A chain of leaders can be as long as the score is tall, so this keeps a list and doesn't recurse.
fn add(edit space: Workspace, opened: Archive, part: Size, keeps_entries: Bool) -> List<Entry>
    fails Unreadable {
  var readers = List<PartReader>(), awaited: Size? = part
  loop {
    if awaited is some(next) {
      section = opened.sections[next]
      if has_false_count(section) { fail :damaged }
      readers.push(PartReader(next, space.music.staves[next], section.bits, keeps_entries))
    } else {
      finished = readers.remove(readers.size - 1)
      if readers.is_empty() { return finished.into_entries() }
    }

    awaited = readers[readers.size - 1].resume(edit space) catch _ { fail :damaged }
  }
}
