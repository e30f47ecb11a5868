// Writes unpacked music as text in the standard layout, which has one space between notes, and a
// blank line before each part that isn't at the top.
import hint
import ./archive { Archive }
import ./kinds { barline }
import ./music { Bar, Music }
import ./notes { Note }
import ./pitch { Pitch }
import ./score { Id }

// All of a kind's text after its first pitch, with a space at the end, as in "~:4[f] ". A rest's
// has the r too. `size` is 0 for a chord, or if the text doesn't fit.
data Ending { text: [u8; 32] = [0; 32], size: u8 = 0, is_note: Bool = false }

// A name and an Ending are each stored whole, and then partly written over.
const event_room = 64

// The text of some parts, which is made a page at a time. `start` and `end` are positions in
// `Music.bars`, where the bar at a stave's head stands for the line with the part's name.
pub type Printout {
  heading: Text,
  names: List<Text>,
  music: Music,
  start: Size,
  end: Size,
  endings: List<Ending>,
}

// It has the parts from `first_part` to the last that the music has a stave for.
pub fn Printout.new(opened: Archive, take music: Music, first_part: Size) -> Printout {
  Printout {
    heading: opened.heading.map(line => "{line}\n").join(""),
    names: opened.sections.map(section => section.name),
    start: music.staves[..first_part].sum(stave => 1 + stave.bar_count),
    end: music.bars.size,
    endings: all_endings(music),
    music,
  }
}

// Passes the text to `add` in pieces, each of which ends with a line. The pages of a batch are made
// on all cores.
pub fn Printout.each_page<E>(self, add: fn([u8]) fails E, page_lines: Size = 2048) fails E {
  require page_lines > 0

  add(@heading)
  var pages = List.filled(8, Page {})
  for first in @start..@end by 8 * page_lines {
    pages.truncate((@end - first).ceil_div(page_lines))
    pages.parallel_each((number, edit page) => {
      start = first + number * page_lines
      @print(start, min(start + page_lines, @end), edit page)
    })

    for page in pages { add(page.bytes[..page.size]) }
  }
}

fn all_endings(music: Music) -> List<Ending> {
  var endings = List.filled(music.sounds.size, Ending {}), text = List<u8>()
  for id in 1..endings.size {
    kind = music.kinds.all[id]
    text.clear()
    match music.vocabulary.shapes[kind.shape] {
      [] => text.push('r')
      [tone, ..] => if tone.is_tied { text.push('~') }
    }

    text.push(':')
    text.extend(music.vocabulary.lengths[kind.length])
    text.extend(music.vocabulary.marks[kind.marks].first_items(32))
    text.push(' ')
    edit ending = endings[id]
    ending.is_note = music.sounds[id].is_note
    if text.size <= 32 and not music.sounds[id].is_chord {
      ending.text[..text.size].copy_from(text)
      ending.size = u8(text.size)
    }
  }

  endings
}

// The name of each note, such as F#4, with its first byte lowest.
const note_names = all_note_names()

fn all_note_names() -> List<u32> {
  var all = List.filled(notes.step_count * notes.fifth_count, u32(0))
  for step in 0..notes.step_count {
    for accidental in -2..=2 {
      var name = List<u8>()
      Pitch(step, accidental).write(edit name)
      all[name_position(notes.of(Pitch(step, accidental)))] = u32(name.load_le64_padded())
    }
  }

  all
}

inline fn name_position(note: Note) -> Size {
  Int(notes.step(note)) + notes.step_count * Int(notes.fifth(note))
}

// Returns the size of the name.
inline fn put_name(edit out: [u8], at: Size, note: Note) -> Size {
  name = note_names[name_position(note)]
  out.store_le32(at, name)
  4 - name.leading_zeros() / 8
}

// A buffer that's reused. Only the first `size` of its bytes are text.
data Page { bytes: List<u8> = [], size: Size = 0 }

fn Page.make_room(edit self, more: Size) {
  if @size + more > @bytes.size { @bytes.grow_to(@size + more + 4096, 0) }
}

fn Page.add(edit self, text: [u8]) {
  @make_room(text.size)
  @bytes[@size..@size + text.size].copy_from(text)
  @size += text.size
}

fn Printout.print(self, start: Size, end: Size, edit page: Page) {
  page.size = 0
  var at = start, part = @music.staves.partition_point(stave => stave.head <= start) - 1
  while at < end {
    stave = @music.staves[part]
    if at == stave.head {
      page.add(if at == @start and @heading.is_empty() { "part " } else { "\npart " })
      page.add(@names[part])
      page.add("\n")
      at += 1
    }

    stop = min(end, stave.head + 1 + stave.bar_count)
    first_note = stave.first_note else panic("the part wasn't unpacked")
    @print_bars(
      @music.bars[at..stop],
      @music.notes[first_note + @music.bars[at - 1].end..],
      edit page,
    )
    at = stop
    part += 1
  }
}

// A rest prints the next note's name too, and then writes over it. That's quicker than choosing.
simd fn Printout.print_bars(self, bars: [Bar], first_notes: [Note], edit page: Page) {
  (rhythms, endings) = (@music.rhythms[..], @endings[..])
  var at = page.size, next: Size = 0
  for bar in bars {
    for id in rhythms[bar.first_event()..] {
      if id == barline { break }
      ending = endings[id]
      if ending.size == 0 or at + event_room > page.bytes.size {
        page.size = at
        @print_any_event(id, first_notes[next], edit page)
        at = page.size
      } else {
        edit room = page.bytes[at..at + event_room]
        name_size = put_name(edit room, 0, first_notes[next]) * Int(ending.is_note)
        room[name_size..name_size + 32].copy_from(ending.text)
        at += name_size + ending.size
      }

      next += Int(ending.is_note)
    }

    page.bytes[at - 1] = '\n'
  }

  page.size = at
}

fn Printout.print_any_event(self, id: Id, first_note: Note, edit page: Page) {
  hint.no_inline()
  kind = @music.kinds.all[id]
  tones = @music.vocabulary.shapes[kind.shape]
  page.make_room(6 * tones.size + event_room)
  for index, offset in @music.offsets[kind.shape] {
    page.size += put_name(edit page.bytes, page.size, notes.transposed(first_note, offset))
    page.bytes[page.size] = '~'
    page.size += Int(tones[index].is_tied)
    page.bytes[page.size] = if index + 1 < tones.size { '+' } else { ':' }
    page.size += 1
  }

  if tones.is_empty() { page.add("r:") }
  page.add(@music.vocabulary.lengths[kind.length])
  page.add(@music.vocabulary.marks[kind.marks])
  page.add(" ")
}
