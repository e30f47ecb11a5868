// Writes unpacked music as text in the standard layout, which has one space between notes, and a
// blank line before each part that isn't at the top.
import ./archive { Archive }
import ./kinds { Kind }
import ./music { Music, Word }
import ./note_names
import ./notes { Note }
import ./pitch
import ./score { Unpacked, Vocabulary }

// All of a kind's text after its last pitch, with a space at the end, as in "~:4[f] ". A rest's has
// the r too. `size` is 0 if the text doesn't fit.
data Ending { text: [u8; 32] = [0; 32], size: u8 = 0, note_mask: u16 = 0 }

// A name and an Ending are each stored whole, and then partly written over.
const event_room = 64

// The text of some parts, which is made a page at a time. `start` and `end` are positions in
// the layout, where the bar at a stave's head stands for the line with the part's name.
pub type Printout {
  heading: Text,
  names: List<Text>,
  score: Unpacked,
  start: Size,
  end: Size,
  endings: List<Ending>,
}

// It has the parts from `first_part` to the last that the music has a stave for.
pub fn Printout.new(opened: Archive, take score: Unpacked, first_part: Size) -> Printout {
  Printout {
    heading: opened.heading.map(line => "{line}\n").join(""),
    names: opened.sections.map(section => section.name),
    start: score.music.layout.staves[..first_part].sum(stave => 1 + stave.bar_count),
    end: score.music.layout.ends.size,
    endings: all_endings(score.vocabulary, score.music),
    score,
  }
}

// A page is small enough to stay in the cache. With fewer than a batch of them, it's quicker to
// make them one at a time than to find memory for them all.
const batch_pages = 32

// Passes the text to `add` in pieces, each of which ends with a line.
pub fn Printout.each_page<E>(self, add: fn([u8]) fails E, page_lines: Size = 1024) fails E {
  require page_lines > 0

  add(@heading)
  page_count = (@end - @start).ceil_div(page_lines)
  var pages = List.filled(if page_count < batch_pages { 1 } else { batch_pages }, Page {})
  var done = 0
  while done < page_count {
    pages.truncate(page_count - done)
    pages.parallel_each((number, edit page) => {
      start = @start + (done + number) * page_lines
      @print(start, min(start + page_lines, @end), edit page)
    })

    for page in pages { add(page.bytes[..page.size]) }
    done += pages.size
  }
}

fn put_ending(vocabulary: Vocabulary, kind: Kind, add: fn([u8])) {
  start: Str = match vocabulary.shapes[kind.shape].last() {
    none => "r:"
    some(tone) => if tone.is_tied { "~:" } else { ":" }
  }

  add(start)
  add(vocabulary.lengths[kind.length])
  add(vocabulary.marks[kind.marks])
  add(" ")
}

fn all_endings(vocabulary: Vocabulary, music: Music) -> List<Ending> {
  var endings = List.filled(music.kinds.size, Ending {}), text = List<u8>()
  for id in 1..endings.size {
    text.clear()
    put_ending(vocabulary, music.kinds[id], piece => { text.extend(piece) })
    if text.size > 32 { continue }
    edit ending = endings[id]
    ending.text[..text.size].copy_from(text)
    ending.size = u8(text.size)
    ending.note_mask = if text[0] == 'r' { 0 } else { 0xffff }
  }

  endings
}

// Returns the size of the name.
inline fn put_name(edit out: [u8], at: Size, note: Note) -> Size {
  name = note_names.of(note)
  out.store_le32(at, name)
  4 - name.leading_zeros() / 8
}

// A buffer that's reused. Only the first `size` of its bytes are text.
data Page { bytes: List<u8> = [], size: Size = 0, event_ends: List<Int> = [] }

inline fn Page.make_room(edit self, more: Size) {
  if @size + more > @bytes.size { @bytes.grow_to(@size + more + 4096, 0) }
}

fn Page.add(edit self, text: [u8]) {
  @make_room(text.size)
  @bytes[@size..@size + text.size].copy_from(text)
  @size += text.size
}

fn Printout.print(self, start: Size, end: Size, edit page: Page) {
  page.size = 0
  var at = start
  var part = @score.music.layout.staves.partition_point(stave => stave.head <= start) - 1
  while at < end {
    stave = @score.music.layout.staves[part]
    if at == stave.head {
      page.add(if at == @start and @heading.is_empty() { "part " } else { "\npart " })
      page.add(@names[part])
      page.add("\n")
      at += 1
    }

    stop = min(min(end, stave.end()), at + 64)
    @print_bars(@score.music.layout.ends[at - 1..stop], edit page)
    at = stop
    if at == stave.end() { part += 1 }
  }
}

// `edges` has the start of each bar, and then the end of the last. Bars are too short and uneven
// for a loop of their own, so their line endings are put in afterward.
simd fn Printout.print_bars(self, edges: [Size], edit page: Page) {
  first = edges[0]
  words = @score.music.events.words[first..edges[edges.size - 1]]
  page.event_ends.grow_to(words.size, 0)
  var done: Size = 0
  while done < words.size {
    page.make_room(event_room)
    if @score.music.events.kind_groups.is_empty() {
      done += print_notes(
        words[done..],
        @endings,
        edit page.bytes,
        edit page.size,
        edit page.event_ends[done..words.size],
      )
      if done == words.size { break }
    }

    @print_any_event(first + done, edit page)
    page.event_ends[done] = page.size
    done += 1
  }

  for edge in edges[1..] { page.bytes[page.event_ends[edge - first - 1] - 1] = '\n' }
}

// Prints events until one is a chord, has no Ending or has no room, and returns how many that was.
// A rest prints a name too, and then writes over it, which is quicker than choosing.
inline fn print_notes(
  words: [Word],
  endings: [Ending],
  edit out: [u8],
  edit size: Size,
  edit ends: [Int],
) -> Size {
  require ends.size == words.size

  var at = size
  for number, word in words {
    ending = endings[music.low_kind(word)]
    if word & music.is_chord != 0 or ending.size == 0 or at + event_room > out.size {
      size = at
      return number
    }

    edit room = out[at..at + event_room]
    name = note_names.of(music.note(word) & ending.note_mask)
    room.store_le32(0, name)
    name_size = Int(u16(4 - name.leading_zeros() / 8) & ending.note_mask)
    room[name_size..name_size + 32].copy_from(ending.text)
    at += name_size + ending.size
    ends[number] = at
  }

  size = at
  words.size
}

simd fn Printout.print_any_event(self, at: Int, edit page: Page) {
  first_note = music.note(@score.music.events.words[at])
  id = @score.music.events.kind(at)
  kind = @score.music.kinds[id]
  tones = @score.vocabulary.shapes[kind.shape]
  page.make_room(6 * tones.size + event_room)
  edit room = page.bytes[page.size..]
  var size: Size = 0, next: Size = 0
  for tone in tones {
    size =
      next + put_name(edit room, next, notes.transposed(first_note, notes.offset(tone.interval)))
    room[size] = '~'
    next = size + Int(tone.is_tied) + 1
    room[next - 1] = '+'
  }

  ending = @endings[id]
  room[size..size + 32].copy_from(ending.text)
  page.size += size + ending.size
  if ending.size == 0 {
    put_ending(@score.vocabulary, kind, piece => { page.add(piece) })
  }
}
