// Writes bars as text, into a buffer that's reused.
import ./kinds { Kind }
import ./music
import ./note_names
import ./notes { Note }
import ./score { Tone, Unpacked, Vocabulary, is_spelled }
import ./score_text { bars_text, ending_text, event_text, pitches, spaced, spaced_in_two, tie }

// All of a kind's text after its last pitch, with a space at the end. `size` is 0 if the text
// doesn't fit.
pub type Ending { text: [u8; 32] = [0; 32], size: u8 = 0, note_mask: u16 = 0 }

spec fn Ending.is_for(self, vocabulary: Vocabulary, kind: Kind) -> Bool {
  @size == 0
    or (@size <= 32
      and vocabulary.has(kind)
      and @text[..@size] == ending_text(vocabulary, kind) + [' ']
      and @note_mask == if vocabulary.shapes[kind.shape].is_empty() { 0 } else { 0xffff })
}

pub spec fn are_for(endings: [Ending], score: Unpacked) -> Bool {
  endings.size == score.music.kinds.size
    and every id in 1..endings.size { endings[id].is_for(score.vocabulary, score.music.kinds[id]) }
}

pub fn all_endings(score: Unpacked) -> List<Ending> {
  claim never panics
  claim are_for(result, score)

  var endings = List.filled(score.music.kinds.size, Ending {}), scrap = Page()
  for id in 1..endings.size {
    endings[id] = Ending(score.vocabulary, score.music.kinds[id], edit scrap)
  }

  endings
}

fn Ending.new(vocabulary: Vocabulary, kind: Kind, edit scrap: Page) -> Ending {
  proved require vocabulary.has(kind)
  claim never panics
  claim result.is_for(vocabulary, kind)

  scrap.clear()
  scrap.add_ending(vocabulary, kind)
  if scrap.size > 32 { return Ending {} }
  var text = [u8(0); 32]
  text[..scrap.size].copy_from(scrap.text())
  Ending {
    text,
    size: u8(scrap.size),
    note_mask: if vocabulary.shapes[kind.shape].is_empty() { 0 } else { 0xffff },
  }
}

// A name and an Ending are each stored whole, and then partly written over.
const event_room = 64

// Only the first `size` of its bytes are text.
pub type Page { bytes: List<u8> = [], size: Size = 0, event_ends: List<Int> = [] }
  claim @size <= @bytes.size

pub fn Page.new() -> Page { Page {} }

pub inline fn Page.text(self) -> [u8] { @bytes[..@size] }

pub inline fn Page.clear(edit self) { @size = 0 }

inline fn Page.make_room(edit self, more: Size) {
  claim @text() == (old self).text() and @size + more <= @bytes.size

  if @size + more > @bytes.size { @bytes.grow_to(@size + more + 4096, 0) }
}

pub fn Page.add(edit self, text: [u8]) {
  claim never panics
  claim @text() == (old self).text() + text

  @make_room(text.size)
  @bytes[@size..@size + text.size].copy_from(text)
  @size += text.size
}

fn Page.add_ending(edit self, vocabulary: Vocabulary, kind: Kind) {
  proved require vocabulary.has(kind)
  claim never panics
  claim @text() == (old self).text() + ending_text(vocabulary, kind) + [' ']

  start: Str = match vocabulary.shapes[kind.shape].last() {
    none => "r:"
    some(tone) => if tone.is_tied { "~:" } else { ":" }
  }

  @add(start)
  @add(vocabulary.lengths[kind.length])
  @add(vocabulary.marks[kind.marks])
  @add(" ")
}

// Bars are too short and uneven for a loop of their own, so their line endings are put in
// afterward.
pub simd fn Page.add_bars(edit self, score: Unpacked, endings: [Ending], start: Size, end: Size) {
  proved require are_for(endings, score)
    and start <= end
    and music.rises(score.music.layout.ends, start - 1, end)
  claim never panics
  claim @text() == (old self).text() + bars_text(score, start, end)

  ends = score.music.layout.ends
  (first, last) = (ends[start - 1], ends[end - 1])
  @add_events(score, endings, first, last)
  for bar in start..end {
    invariant @text()
      == (old self).text() + bars_text(score, start, bar) + spaced(score, ends[bar - 1], last)
    invariant bars_text(score, start, bar).size == spaced(score, first, ends[bar - 1]).size

    proof spaced_in_two(score, ends[bar - 1], ends[bar], last)
    proof spaced_in_two(score, first, ends[bar - 1], ends[bar])
    spec line = spaced(score, ends[bar - 1], ends[bar] - 1) + event_text(score, ends[bar] - 1)
    @end_line(
      @event_ends[ends[bar] - first - 1] - 1,
      proof_only((old self).text() + bars_text(score, start, bar) + line),
      proof_only(spaced(score, ends[bar], last)),
    )
  }
}

// Replaces the space that's between these two parts of the text.
inline fn Page.end_line(
  edit self,
  at: Int,
  earlier: ProofOnly<List<u8>>,
  later: ProofOnly<List<u8>>,
) {
  proved require @text() == earlier + [' '] + later and at == earlier.size
  claim never panics
  claim @text() == earlier + ['\n'] + later

  @bytes[at] = '\n'
}

// `text` is `earlier` and then `count` events from `first` on, and `ends` says where each of those
// ends.
spec fn has_events(
  text: [u8],
  ends: [Int],
  earlier: [u8],
  score: Unpacked,
  first: Int,
  count: Int,
) -> Bool {
  count <= ends.size
    and text == earlier + spaced(score, first, first + count)
    and every k in 0..count {
      ends[k] == earlier.size + spaced(score, first, first + k + 1).size
    }
}

inline fn Page.add_events(edit self, score: Unpacked, endings: [Ending], first: Size, last: Size) {
  proved require are_for(endings, score) and first <= last <= score.music.event_count
  claim never panics
  claim has_events(@text(), @event_ends, (old self).text(), score, first, last - first)

  count = last - first
  @event_ends.grow_to(count, 0)
  var done: Size = 0
  while done < count {
    invariant has_events(@text(), @event_ends, (old self).text(), score, first, done)

    @make_room(event_room)
    if score.music.events.kind_groups.is_empty() {
      done = put_notes(
        score,
        endings,
        first,
        done,
        edit @bytes,
        edit @size,
        edit @event_ends[..count],
        proof_only((old self).text()),
      )
      if done == count { break }
    }

    @add_any_event(score, endings, first + done)
    @event_ends[done] = @size
    done += 1
  }
}

// Goes on from `done` events after `first`, until one is a chord, has no Ending or has no room.
// Returns how many are then done.
inline fn put_notes(
  score: Unpacked,
  endings: [Ending],
  first: Size,
  done: Size,
  edit out: [u8],
  edit size: Size,
  edit ends: [Int],
  earlier: ProofOnly<List<u8>>,
) -> Size {
  proved require are_for(endings, score) and score.music.events.kind_groups.is_empty()
  proved require first + ends.size <= score.music.event_count
  proved require size <= out.size and has_events(out[..size], ends, earlier, score, first, done)
  claim never panics
  claim size <= out.size and has_events(out[..size], ends, earlier, score, first, result)

  words = score.music.events.words[first..first + ends.size]
  var at = size
  for number in done..ends.size {
    word = words[number]
    ending = endings[music.low_kind(word)]
    if word & music.is_chord != 0 or ending.size == 0 or at + event_room > out.size {
      size = at
      return number
    }

    proof text_of_a_lone_note(score, first + number, ending)
    at += put_note(edit out[at..at + event_room], music.note(word), ending)
    ends[number] = at
  }

  size = at
  ends.size
}

spec fn Ending.after(self, note: Note) -> [u8] {
  (if @note_mask == 0 { [] } else { note_names.text(note) }) + @text[..min(@size, 32)]
}

proof fn text_of_a_lone_note(score: Unpacked, at: Size, ending: Ending) {
  require at < score.music.event_count, score.music.events.kind_groups.is_empty()

  spec word = score.music.events.words[at]

  require word & music.is_chord == 0,
    ending.size > 0,
    ending.is_for(score.vocabulary, score.music.kinds[music.low_kind(word)])

  claim ending.after(music.note(word)) == event_text(score, at) + [' ']
  claim ending.note_mask == 0 or notes.is_valid(music.note(word))
}

// Returns the size of the text. A rest prints a name too, and then writes over it, which is quicker
// than choosing.
inline fn put_note(edit room: [u8], note: Note, ending: Ending) -> Size {
  proved require room.size == event_room and ending.size <= 32
  proved require ending.note_mask == 0 or (ending.note_mask == 0xffff and notes.is_valid(note))
  claim never panics
  claim result <= room.size and room[..result] == ending.after(note)

  name_size = Int(u16(put_name(edit room, 0, note & ending.note_mask)) & ending.note_mask)
  room[name_size..name_size + 32].copy_from(ending.text)
  name_size + ending.size
}

// Returns the position after the name.
inline fn put_name(edit out: [u8], at: Size, note: Note) -> Size {
  proved require at + 4 <= out.size and notes.is_valid(note)
  claim never panics
  claim result <= at + 4 and out[..result] == (old out)[..at] + note_names.text(note)

  name = note_names.of(note)
  out.store_le32(at, name)
  at + note_names.size(name)
}

simd fn Page.add_any_event(edit self, score: Unpacked, endings: [Ending], at: Size) {
  proved require are_for(endings, score) and at < score.music.event_count
  claim never panics
  claim @text() == (old self).text() + event_text(score, at) + [' ']

  id = score.music.events.kind(at)
  kind = score.music.kinds[id]
  tones = score.vocabulary.shapes[kind.shape]
  @make_room(6 * tones.size + event_room)
  first_note = music.note(score.music.events.words[at])
  @size += put_pitches(edit @bytes[@size..], first_note, tones)
  ending = endings[id]
  if ending.size == 0 { return @add_ending(score.vocabulary, kind) }
  @bytes[@size..@size + 32].copy_from(ending.text)
  @size += ending.size
}

// Returns the size of the text.
inline fn put_pitches(edit room: [u8], first: Note, tones: [Tone]) -> Size {
  proved require is_spelled(first, tones) and room.size >= 6 * tones.size
  claim never panics
  claim result <= 6 * tones.size and room[..result] == pitches(first, tones)

  var size: Size = 0, next: Size = 0
  for done, tone in tones {
    invariant size <= next <= 6 * done and room[..size] == pitches(first, tones[..done])
    invariant done == 0
      or room[..next] == pitches(first, tones[..done]) + tie(tones[done - 1]) + ['+']

    size = put_name(edit room, next, notes.transposed(first, notes.offset(tone.interval)))
    room[size] = '~'
    next = size + Int(tone.is_tied) + 1
    room[next - 1] = '+'
  }

  size
}
