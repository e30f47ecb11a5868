// Finds the bars that a bar might be copying, by fingerprints of their rhythms and intervals.
//
// These are only suggestions. The planner measures each one against the real notes, so two bars
// that share a fingerprint by chance cost a little time and nothing else.
import parallel
import ./hashing { BarTable, mix }
import ./leads { Shortlist }
import ./music { Music, Stave, is_note }
import ./notes { Note }

// The ways that two bars can be alike. Of the bars that are like one, the nearest `depth` are
// tried.
//
// copies.stet finds the long copies that are exact. `long_melody` finds those that differ in what a
// fingerprint leaves out: markings, ties, and a chord's other notes. The likenesses above it often
// can't, since single bars of long or repeated notes are all alike.
table Likeness        | depth: Int | has_same_melody: Bool {
  melody_at_same_time | 12         | true
  rhythm_at_same_time | 6          | false
  two_bar_melody      | 4          | true
  melody              | 2          | true
  rhythm              | 2          | false
  long_melody         | 1          | true
}

// Shorter lines of long notes would often be alike by chance. One is cut short where its part ends,
// so it also finds a part's last few bars at the end of another.
const long_melody_bars = 8

// Stands in for the first note of a bar that has only rests.
const no_note: Note = 0xffff

// Transposing a bar changes neither of these.
data Fingerprint { rhythm: u64, melody: u64 }

// Bars are positions in the layout. For each likeness, `links` leads from a bar to the last one
// before it that's alike, or to 0, so a chain only has bars that it's allowed to follow.
pub type Index { bar_count: Size, first_notes: List<Note>, links: List<u32> }

// How many bars are fingerprinted in one job.
const batch_size = 4096

pub fn Index.new(score: Music, parts: [u32]) -> Index {
  bar_count = score.layout.ends.size
  var rhythms = List.filled(bar_count, u64(0)), melodies = List.filled(bar_count, u64(0))
  var first_notes = List.filled(bar_count, u16(0))
  parallel.each_index(bar_count.ceil_div(batch_size), batch => {
    fingerprint_all(
      score,
      batch * batch_size,
      edit rhythms.chunk_up_to(batch, batch_size),
      edit melodies.chunk_up_to(batch, batch_size),
      edit first_notes.chunk_up_to(batch, batch_size),
    )
  })

  // Each list of fingerprints is dropped as soon as it's been used, since memory peaks here.
  var links = List.filled(Likeness.all.size * bar_count, u32(0))
  link_all(
    Fingerprinted { staves: score.layout.staves, parts, first_notes, prints: take rhythms },
    false,
    edit links,
  )
  link_all(
    Fingerprinted { staves: score.layout.staves, parts, first_notes, prints: take melodies },
    true,
    edit links,
  )
  Index { bar_count, first_notes, links }
}

fn link_all(take score: Fingerprinted, by_melody: Bool, edit links: [u32]) {
  links.parallel_chunks(max(score.prints.size, 1), (start, edit chain) => {
    likeness = Likeness.all[start / chain.size]
    if likeness.has_same_melody == by_melody { link(likeness, score, edit chain) }
  })
}

simd fn fingerprint_all(
  score: Music,
  first_bar: Size,
  edit rhythms: [u64],
  edit melodies: [u64],
  edit first_notes: [Note],
) {
  for number in Int(first_bar == 0)..rhythms.size {
    (print, first) = fingerprint(score, first_bar + number)
    (rhythms[number], melodies[number], first_notes[number]) = (print.rhythm, print.melody, first)
  }
}

// Has a note's step and its piano key in one number.
inline fn height(note: Note) -> Int {
  1024 * Int(notes.step(note)) + Int((12 * u32(notes.step(note)) + notes.fifth(note)) / 7)
}

// Also returns the bar's first note.
inline fn fingerprint(score: Music, bar: Int) -> (Fingerprint, Note) {
  span = score.span(bar)
  words = score.words(span)
  first = if words.first_where(word => word & is_note != 0) is some(word) {
    music.note(word)
  } else {
    no_note
  }

  var rhythm: u64 = 1, intervals: u64 = 1, previous = height(first)
  for event, word in words {
    rhythm = mix(rhythm, 2 * u64(score.kind(span.start + event).length) + u64(~word & is_note))
    if word & is_note == 0 { continue }
    intervals = mix(intervals, u64.wrap(height(music.note(word)) - previous))
    previous = height(music.note(word))
  }

  (Fingerprint { rhythm, melody: mix(rhythm, intervals) }, first)
}

// Keys are worked out in batches, so that their cache misses overlap.
const keys_at_once = 64

// All that a bar's key is made from. `prints` has each bar's rhythm, or each bar's melody.
data Fingerprinted { staves: [Stave], parts: [u32], first_notes: [Note], prints: List<u64> }

// Links each bar to the last one that has the same key.
simd fn link(likeness: Likeness, score: Fingerprinted, edit links: [u32]) {
  var latest = BarTable(links.size, spare_slots: links.size / 4), keys = [u64(0); keys_at_once]
  for part, stave in score.staves {
    for first in stave.head + 1..stave.end() by keys_at_once {
      count = min(stave.end() - first, keys_at_once)
      for k in 0..count {
        keys[k] = likeness.key(score, score.staves[part..], first + k)
        latest.prefetch(keys[k])
      }

      for k, key in keys[..count] {
        links[first + k] = latest.exchange(
          key,
          u32(first + k),
          other => likeness.key(score, score.staves[score.parts[other]..], other) == key,
        )
      }
    }
  }
}

// `staves` starts with the bar's own. The last bar of a part is paired with the first of the next.
inline fn Likeness.key(self, score: Fingerprinted, staves: [Stave], bar: Int) -> u64 {
  prints = score.prints
  match self {
    :melody_at_same_time | :rhythm_at_same_time => mix(prints[bar], u64(bar - staves[0].head - 1))
    :two_bar_melody => if next_bar(staves, bar) is some(next) {
      mix(prints[bar], prints[next])
    } else {
      prints[bar]
    }
    :melody | :rhythm => prints[bar]
    :long_melody => {
      end = min(bar + long_melody_bars, staves[0].end())
      long_melody_print(prints[bar..end], score.first_notes[bar..end])
    }
  }
}

// This has the intervals from bar to bar too. They're all that tells apart two lines of long notes.
inline fn long_melody_print(melodies: [u64], first_notes: [Note]) -> u64 {
  origin = first_notes.first_where(note => note != no_note) else no_note
  var print: u64 = 1
  for bar, note in first_notes {
    print = mix(print, melodies[bar] ^ u64(if note == no_note { 0 } else { note -% origin }))
  }

  print
}

inline fn next_bar(staves: [Stave], bar: Int) -> Int? {
  if bar + 1 < staves[0].end() { return bar + 1 }
  (try staves[1..].first_where(stave => stave.bar_count > 0)).head + 1
}

// Goes down some chains ahead of the planner, a link for each bar, so that they're in the cache by
// the time that it gets there.
pub type Scouts { places: [u32; 3] = [0; 3] }

const scouted = [Likeness.rhythm_at_same_time, Likeness.two_bar_melody, Likeness.melody]

pub fn Scouts.new() -> Scouts { Scouts {} }

pub inline fn Scouts.advance(edit self, index: Index, here: Size, prefetch: fn(u32, u32)) {
  for k in 0..3 {
    links = index.links.chunk(Int(scouted[k]), index.bar_count)
    place = if here % 4 == 0 and here + 12 < links.size { u32(here + 12) } else { @places[k] }
    next = links[place]
    links.prefetch(next)
    if k == 0 { index.links.prefetch(next) }  // The first chain passes through these bars too.
    index.first_notes.prefetch(next)
    prefetch(place, next)
    @places[k] = next
  }
}

// Adds leads that might supply a bar of the stave.
pub simd fn Index.propose(self, stave: Stave, bar: Size, edit shortlist: Shortlist) {
  here = u32(stave.head + 1 + bar)
  @propose_alike(here, :melody_at_same_time, edit shortlist)
  @propose_alike(here, :rhythm_at_same_time, edit shortlist)
  @propose_alike(here, :two_bar_melody, edit shortlist)
  @propose_alike(here, :melody, edit shortlist)
  @propose_alike(here, :rhythm, edit shortlist)
  @propose_alike(here, :long_melody, edit shortlist)

  // A passage whose first bar needs corrections is only recognized by its second.
  if bar + 1 < stave.bar_count {
    @propose_alike(here + 1, :melody_at_same_time, edit shortlist)
    @propose_alike(here + 1, :two_bar_melody, edit shortlist)
  }
}

inline fn Index.propose_alike(self, here: u32, likeness: Likeness, edit shortlist: Shortlist) {
  links = @links.chunk(Int(likeness), @bar_count)
  first_notes = @first_notes[..@bar_count]
  own = first_notes[here]
  var there = links[here], left = likeness.depth
  while there != 0 {
    // The interval is the one between their first notes, or a unison if either has only rests.
    other = first_notes[there]
    shortlist.add(leads.new(here - there, if own | other == no_note { 0 } else { own -% other }))
    if not likeness.has_same_melody { shortlist.add(leads.new(here - there, leads.rhythm_only)) }
    left -= 1
    if left == 0 { return }
    there = links[there]
  }
}
