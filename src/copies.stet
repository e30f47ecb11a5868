// Finds exact copies: bars with the same events as some that they may follow, all at one interval.
//
// It compares the real notes, and remembers every passage, so no copy can be hidden by distance or
// by similar bars. A bar is a position in the layout, and a phrase is the eight bars that one
// begins.
import parallel
import ./bar_code
import ./hashing { BarTable, mix }
import ./leads
import ./music { Music, Span, Stave, is_note }
import ./notes { Note, Offset }
import ./planner { ExactCopy, Sources }

// Shorter copies are left to the fingerprints.
const least_bars = 8

// Trying every source of a phrase that's played again and again would take quadratic time.
const most_sources = 32

// The `length` bars from one bar on are a copy of those from `source` on. No source gives a longer
// copy, and no earlier one gives one as long.
//
// So the matches form a tree of all the passages in the score. Each bar's passage runs along its
// source's for `length` bars, and then branches off.
data Match { source: u32, length: u32 }

// It's for a bar whose phrase is new, or is cut short by the end of its part.
const no_match = Match { source: 0, length: 0 }

// How many bars of rests there are from one bar on, and the note that comes after them. `print` is
// a hash of that one bar, which transposing doesn't change.
data Opening { rests: u32, note: Note, print: u32 }

// The earlier bars that begin the same phrase as one does. If there are none, it's `first` itself.
data Playings { count: u32, first: u32, latest: u32 }

// Each list has an item for each bar.
pub type Copies { matches: List<Match>, openings: List<Opening>, playings: List<Playings> }

pub fn Copies.new(score: Music) -> Copies {
  openings = openings_of(score)
  matches = matches_of(Comparer { score, openings })
  Copies { playings: playings_of(matches), matches, openings }
}

fn openings_of(score: Music) -> List<Opening> {
  var openings = List.filled(score.layout.ends.size, Opening { rests: 0, note: 0, print: 0 })
  heads = score.layout.staves.map(stave => Int(stave.head)) + [openings.size]
  parallel.parts(edit openings, heads, (part, edit own) => {
    var rests: u32 = 0, note: Note = 0
    for at in reverse 1..own.size {
      bar = score.span(heads[part] + at)
      first = score.words(bar).first_where(word => word & is_note != 0)
      (rests, note) = if first is some(word) { (0, music.note(word)) } else { (rests + 1, note) }
      own[at] = Opening { rests, note, print: print_of(score, bar, note) }
    }
  })

  openings
}

inline fn print_of(score: Music, bar: Span, first: Note) -> u32 {
  var print: u64 = 1
  for event, word in score.words(bar) {
    leap = if word & is_note == 0 { 0 } else { music.note(word) -% first }
    print = mix(print, 65536 * u64(score.events.kind(bar.start + event)) + leap)
  }

  u32(print >> 32)
}

// If the bars from `here` on copy those from `there` on, and aren't all rests, it's at this offset.
inline fn offset_between(openings: [Opening], here: Size, there: Size) -> Offset {
  openings[here].note -% openings[there].note
}

// It compares passages, and hashes them to match.
data Comparer { score: read Music, openings: [Opening] }

// A phrase's slot is fetched this many bars before it's needed.
const prefetch_distance = 16

// This is how a suffix tree is built. Each bar's copy has at least the rest of the one before's, so
// the bars of a long copy aren't compared over and over.
simd fn matches_of(comparer: Comparer) -> List<Match> {
  var matches = List.filled(comparer.openings.size, no_match)

  // It has bars by their match, and the way that they branch off from it.
  var branches = BarTable(matches.size, spare_slots: matches.size / 2)
  for stave in comparer.score.layout.staves {
    for here in stave.head + 1..stave.end() {
      if here + prefetch_distance + least_bars <= stave.end() {
        branches.prefetch(comparer.hash(here + prefetch_distance, no_match))
      }

      var found = without_first_bar(matches, matches[here - 1])
      while here + found.next_length() <= stave.end() {
        // Where its source goes another way, an earlier bar may have branched off as this one does.
        if found == no_match or not comparer.go_on_alike(here, found.source, found) {
          found.source = branches.find_or_add(
            comparer.hash(here, found),
            u32(here),
            other => matches[other] == found and comparer.go_on_alike(here, other, found),
          ) else break
        }

        found.length = found.next_length()
      }

      matches[here] = found
    }
  }

  matches
}

// A match starts with a whole phrase, and then grows by a bar at a time.
inline fn Match.next_length(self) -> u32 { max(@length + 1, least_bars) }

inline fn without_first_bar(matches: [Match], whole: Match) -> Match {
  if whole.length <= least_bars { return no_match }
  length = whole.length - 1

  // What's left may have been played earlier still.
  var source = whole.source + 1
  while matches[source].length >= length { source = matches[source].source }
  Match { source, length }
}

// Whether two passages that have this match are still the same at its next length. If the one at
// `there` has run off its part, it meets the empty bar at a stave's head.
inline fn Comparer.go_on_alike(self, here: Size, there: Size, so_far: Match) -> Bool {
  offset = offset_between(@openings, here, there)
  for n in so_far.length..so_far.next_length() {
    // One long bar may end many copies, so it's only read if it seems to be the same.
    (own, other) = (@openings[here + n], @openings[there + n])
    if own.print != other.print or (own.rests == 0 and own.note -% other.note != offset) {
      return false
    }

    (bar, model) = (@score.span(here + n), @score.span(there + n))
    if bar.size != model.size or bar_code.needs_corrections(@score, bar, model.start, offset) {
      return false
    }
  }

  true
}

// It's the same for any two passages that have this match and go on alike.
inline fn Comparer.hash(self, here: Size, so_far: Match) -> u64 {
  var hash = mix(u64(so_far.source) << 32, so_far.length)
  for bar in @openings[here + so_far.length..here + so_far.next_length()] {
    leap = if bar.rests > 0 { 0 } else { bar.note -% @openings[here].note }
    hash = mix(hash, 65536 * u64(bar.print) + leap)
  }

  hash
}

fn playings_of(matches: [Match]) -> List<Playings> {
  var playings = List.filled(matches.size, Playings { count: 0, first: 0, latest: 0 })

  // Each phrase's latest playing so far is kept at its first.
  var so_far = List.filled(matches.size, u32(0))
  for bar, found in matches {
    first = if found == no_match { u32(bar) } else { playings[found.source].first }
    latest = replace(edit so_far[first], u32(bar))
    count = if found == no_match { 0 } else { playings[latest].count + 1 }
    playings[bar] = Playings { count, first, latest }
  }

  playings
}

// The copies in one part, whose bars count from 0. `higher` has the nearest staves above it.
pub type PartCopies { all: read Copies, first_bar: Size, higher: [Stave] }

pub fn PartCopies.new(all: Copies, staves: [Stave], part: Size) -> PartCopies {
  higher = staves[..part].last_items(most_sources)
  PartCopies { all, first_bar: staves[part].head + 1, higher }
}

pub PartCopies is Sources {
  inline fn longest(self, bar: Size) -> Size { @all.matches[@first_bar + bar].length }

  // The longest copy comes first. Others may take fewer bits to name, so it adds every one, unless
  // the phrase is very common. Then it adds just those that are likely to.
  fn find(self, bar: Size, edit found: List<ExactCopy>) {
    here = @first_bar + bar
    @all.add(here, @all.matches[here].source, edit found)
    var earlier = @all.playings[here]
    if earlier.count <= most_sources {
      while earlier.count > 0 {
        @all.add(here, earlier.latest, edit found)
        earlier = @all.playings[earlier.latest]
      }
    } else {
      @all.add_if_new(here, earlier.latest, edit found)
      for stave in @higher {
        if bar < stave.bar_count { @all.add_if_new(here, stave.head + 1 + bar, edit found) }
      }
    }
  }
}

// Adds the copy from `there`, if there is one, and it wasn't already under way a bar ago.
inline fn Copies.add_if_new(self, here: Size, there: Size, edit found: List<ExactCopy>) {
  if @playings[here].first == @playings[there].first
      and @playings[here - 1].first != @playings[there - 1].first {
    @add(here, there, edit found)
  }
}

// `there` has to begin the same phrase.
inline fn Copies.add(self, here: Size, there: Size, edit found: List<ExactCopy>) {
  length = @shared_length(here, there)
  (distance, rests) = (u32(here - there), @openings[here].rests)

  // Rests can follow at any interval, and a unison takes the fewest bits.
  if rests >= least_bars {
    found.push(ExactCopy { lead: leads.new(distance, 0), length: min(length, rests) })
  }

  if length > rests {
    lead = leads.new(distance, offset_between(@openings, here, there))
    found.push(ExactCopy { lead, length })
  }
}

// Two passages are the same for as long as the shortest match on the way from one to the other in
// the tree.
inline fn Copies.shared_length(self, here: Size, there: Size) -> Size {
  var later = here, earlier = there, shortest: Size = @matches[here].length
  while later != earlier {
    Match { source, length } = @matches[later]
    shortest = min(shortest, length)
    (later, earlier) = (max(Int(source), earlier), min(Int(source), earlier))
  }

  shortest
}
