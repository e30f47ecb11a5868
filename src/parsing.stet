// Parses a score on all cores, a piece of its text at a time, and then joins the pieces.
import parallel
import ./kinds { Kind, Kinds }
import ./music { Events, Layout, Music, Stave, Word, kinds_in_a_word }
import ./notation { Mistake, Piece, are_bars }
import ./score { Id, Score, Tone, Vocabulary }
import ./tally { Tally }

// Smaller pieces would spend too long learning the same events as each other.
const usual_piece_size = 1 << 19

pub fn parse(text: [u8], piece_size: Size = usual_piece_size) -> Score fails Mistake {
  // No CR takes what follows it into the heading.
  claim if succeeds {
    every line in result.heading { not line.has('\r') }
  }

  body = text.strip_prefix(notation.byte_order_mark) else text
  cuts = cuts_between_lines(body, max(piece_size, body.size / 32))
  pieces = parallel.filled_by(cuts.size - 1, number => {
    notation.read(body[cuts[number]..cuts[number + 1]], is_in_part: number > 0)
  }) catch _ {
    []
  }

  // A piece doesn't know what came before it. So if anything seems wrong, it's all read in one
  // piece.
  if can_join(pieces) { joined(pieces) } else { joined([notation.read(body, is_in_part: false)]) }
}

fn cuts_between_lines(text: [u8], piece_size: Size) -> List<Size> {
  var cuts: List<Size> = [0], at: Size = 0
  loop {
    at = min(at + piece_size, text.size)
    at = min(at + text[at..].find_or_end('\n') + 1, text.size)
    cuts.push(at)
    if at == text.size { return cuts }
  }
}

fn can_join(pieces: [Piece]) -> Bool {
  var names = Set<Text>()
  for piece in pieces { names.add_all(piece.names) }
  names.size == pieces.sum(piece => piece.names.size)
    and pieces is [first, ..]
    and first.heads.first() == 0
}

spec fn are_a_score(pieces: [Piece]) -> Bool {
  (every piece in pieces { piece.is_sound() })
    and pieces.size > 0
    and (pieces[0].starts_with_a_part() or (pieces.size == 1 and pieces[0].ends.is_empty()))
}

// `new_ids` has the number in the whole score for each kind of each piece, from its kind 1 on.
spec fn renumbers(new_ids: [List<Id>], pieces: [Piece], kind_count: Int) -> Bool {
  new_ids.size == pieces.size and every number, ids in new_ids {
    ids.size == pieces[number].kinds.all.size - 1 and every id in ids { 0 < id < kind_count }
  }
}

fn joined(pieces: [Piece]) -> Score {
  proved require are_a_score(pieces)

  var shapes = Tally<Tone>(), lengths = Tally<u8>(), marks = Tally<u8>(), all_kinds = Kinds()
  var new_ids = List<List<Id>>()
  for number, piece in pieces {
    invariant renumbers(new_ids, pieces[..number], all_kinds.all.size)

    (shape_ids, length_ids, marks_ids) =
      (shapes.add_all(piece.shapes), lengths.add_all(piece.lengths), marks.add_all(piece.marks))
    new_ids.push(all_kinds.ids(renumbered(piece.kinds.all, shape_ids, length_ids, marks_ids)))
  }

  (shape_ranks, length_ranks, marks_ranks) = (shapes.ranked(), lengths.ranked(), marks.ranked())
  starts = first_events(pieces)
  Score {
    heading: pieces[0].heading,
    names: pieces.flat_map(piece => piece.names.keys()),
    vocabulary: Vocabulary {
      shapes: shape_ranks.items,
      lengths: length_ranks.items,
      marks: marks_ranks.items,
    },
    music: Music(
      joined_layout(pieces, starts),
      joined_events(pieces, starts, new_ids, all_kinds.all.size),
      [all_kinds.all[0]]
        + renumbered(all_kinds.all, shape_ranks.new_ids, length_ranks.new_ids, marks_ranks.new_ids),
      event_count: starts[pieces.size],
    ),
  }
}

// Leaves out the first kind, which is unused.
fn renumbered(all: [Kind], shapes: [Id], lengths: [Id], marks: [Id]) -> List<Kind> {
  all[1..].map(kind => Kind {
    shape: shapes[kind.shape],
    length: lengths[kind.length],
    marks: marks[kind.marks],
  })
}

// Returns where each piece's events start in the whole score, and then where the last one's end.
fn first_events(pieces: [Piece]) -> List<Int> {
  claim are_starts(result, pieces)

  var starts: List<Int> = [0]
  for number, piece in pieces { starts.push(starts[number] + piece.events.words.size) }

  starts
}

spec fn are_starts(starts: [Int], pieces: [Piece]) -> Bool {
  starts.size == pieces.size + 1
    and starts[0] == 0
    and (every start in starts { 0 <= start <= starts[pieces.size] })
    and every number, piece in pieces {
      starts[number + 1] == starts[number] + piece.events.words.size
    }
}

fn joined_layout(pieces: [Piece], starts: [Int]) -> Layout {
  proved require are_a_score(pieces) and are_starts(starts, pieces)
  claim result.fits(starts[pieces.size])

  var heads = List<Size>(), ends = List<Size>()
  ends.reserve_exact(pieces.sum(piece => piece.ends.size))
  for number, piece in pieces {
    invariant if number > 0 and pieces[0].starts_with_a_part() {
      heads.first() == 0
    } else {
      ends.is_empty()
    }

    add_bars(edit ends, edit heads, piece, starts[number])
  }

  layout_of(ends, heads, proof_only(starts[pieces.size]))
}

inline fn add_bars(edit ends: List<Size>, edit heads: List<Size>, piece: Piece, first_event: Size) {
  proved require are_bars(ends, heads, first_event) and piece.is_sound()
  claim are_bars(ends, heads, first_event + piece.events.words.size)

  add_shifted(edit heads, piece.heads, ends.size)
  add_shifted(edit ends, piece.ends, first_event)
}

inline fn add_shifted(edit all: List<Size>, more: [Size], shift: Size) {
  claim (old all).is_prefix_of(all) and all.size == old all.size + more.size
  claim every at, position in more { all[old all.size + at] == shift + position }

  for position in more { all.push(shift + position) }
}

fn layout_of(take ends: List<Size>, heads: [Size], event_count: ProofOnly<Int>) -> Layout {
  proved require are_bars(ends, heads, event_count) and (ends.is_empty() or heads.first() == 0)
  claim result.fits(event_count)

  staves = List.filled_by(heads.size, part => Stave {
    head: heads[part],
    bar_count: (heads.get(part + 1) else ends.size) - heads[part] - 1,
  })

  prove every stave in staves { music.rises(ends, stave.head, stave.end()) }

  Layout { staves, ends }
}

fn joined_events(pieces: [Piece], starts: [Int], new_ids: [List<Id>], kind_count: Size) -> Events {
  proved require are_a_score(pieces) and are_starts(starts, pieces)
  proved require renumbers(new_ids, pieces, kind_count) and kind_count <= 1 << 32
  claim result.has_room_for(starts[pieces.size])
    and result.have_kinds(starts[pieces.size], kind_count)

  if kind_count <= kinds_in_a_word {
    return Events { words: joined_words(pieces, starts, new_ids, proof_only(kind_count)) }
  }

  var events = Events { words: [] }
  for number, piece in pieces {
    invariant events.are_all_of(kind_count) and events.words.size == starts[number]

    for at, word in piece.events.words {
      invariant events.are_all_of(kind_count) and events.words.size == starts[number] + at

      events.push(new_ids[number][piece.events.kind(at) - 1], word & 3, music.note(word))
    }
  }

  events.words.grow_by(music.block_size, 0)
  events
}

fn joined_words(
  pieces: [Piece],
  starts: [Int],
  new_ids: [List<Id>],
  kind_count: ProofOnly<Size>,
) -> List<Word> {
  proved require are_starts(starts, pieces)
    and renumbers(new_ids, pieces, kind_count)
    and kind_count <= kinds_in_a_word
  claim result.size == starts[pieces.size] + music.block_size
  claim every at in 0..starts[pieces.size] { 0 < music.low_kind(result[at]) < kind_count }

  var all = List.filled(starts[pieces.size] + music.block_size, u32(0))
  parallel.parts(edit all, starts, (number, edit words) => {
    copy_renumbered(pieces[number].events, new_ids[number], edit words, kind_count)
  })

  all
}

inline fn copy_renumbered(own: Events, ids: [Id], edit words: [Word], kind_count: ProofOnly<Size>) {
  claim if kind_count <= kinds_in_a_word and every id in ids { 0 < id < kind_count } {
    every at in 0..own.words.size {
      at < words.size and 0 < music.low_kind(words[at]) < kind_count
    }
  }

  for at, word in own.words { words[at] = music.with_kind(word, ids[own.kind(at) - 1]) }
}
