// Parses a score on all cores, a piece of its text at a time, and then joins the pieces.
import parallel
import ./kinds { Kind, Kinds }
import ./music { Events, Layout, Music, Stave, kinds_in_a_word }
import ./notation { Mistake, Piece }
import ./score { Id, Score, Tone, Vocabulary }
import ./tally { Tally }

// Smaller pieces would spend too long learning the same events as each other.
const usual_piece_size = 1 << 19

pub fn parse(text: [u8], piece_size: Size = usual_piece_size) -> Score fails Mistake {
  body = text.strip_prefix(notation.byte_order_mark) else text
  cuts = cuts_between_lines(body, max(piece_size, body.size / 32))
  pieces = parallel.filled_by(cuts.size - 1, number => {
    notation.read(body[cuts[number]..cuts[number + 1]], is_in_part: number > 0)
  }) catch _ {
    []
  }

  // A piece doesn't know what came before it. So if anything seems wrong, it's all read in one
  // piece.
  if can_join(pieces) { joined(pieces) } else { joined([notation.read(body, is_in_part: false)]) }
}

fn cuts_between_lines(text: [u8], piece_size: Size) -> List<Size> {
  var cuts: List<Size> = [0], at: Size = 0
  loop {
    at = min(at + piece_size, text.size)
    at = min(at + text[at..].find_or_end('\n') + 1, text.size)
    cuts.push(at)
    if at == text.size { return cuts }
  }
}

fn can_join(pieces: [Piece]) -> Bool {
  var names = Set<Text>()
  for piece in pieces { names.add_all(piece.names) }
  names.size == pieces.sum(piece => piece.names.size)
    and pieces is [first, ..]
    and not first.names.is_empty()
}

fn joined(pieces: [Piece]) -> Score {
  var shapes = Tally<Tone>(), lengths = Tally<u8>(), marks = Tally<u8>(), all_kinds = Kinds()
  new_ids = pieces.map(piece => {
    (shape_ids, length_ids, marks_ids) =
      (shapes.add_all(piece.shapes), lengths.add_all(piece.lengths), marks.add_all(piece.marks))
    renumbered(piece.kinds.all, shape_ids, length_ids, marks_ids).map(kind => all_kinds.id(kind))
  })

  (shape_ranks, length_ranks, marks_ranks) = (shapes.ranked(), lengths.ranked(), marks.ranked())
  Score {
    heading: pieces[0].heading,
    names: pieces.flat_map(piece => piece.names.keys()),
    vocabulary: Vocabulary {
      shapes: shape_ranks.items,
      lengths: length_ranks.items,
      marks: marks_ranks.items,
    },
    music: Music {
      layout: joined_layout(pieces),
      event_count: pieces.sum(piece => piece.events.words.size),
      events: joined_events(pieces, new_ids, all_kinds.all.size),
      kinds: [all_kinds.all[0]]
        + renumbered(all_kinds.all, shape_ranks.new_ids, length_ranks.new_ids, marks_ranks.new_ids),
    },
  }
}

// Leaves out the first kind, which is unused.
fn renumbered(all: [Kind], shapes: [Id], lengths: [Id], marks: [Id]) -> List<Kind> {
  all[1..].map(kind => Kind {
    shape: shapes[kind.shape],
    length: lengths[kind.length],
    marks: marks[kind.marks],
  })
}

fn joined_layout(pieces: [Piece]) -> Layout {
  var heads = List<Size>(), ends = List<Size>(), first_event: Size = 0
  ends.reserve_exact(pieces.sum(piece => piece.ends.size))
  for piece in pieces {
    for head in piece.heads { heads.push(ends.size + head) }
    for end in piece.ends { ends.push(first_event + end) }
    first_event += piece.events.words.size
  }

  heads.push(ends.size)
  staves = List.filled_by(heads.size - 1, part => Stave {
    head: heads[part],
    bar_count: heads[part + 1] - heads[part] - 1,
  })

  Layout { staves, ends }
}

// `new_ids` has the number in the whole score for each kind of each piece, from its kind 1 on.
fn joined_events(pieces: [Piece], new_ids: [List<Id>], kind_count: Size) -> Events {
  var starts: List<Int> = [0]
  for number, piece in pieces { starts.push(starts[number] + piece.events.words.size) }
  var events = Events { words: List.filled(starts[pieces.size] + music.block_size, u32(0)) }
  parallel.parts(edit events.words, starts, (number, edit words) => {
    (own, ids) = (pieces[number].events, new_ids[number])
    for at, word in own.words { words[at] = music.with_kind(word, ids[own.kind(at) - 1]) }
  })

  if kind_count > kinds_in_a_word {
    for number, piece in pieces {
      for at in 0..piece.events.words.size {
        events.kind_groups.push(new_ids[number][piece.events.kind(at) - 1] / kinds_in_a_word)
      }
    }
  }

  events
}
