// What each command does, from bytes to bytes. survey.stet does the same for `partners`.
import parallel
import ./archive { Archive, NoSuchPart, Unreadable }
import ./copies { Copies, PartCopies }
import ./fingerprints { Index, Scouts }
import ./meter { Meter, Prices }
import ./music { Stave }
import ./notation { Mistake }
import ./parsing
import ./part_code
import ./passage { Passage }
import ./pitch { Interval }
import ./planner
import ./printer { Pages, Printout }
import ./proofreader { Proofreader, is_same_score }
import ./report { Detail, Report }
import ./score { Unpacked }
import ./transposer { Unwritable }
import ./unpacking

// Only an older file can have one, and a score can't.
pub data CrInHeading {}

CrInHeading is Shown {
  fn text(self) -> Text {
    "its heading holds a carriage return. Unpack it, mend that and pack it again to transpose it"
  }
}

// An empty score is what a pipe delivers when the command before it has failed.
pub data NoParts {}

NoParts is Shown {
  fn text(self) -> Text { "it has no parts" }
}

// `list` says who follows whom.
pub data Packed { file: List<u8>, list: List<u8> }

pub fn pack(text: [u8]) -> Packed fails Mistake | NoParts {
  // No file is returned unless it unpacks to the score that was given.
  claim if succeeds { was_printed_back(result.file, text) }

  // Nor unless that score has a part.
  claim if succeeds {
    any parsing.parse(given) returned score { given == text and score.names.size > 0 }
  }

  file = unchecked_file(text)
  list = checked_list(file, text) else panic("the packed score doesn't unpack to the original")
  Packed { file, list }
}

fn unchecked_file(text: [u8]) -> List<u8> fails Mistake | NoParts {
  score = parsing.parse(text)
  if score.names.is_empty() { fail NoParts {} }
  parts = score.music.layout.parts()
  (index, copied) =
    parallel.both_complete(() => Index(score.music, parts), () => Copies(score.music))
  prices = Prices(score.music, parts)

  // Lower parts take longer, so they're started first.
  var packed_parts = List.filled(score.names.size, List<u8>())
  packed_parts.threaded_each((number, edit bits) => {
    part = score.names.size - 1 - number
    meter = Meter(score.music, prices, part)
    sources = PartCopies(copied, score.music.layout.staves, part)
    passages = plan(score.music.layout.staves[part], meter, sources, index)
    bits = part_code.write(score.music, part, passages)
  })

  packed_parts.reverse()
  archive.write(score, packed_parts)
}

simd fn plan(stave: Stave, meter: Meter, sources: PartCopies, index: Index) -> List<Passage> {
  var scouts = Scouts()
  stretches = planner.divide(
    u32(stave.bar_count),
    meter,
    sources,
    planner.most_routes,
    (bar, edit shortlist) => {
      scouts.advance(index, stave.head + bar, (soon, later) => meter.prefetch(soon, later))
      index.propose(stave, bar, edit shortlist)
    },
  )

  stretches.map(stretch => meter.passage(stretch))
}

pub fn unpack(file: [u8]) -> Printout fails Unreadable {
  opened = archive.open(file)
  Printout(opened, unpacking.all_parts(opened), first_part: 0)
}

// Returns a score that has just the named part, under the whole score's heading.
pub fn extract(file: [u8], name: Str) -> Printout fails Unreadable | NoSuchPart {
  opened = archive.open(file)
  part = opened.find_part(name)
  Printout(opened, unpacking.one_part(opened, part), first_part: part)
}

// The same, with each of its notes moved by the interval. It's always a score that `pack` accepts.
pub fn transpose(file: [u8], name: Str, interval: Interval) -> Printout
    fails Unreadable | NoSuchPart | Unwritable | CrInHeading {
  opened = archive.open(file)
  part = opened.find_part(name)
  moved = transposer.transposed(unpacking.one_part(opened, part), part, interval)
  if opened.heading.any(line => line.has('\r')) { fail CrInHeading {} }
  Printout(Archive { ..opened, sections: [opened.sections[part]] }, moved, first_part: 0)
}

// Returns the list of who follows whom.
pub fn list(file: [u8], detail: Detail) -> List<u8> fails Unreadable {
  unpack_with_list(archive.open(file), detail).1
}

fn unpack_with_list(opened: Archive, detail: Detail) -> (Unpacked, List<u8>) fails Unreadable {
  report = Report(opened.names())
  (unpacked, plans) = unpacking.with_passages(opened)
  lines = parallel.filled_by(
    plans.size,
    part => report.of_part(unpacked.music, part, plans[part], detail),
  )
  (unpacked, lines.join("").into_bytes())
}

// Returns the file's list, if it unpacks to the text.
fn checked_list(file: [u8], text: [u8]) -> List<u8>? {
  claim if result is not none { was_printed_back(file, text) }

  opened = archive.open(file) catch _ { return none }
  (unpacked, list) = unpack_with_list(opened, :totals) catch _ { return none }
  if matches(Printout(opened, unpacked, first_part: 0), text) { list } else { none }
}

// The file has been opened and unpacked, and the text of what came out is the same score as `text`.
spec fn was_printed_back(file: [u8], text: [u8]) -> Bool {
  any archive.open(bytes) returned opened {
    bytes == file and any unpack_with_list(unpacked, _) returned both {
      unpacked == opened
        and any Printout.new(frame, music, first_part) returned printout {
          (frame, music, first_part) == (opened, both.0, 0) and is_same_score(printout.text(), text)
        }
    }
  }
}

fn matches(printout: Printout, text: [u8]) -> Bool {
  claim if result { is_same_score(printout.text(), text) }

  var reader = Proofreader(text), pages = Pages(printout)
  while pages.advance() {
    invariant reader.original == text
      and reader.printed == pages.given()
      and identical(pages.printout, printout)

    reader.compare(pages.piece())
  }

  reader.approves()
}
