// What each command does, from bytes to bytes.
//
// This folder is a simple, slow version of the program, so a change to the real one's answers has
// to be made here too. It shares no code with the real one, and comparison.tests, partners.tests
// and transposer.tests check that the two agree.
import parallel
import ./archive { Unreadable }
import ./copies { Phrases }
import ./fingerprints { Index }
import ./notation { Mistake }
import ./part_code { Meter }
import ./passage { Passage, Place }
import ./planner
import ./report { Detail }
import ./score { Part }
import ./unpacking

// How many references the planner follows at once. More would take longer, for very little gain.
const max_routes = 12

// Has the names of the parts that there are.
pub data NoSuchPart { names: List<Text> }

NoSuchPart is Shown {
  fn text(self) -> Text {
    if @names.is_empty() {
      "it has no parts"
    } else {
      "it has no such part, only {@names.join(", ")}"
    }
  }
}

pub data NoParts {}

NoParts is Shown {
  fn text(self) -> Text { "it has no parts" }
}

pub fn pack(text: [u8]) -> List<u8> fails Mistake | NoParts {
  score = notation.parse(text)
  if score.parts.is_empty() { fail NoParts {} }
  (index, phrases) = (Index(score.parts), Phrases(score.parts))
  packed_parts = parallel.filled_by(score.parts.size, part => {
    part_code.write(score.parts, part, plan(score.parts, part, index, phrases))
  })

  file = archive.write(score, packed_parts)
  if not restores(file, text) { panic("the packed score doesn't unpack to the original") }
  file
}

fn plan(parts: [Part], part: Size, index: Index, phrases: Phrases) -> List<Passage> {
  planner.divide(
    parts[part].bars.count(),
    Meter(parts, part),
    max_routes,
    bar => phrases.copies(parts, Place { part, bar }),
    (bar, edit proposals) => { index.propose(parts, Place { part, bar }, edit proposals) },
  )
}

pub fn unpack(file: [u8]) -> List<u8> fails Unreadable {
  score = unpacking.all_parts(archive.open(file)).score
  notation.write(score.heading, score.vocabulary, score.parts)
}

// Returns a score that has just the named part, under the whole score's heading.
pub fn extract(file: [u8], name: Str) -> List<u8> fails Unreadable | NoSuchPart {
  opened = archive.open(file)
  part = opened.sections.find_where(section => section.name == name)
    else fail NoSuchPart { names: opened.sections.map(section => section.name) }

  score = unpacking.one_part(opened, part).score
  notation.write(score.heading, score.vocabulary, score.parts[part..part + 1])
}

// Returns the list of who follows whom.
pub fn list(file: [u8], detail: Detail) -> List<u8> fails Unreadable {
  unpacked = unpacking.all_parts(archive.open(file))
  plans = unpacked.plans.map(passages => passages else panic("a part wasn't unpacked"))
  report.write(unpacked.score.parts, plans, detail).into_bytes()
}

// Whether the file unpacks to the same words on the same lines. It compares texts, and not parsed
// scores, so that it would also notice something that the parser dropped.
fn restores(file: [u8], text: [u8]) -> Bool {
  restored = unpack(file) catch _ { return false }
  restored == text or without_layout(restored) == without_layout(text)
}

fn without_layout(text: [u8]) -> List<u8> {
  var out = List<u8>()
  for line in (text.strip_prefix(notation.byte_order_mark) else text).split('\n') {
    for word in line.words() {
      out.extend(word)
      out.push(' ')
    }

    if not line.trim().is_empty() { out.push('\n') }
  }

  out
}
