// What each command does, from bytes to bytes.
import parallel
import ./archive { Archive, Unreadable }
import ./fingerprints { Index, Scouts }
import ./meter { Meter, Prices }
import ./music { Music, Stave }
import ./notation { Mistake }
import ./parsing
import ./part_code
import ./passage { Passage }
import ./planner
import ./printer { Printout }
import ./report { Detail, Report }
import ./unpacking

// Has the names of the parts that there are.
pub data NoSuchPart { names: List<Text> }

NoSuchPart is Shown {
  fn text(self) -> Text {
    if @names.is_empty() {
      "it has no parts"
    } else {
      "it has no such part, only {@names.join(", ")}"
    }
  }
}

// `list` says who follows whom.
pub data Packed { file: List<u8>, list: List<u8> }

pub fn pack(text: [u8]) -> Packed fails Mistake {
  // No file is returned unless it unpacks to the score that was given.
  claim if succeeds { checked_list(result.file, text) returned some(_) }

  file = unchecked_file(text)
  list = checked_list(file, text) else panic("the packed score doesn't unpack to the original")
  Packed { file, list }
}

fn unchecked_file(text: [u8]) -> List<u8> fails Mistake {
  score = parsing.parse(text)
  parts = score.music.layout.parts()
  index = Index(score.music, parts)
  prices = Prices(score.music, parts)

  // Lower parts take longer, so they're started first.
  var packed_parts = List.filled(score.names.size, List<u8>())
  packed_parts.threaded_each((number, edit bits) => {
    part = score.names.size - 1 - number
    meter = Meter(score.music, prices, part)
    bits =
      part_code.write(score.music, part, meter, plan(score.music.layout.staves[part], meter, index))
  })

  packed_parts.reverse()
  archive.write(score, packed_parts)
}

simd fn plan(stave: Stave, meter: Meter, index: Index) -> List<Passage> {
  var scouts = Scouts()
  stretches = planner.divide(
    u32(stave.bar_count),
    meter,
    planner.most_routes,
    (bar, edit shortlist) => {
      scouts.advance(index, stave.head + bar, (soon, later) => meter.prefetch(soon, later))
      index.propose(stave, bar, edit shortlist)
    },
  )

  stretches.map(stretch => meter.passage(stretch))
}

pub fn unpack(file: [u8]) -> Printout fails Unreadable {
  opened = archive.open(file)
  Printout(opened, unpacking.all_parts(opened), first_part: 0)
}

// Returns a score that has just the named part, under the whole score's heading.
pub fn extract(file: [u8], name: Str) -> Printout fails Unreadable | NoSuchPart {
  opened = archive.open(file)
  part = opened.sections.find_where(section => section.name == name)
    else fail NoSuchPart { names: opened.sections.map(section => section.name) }

  Printout(opened, unpacking.one_part(opened, part), first_part: part)
}

// Returns the list of who follows whom.
pub fn list(file: [u8], detail: Detail) -> List<u8> fails Unreadable {
  opened = archive.open(file)
  if detail is :totals { return unpack_with_totals(opened).1 }

  report = Report(opened.sections.map(section => section.name))
  (music, plans) = unpacking.with_passages(opened, (_, entries) => copy entries)
  parallel
    .filled_by(plans.size, part => report.passages(music, part, plans[part]))
    .join("")
    .into_bytes()
}

fn unpack_with_totals(opened: Archive) -> (Music, List<u8>) fails Unreadable {
  report = Report(opened.sections.map(section => section.name))
  (music, totals) = unpacking.with_passages(opened, (part, entries) => report.totals(part, entries))
  (music, totals.join("").into_bytes())
}

// Returns the file's list, if it unpacks to the same words on the same lines. It compares texts,
// and not parsed scores, so that it would also notice something that the parser dropped.
fn checked_list(file: [u8], text: [u8]) -> List<u8>? {
  opened = archive.open(file) catch _ { return none }
  (music, list) = unpack_with_totals(opened) catch _ { return none }
  body = text.strip_prefix(notation.byte_order_mark) else text
  var matched: Size? = 0
  Printout(opened, music, first_part: 0).each_page(page => {
    if matched is some(at) {
      matched = matching_size(body[at..], page).map(size => at + size)
    }
  })

  if body[try matched..].trim().is_empty() { list } else { none }
}

// Returns how much of `text` it takes to match the page's lines, apart from their spacing.
fn matching_size(text: [u8], page: [u8]) -> Size? {
  if text.starts_with(page) { return page.size }

  var rest = text
  for line in page.split('\n') {
    if line.is_empty() { continue }
    (given, after) = rest.trim_start().cut('\n')
    if given.trim_end() != line and given.words().list() != line.words().list() { return none }
    rest = after else []
  }

  text.size - rest.size
}
