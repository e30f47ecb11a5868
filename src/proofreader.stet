// Checks that what's printed from a packed file is the score that was given, apart from spacing.
//
// It compares texts, and shares no code with the parser, so that it would also notice something
// that the parser dropped.
must not panic

const byte_order_mark = "\u{feff}"

// Whether `printed` differs from `original` only in the ways that NOTES.md allows.
pub spec fn is_same_score(printed: [u8], original: [u8]) -> Bool {
  content(printed) == content(body(original))
}

spec fn body(text: [u8]) -> [u8] {
  if byte_order_mark.bytes.is_prefix_of(text) { text[byte_order_mark.size..] } else { text }
}

// The lines that aren't blank, each in the standard layout.
spec fn content(text: [u8]) -> [u8] {
  decreases text.size

  if text.size == 0 { return [] }
  end = text.find_where(byte => byte == '\n') else return standard_line(trimmed(text))
  standard_line(trimmed(text[..end])) + content(text[end + 1..])
}

// A heading line and a name keep their spacing.
spec fn standard_line(line: [u8]) -> [u8] {
  if line.size == 0 { return [] }
  if line[0] == '#' { return line + ['\n'] }
  if "part".bytes.is_prefix_of(line) { return "part ".bytes + trimmed(line[4..]) + ['\n'] }
  standard_bar(line) + ['\n']
}

// Outside markings, each run of spaces and tabs becomes one space.
spec fn standard_bar(bar: [u8]) -> [u8] {
  last = bar.last() else return []
  before = bar[..bar.size - 1]
  if not ends_in_gap(bar) { return standard_bar(before) + [last] }
  if ends_in_gap(before) { standard_bar(before) } else { standard_bar(before) + [' '] }
}

spec fn ends_in_gap(bar: [u8]) -> Bool {
  bar.last() is some(' ' | '\t') and not ends_in_marking(bar)
}

spec fn ends_in_marking(bar: [u8]) -> Bool {
  last = bar.last() else return false
  last == '[' or (last != ']' and ends_in_marking(bar[..bar.size - 1]))
}

spec fn trimmed(line: [u8]) -> [u8] {
  start = line.find_where(byte => not byte.is_space()) else return []
  last = line.find_last_where(byte => not byte.is_space()) else return []
  line[start..=last]
}

spec fn is_whole_lines(text: [u8]) -> Bool { text.size == 0 or text[text.size - 1] == '\n' }

// `printed` is the pages that it has been shown, and `rest` is what they've yet to match.
pub type Proofreader {
  pub readonly original: ProofOnly<List<u8>>,
  pub readonly printed: ProofOnly<List<u8>> = proof_only([]),
  rest: [u8],
  has_differed: Bool = false,
}
  claim @has_differed or is_whole_lines(@printed)
  claim @has_differed or content(@printed) + content(@rest) == content(body(@original))

pub fn Proofreader.new(original: [u8]) -> Proofreader {
  claim result.original == original and result.printed.size == 0

  Proofreader {
    original: proof_only(original),
    rest: original.strip_prefix(byte_order_mark) else original,
  }
}

pub fn Proofreader.compare(edit self, page: [u8]) {
  claim @printed == old @printed + page and @original == old @original

  proof content_of_joined(@printed, page)
  @printed = proof_only(@printed + page)
  if matching_size(@rest, page) is some(size) {
    @rest = @rest[size..]
  } else {
    @has_differed = true
  }
}

// Whether the pages so far are the whole score.
pub fn Proofreader.approves(self) -> Bool {
  claim if result { is_same_score(@printed, @original) }

  not @has_differed and without_blank_lines(@rest).is_empty()
}

// Returns how much of `text` it takes to match the page's lines.
fn matching_size(text: [u8], page: [u8]) -> Size? {
  claim if result is some(size) {
    size <= text.size
      and is_whole_lines(page)
      and content(text) == content(page) + content(text[size..])
  }

  if page.last() is some(last) and last != '\n' { return none }
  if text.starts_with(page) {
    proof content_of_joined(page, text[page.size..])
    return page.size
  }

  var given = text, printed = without_blank_lines(page)
  spec var matched: [u8] = []
  while not printed.is_empty() {
    invariant given.size <= text.size and given == text[text.size - given.size..]
    invariant content(text) == matched + content(given)
    invariant content(page) == matched + content(printed)

    (line, later_printed) = cut_line(printed)
    (other, later_given) = cut_line(without_blank_lines(given))
    if other != line and tidied(other) != tidied(line) { return none }
    (given, printed) = (later_given, without_blank_lines(later_printed))
    spec matched += standard_line(line)
  }

  text.size - given.size
}

// Returns the first line, trimmed, and the text after it.
inline fn cut_line(text: [u8]) -> ([u8], [u8]) {
  claim content(text) == standard_line(result.0) + content(result.1)
  claim result.1.size <= text.size and result.1 == text[text.size - result.1.size..]

  end = text.find_or_end('\n')
  (trim(text[..end]), text[min(end + 1, text.size)..])
}

inline fn without_blank_lines(text: [u8]) -> [u8] {
  claim content(result) == content(text)
  claim result.size <= text.size and result == text[text.size - result.size..]

  var rest = text
  while rest is [first, ..] and first.is_space() {
    (line, later) = cut_line(rest)
    if not line.is_empty() { break }
    rest = later
  }

  rest
}

inline fn trim(line: [u8]) -> [u8] {
  claim result == trimmed(line)

  line.trim()
}

fn tidied(line: [u8]) -> List<u8> {
  claim result == standard_line(line)

  if line.is_empty() { return [] }
  if line[0] == '#' { return concat([line, "\n"]) }
  if line.starts_with("part") { return concat(["part ", trim(line[4..]), "\n"]) }
  tidied_bar(line) + ['\n']
}

fn tidied_bar(bar: [u8]) -> List<u8> {
  claim result == standard_bar(bar)

  var out = List<u8>(), is_in_marking = false, was_gap = false
  out.reserve(bar.size + 1)
  for at, byte in bar {
    invariant is_in_marking == ends_in_marking(bar[..at]) and was_gap == ends_in_gap(bar[..at])

    is_in_marking = byte == '[' or (is_in_marking and byte != ']')
    is_gap = byte is ' ' | '\t' and not is_in_marking
    if not is_gap { out.push(byte) } else if not was_gap { out.push(' ') }
    was_gap = is_gap
  }

  out
}

proof fn content_of_joined(first: [u8], second: [u8]) {
  decreases first.size
  claim if is_whole_lines(first) { content(first + second) == content(first) + content(second) }

  if first.find_where(byte => byte == '\n') is some(end) {
    content_of_joined(first[end + 1..], second)
  }
}
