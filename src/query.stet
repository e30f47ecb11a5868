// What `--least` and `--bars` ask of a report.

// It shows the bars from `start` up to `end`, which count from 0.
pub data Query { least: Size = 1, start: Size = 0, end: Size = Size.largest() }

pub table BadOption | message: Str {
  least             | "--least has to be a whole number from 1 up"
  bars              | "--bars has to be a bar or a range, such as 4 or 4-9, that counts from 1 and runs forward"
}

// A number that's too large for a Size is read as the largest one, which no score reaches either.
pub fn parse(least: Text?, bars: Text?) -> Query fails BadOption {
  var query = Query {}
  if least is some(digits) { query.least = count(digits) else fail :least }
  if bars is some(range) {
    (first, after_dash) = range.cut('-')
    last = after_dash else first
    query.start = (count(first) else fail :bars) - 1
    query.end = count(last) else fail :bars
    if magnitude(first) > magnitude(last) { fail :bars }
  }

  query
}

fn count(digits: Str) -> Size? {
  number = try digits.bytes.parse_size_clamped()
  if number == 0 { none } else { number }
}

// Puts numbers of any length in order.
fn magnitude(digits: Str) -> (Size, Str) {
  significant = digits.trim_start_chars("0")
  (significant.size, significant)
}
