// Who plays with whom, worked out slowly from a score's text in the standard layout. It never sees
// a packed file.
import printf
import ./pitch { Interval, Pitch }
import ./report { interval_name }

data Event { length: Text, top: Pitch?, is_tied: Bool }
data Part { name: Text, bars: List<List<Event>> = [] }

// Bars count from 1, and both ends are included.
data Row { first: Int, last: Int, other: Int, words: Text }

// Returns each part's lines.
pub fn reports(text: Str, least: Int, first: Int, last: Int) -> List<Text> {
  parts = read_parts(text)
  List.filled_by(parts.size, part => {
    rows = all_rows(parts, part, least)
      .map(row => Row { ..row, first: max(row.first, first), last: min(row.last, last) })
      .filter(row => row.first <= row.last)
      .sorted_by(row => (row.first, row.other))

    width = rows.map(row => numbers(row).size).max() else 0
    "{parts[part].name}\n"
      + rows.map(row => "  {numbers(row).pad_start(width)}  {row.words}\n").join("")
  })
}

fn numbers(row: Row) -> Text {
  if row.first == row.last { "{row.first}" } else { "{row.first}-{row.last}" }
}

fn read_parts(text: Str) -> List<Part> {
  var parts = List<Part>()
  for line in text.lines() {
    if line.strip_prefix("part ") is some(name) {
      parts.push(Part { name: printf.replace_control_chars(name) })
    } else if not parts.is_empty() and not line.is_empty() {
      unmarked = line.split(']').map(piece => piece.cut('[').0).join("")
      parts[parts.size - 1].bars.push(unmarked.words().map(word => read_event(word)))
    }
  }

  parts
}

fn read_event(word: Str) -> Event {
  (names, some(length)) = word.cut(':') else panic("an event has no length")
  tones = names.split('+').filter_map(name => ((try pitch.read(name)).0, name.ends_with("~")))
  top = tones.max_by(tone => (tone.0.staff_step(), tone.0.accidental()))?.0
  Event { length, top, is_tied: tones.any(tone => tone.1 and top == tone.0) }
}

fn is_resting(bar: [Event]) -> Bool { bar.all(event => event.top is none) }

fn share_rhythm(mine: Part, theirs: Part, bar: Int) -> Bool {
  if bar > theirs.bars.size or is_resting(mine.bars[bar - 1]) { return false }
  rhythm(mine.bars[bar - 1]) == rhythm(theirs.bars[bar - 1])
}

fn rhythm(bar: [Event]) -> List<(Text, Bool, Bool)> {
  bar.map(event => (event.length, event.top is none, event.is_tied))
}

fn doubling(mine: Part, theirs: Part, bar: Int) -> Interval? {
  var intervals = List<Interval>()
  for at, event in mine.bars[bar - 1] {
    if event.top is some(note) and theirs.bars[bar - 1][at].top is some(fellow) {
      _ = intervals.push_unique(fellow.interval_to(note))
    }
  }

  if intervals is [only] { only } else { none }
}

// Returns the first and last bars of each longest run that passes the test.
fn longest_runs(first: Int, last: Int, passes: fn(Int) -> Bool) -> List<(Int, Int)> {
  var runs = List<(Int, Int)>()
  for bar in first..=last {
    if not passes(bar) { continue }
    if bar > first and passes(bar - 1) {
      runs[runs.size - 1].1 = bar
    } else {
      runs.push((bar, bar))
    }
  }

  runs
}

fn all_rows(parts: [Part], part: Int, least: Int) -> List<Row> {
  mine = parts[part]
  var rows = List<Row>(), accompanied = Set<Int>()
  for other, theirs in parts {
    if other == part { continue }
    for (first, last) in longest_runs(1, mine.bars.size, bar => share_rhythm(mine, theirs, bar)) {
      for bar in first..=last { accompanied.add(bar) }
      if last - first + 1 >= least {
        rows.append(stretch_rows(mine, theirs, other, first, last, least))
      }
    }
  }

  for (first, last) in longest_runs(1, mine.bars.size, bar => is_resting(mine.bars[bar - 1])) {
    rows.push(Row { first, last, other: part, words: "resting" })
  }

  alone = longest_runs(
    1,
    mine.bars.size,
    bar => not is_resting(mine.bars[bar - 1]) and not accompanied.has(bar),
  )
  rows + alone.map(((first, last)) => Row { first, last, other: part, words: "alone" })
}

fn stretch_rows(
  mine: Part,
  theirs: Part,
  other: Int,
  low: Int,
  high: Int,
  least: Int,
) -> List<Row> {
  var intervals = List<Interval>(), rows = List<Row>()
  for bar in low..=high {
    if doubling(mine, theirs, bar) is some(interval) { _ = intervals.push_unique(interval) }
  }

  for interval in intervals {
    ending = if interval == pitch.unison { "" } else { ", {interval_name(interval)}" }
    for (first, last) in longest_runs(low, high, bar => doubling(mine, theirs, bar) == interval) {
      if last - first + 1 >= least {
        rows.push(Row { first, last, other, words: "doubling {theirs.name}{ending}" })
      }
    }
  }

  remaining = longest_runs(low, high, bar => not rows.any(row => row.first <= bar <= row.last))
  rows + remaining.map(((first, last)) => Row {
    first,
    last,
    other,
    words: "in rhythm with {theirs.name}",
  })
}
