// The list of who follows whom, in a musician's words.
import printf
import ./bar_code
import ./passage { Passage, Place, Reference }
import ./pitch { Interval }
import ./score { Part }

pub type Detail = totals | passages

// `plans` has the passages of each part.
pub fn write(parts: [Part], plans: [List<Passage>], detail: Detail) -> Text {
  var out = ""
  for part, plan in plans {
    out.add("{name(parts, part)}\n")
    rows = match detail {
      :totals => total_rows(parts, part, plan)
      :passages =>
        with_rests_joined(parts[part], plan).map(passage => passage_row(parts, part, passage))
    }

    width = rows.map(row => row.bars.size).max() else continue
    for row in rows {
      out.add("  {row.bars.pad_start(width)}  {row.description}\n")
    }
  }

  out
}

data Row { bars: Text, description: Text }

fn name(parts: [Part], part: Size) -> Text { printf.replace_control_chars(parts[part].name) }

// Has a row for each role that the part has, with the commonest first.
fn total_rows(parts: [Part], part: Size, plan: [Passage]) -> List<Row> {
  var totals = Map<Text, Int>()
  for passage in plan {
    playing = playing_bars(parts[part], passage)
    resting = passage.end - passage.start - playing
    if playing > 0 {
      totals.get_or_insert(role(parts, part, passage.reference), 0) += playing
    }

    if resting > 0 { totals.get_or_insert("resting", 0) += resting }
  }

  totals.entry_list().sorted_by(entry => -entry.value).map(entry => Row {
    bars: "{entry.value} {if entry.value == 1 { "bar " } else { "bars" }}",
    description: entry.key,
  })
}

// Rests are borrowed like any other bars, but players who rest together aren't following each
// other.
fn playing_bars(part: Part, passage: Passage) -> Int {
  var count = 0
  for bar in passage.start..passage.end {
    if part.bars.at(bar).any(event => event.pitch is not none) { count += 1 }
  }

  count
}

fn role(parts: [Part], part: Size, reference: Reference?) -> Text {
  to = reference else return "original"
  match (to.part == part, to.borrowing) {
    (true, :notes(_)) => "repeating itself"
    (true, :rhythm) => "repeating its rhythm"
    (false, :notes(_)) => "doubling {name(parts, to.part)}"
    (false, :rhythm) => "in rhythm with {name(parts, to.part)}"
  }
}

// A long rest is often stored as one bar and then a repeat of it, but a player counts it as one.
fn with_rests_joined(part: Part, plan: [Passage]) -> List<Passage> {
  var joined = List<Passage>(), was_resting = false
  for passage in plan {
    is_resting = playing_bars(part, passage) == 0
    if was_resting and is_resting {
      joined[joined.size - 1].end = passage.end
    } else {
      joined.push(passage)
    }

    was_resting = is_resting
  }

  joined
}

// Bars are numbered from 1 here.
fn passage_row(parts: [Part], part: Size, passage: Passage) -> Row {
  first = passage.start + 1
  bars = if first == passage.end { "{first}" } else { "{first}-{passage.end}" }
  if playing_bars(parts[part], passage) == 0 { return Row { bars, description: "resting" } }

  var description = role(parts, part, passage.reference)
  if passage.reference is some(to) {
    if to.shift != 0 { description.add(" from bar {first + to.shift}") }
    if to.borrowing is :notes(interval) and interval != pitch.unison {
      description.add(", {interval_name(interval)}")
    }

    corrected = corrected_bars(parts, part, passage, to)
    if corrected > 0 {
      description.add(", with {corrected.with_noun("bar", "bars")} corrected")
    }
  }

  Row { bars, description }
}

fn corrected_bars(parts: [Part], part: Size, passage: Passage, to: Reference) -> Int {
  var count = 0
  for bar in passage.start..passage.end {
    model = to.model(parts, Place { part, bar }) else panic("the plan follows a missing bar")
    if bar_code.needs_corrections(parts[part].bars.at(bar), model, to.borrowing) { count += 1 }
  }

  count
}

// The intervals within an octave, by how many steps they span.
table Degree | is_perfect: Bool {
  unison     | true
  second     | false
  third      | false
  fourth     | true
  fifth      | true
  sixth      | false
  seventh    | false
}

// Names an interval other than a unison, as in "down an octave and a major second".
fn interval_name(interval: Interval) -> Text {
  is_up = (interval.steps, interval.semitones) > (0, 0)
  steps = interval.steps.abs()
  excess = (if is_up { interval.semitones } else { -interval.semitones }) - pitch.natural_key(steps)
  degree = Degree.all[steps % 7]
  var words = List<Text>()
  if steps >= 7 {
    words.push(if steps < 14 { "an octave" } else { "{steps / 7} octaves" })
  }

  if degree is not :unison or excess != 0 { words.push("{quality(degree, excess)} {degree.name}") }
  "{if is_up { "up" } else { "down" }} {words.join(" and ")}"
}

// `excess` is how many semitones wider the interval is than a major or perfect one.
fn quality(degree: Degree, excess: Int) -> Text {
  if excess == 0 {
    return if degree.is_perfect { "a perfect" } else { "a major" }
  }

  if excess == -1 and not degree.is_perfect { return "a minor" }
  times = if excess < 0 and not degree.is_perfect { -excess - 1 } else { excess.abs() }
  match (times, excess > 0) {
    (1, true) => "an augmented"
    (1, false) => "a diminished"
    (_, true) => "a {times}-times augmented"
    (_, false) => "a {times}-times diminished"
  }
}
