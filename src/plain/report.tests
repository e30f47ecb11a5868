// The list of who follows whom, in a musician's words.
import printf
import ./bar_code
import ./passage { Passage, Place, Reference }
import ./pitch { Interval }
import ./score { Part }

pub type Detail = totals | passages

// `plans` has the passages of each part.
pub fn write(parts: [Part], plans: [List<Passage>], detail: Detail) -> Text {
  var out = ""
  for part, plan in plans {
    out.add("{name(parts, part)}\n")
    heard = as_heard(parts, part, plan)
    rows = match detail {
      :totals => total_rows(parts, part, heard)
      :passages => heard.map(passage => passage_row(parts, part, passage))
    }

    width = rows.map(row => row.bars.size).max() else continue
    for row in rows {
      out.add("  {row.bars.pad_start(width)}  {row.description}\n")
    }
  }

  out
}

data Row { bars: Text, description: Text }

fn name(parts: [Part], part: Size) -> Text { printf.replace_control_chars(parts[part].name) }

// Has a row for each role that the part has, with the commonest first.
fn total_rows(parts: [Part], part: Size, plan: [Passage]) -> List<Row> {
  var totals = Map<Text, Int>()
  for passage in plan {
    name_of_role = if is_silent(parts[part], passage.start) {
      "resting"
    } else {
      role(parts, part, passage.reference)
    }

    totals.get_or_insert(name_of_role, 0) += passage.end - passage.start
  }

  totals.entry_list().sorted_by(entry => -entry.value).map(entry => Row {
    bars: "{entry.value} {if entry.value == 1 { "bar " } else { "bars" }}",
    description: entry.key,
  })
}

fn is_silent(part: Part, bar: Size) -> Bool { part.bars.at(bar).all(event => event.pitch is none) }

fn role(parts: [Part], part: Size, reference: Reference?) -> Text {
  to = reference else return "original"
  match (to.part == part, to.borrowing) {
    (true, :notes(_)) => "repeating itself"
    (true, :rhythm) => "repeating its rhythm"
    (false, :notes(_)) => "doubling {name(parts, to.part)}"
    (false, :rhythm) => "in rhythm with {name(parts, to.part)}"
  }
}

// Divides a part afresh, so that no passage mixes silent bars with others, or follows silent ones.
fn as_heard(parts: [Part], part: Size, plan: [Passage]) -> List<Passage> {
  var heard = List<Passage>()
  for passage in plan {
    for bar in passage.start..passage.end {
      var reference = passage.reference
      is_resting = is_silent(parts[part], bar)
      if reference is some(to) and (is_resting or is_silent(parts[to.part], bar + to.shift)) {
        reference = none
      }

      if bar > 0
          and is_silent(parts[part], bar - 1) == is_resting
          and heard[heard.size - 1].reference == reference {
        heard[heard.size - 1].end += 1
      } else {
        heard.push(Passage { start: bar, end: bar + 1, reference })
      }
    }
  }

  heard
}

// Bars are numbered from 1 here.
fn passage_row(parts: [Part], part: Size, passage: Passage) -> Row {
  first = passage.start + 1
  bars = if first == passage.end { "{first}" } else { "{first}-{passage.end}" }
  if is_silent(parts[part], passage.start) { return Row { bars, description: "resting" } }

  var description = role(parts, part, passage.reference)
  if passage.reference is some(to) {
    if to.shift != 0 { description.add(" from bar {first + to.shift}") }
    if to.borrowing is :notes(interval) and interval != pitch.unison {
      description.add(", {interval_name(interval)}")
    }

    corrected = corrected_bars(parts, part, passage, to)
    if corrected > 0 {
      description.add(", with {corrected.with_noun("bar", "bars")} corrected")
    }
  }

  Row { bars, description }
}

fn corrected_bars(parts: [Part], part: Size, passage: Passage, to: Reference) -> Int {
  var count = 0
  for bar in passage.start..passage.end {
    model = to.model(parts, Place { part, bar }) else panic("the plan follows a missing bar")
    if bar_code.needs_corrections(parts[part].bars.at(bar), model, to.borrowing) { count += 1 }
  }

  count
}

// The intervals within an octave, by how many steps they span.
table Degree | is_perfect: Bool {
  unison     | true
  second     | false
  third      | false
  fourth     | true
  fifth      | true
  sixth      | false
  seventh    | false
}

// Names an interval other than a unison, as in "down an octave and a major second".
pub fn interval_name(interval: Interval) -> Text {
  is_up = (interval.steps, interval.semitones) > (0, 0)
  steps = interval.steps.abs()
  excess = (if is_up { interval.semitones } else { -interval.semitones }) - pitch.natural_key(steps)
  degree = Degree.all[steps % 7]
  var words = List<Text>()
  if steps >= 7 {
    words.push(if steps < 14 { "an octave" } else { "{steps / 7} octaves" })
  }

  if degree is not :unison or excess != 0 { words.push("{quality(degree, excess)} {degree.name}") }
  "{if is_up { "up" } else { "down" }} {words.join(" and ")}"
}

// `excess` is how many semitones wider the interval is than a major or perfect one.
fn quality(degree: Degree, excess: Int) -> Text {
  if excess == 0 {
    return if degree.is_perfect { "a perfect" } else { "a major" }
  }

  if excess == -1 and not degree.is_perfect { return "a minor" }
  times = if excess < 0 and not degree.is_perfect { -excess - 1 } else { excess.abs() }
  match (times, excess > 0) {
    (1, true) => "an augmented"
    (1, false) => "a diminished"
    (_, true) => "a {times}-times augmented"
    (_, false) => "a {times}-times diminished"
  }
}
