// The list of who follows whom, in a musician's words.
import printf
import ./bar_code
import ./music { Music }
import ./passage { Passage, Place, Reference }
import ./pitch { Interval }
import ./script { Entry }

pub type Detail = totals | passages

pub type Report { names: List<Text> }

pub fn Report.new(names: [Text]) -> Report {
  Report { names: names.map(name => printf.replace_control_chars(name)) }
}

// Returns a part's lines in the list of totals.
pub fn Report.totals(self, part: Size, entries: [Entry]) -> Text {
  @lines(part, @total_rows(part, entries))
}

pub fn Report.passages(self, music: Music, part: Size, entries: [Entry]) -> Text {
  @lines(part, with_rests_joined(entries).map(entry => @passage_row(music, part, entry)))
}

fn Report.lines(self, part: Size, rows: [Row]) -> Text {
  var out = "{@names[part]}\n"
  width = rows.map(row => row.bars.size).max() else 0
  for row in rows {
    out.add("  {row.bars.pad_start(width)}  {row.description}\n")
  }

  out
}

data Row { bars: Text, description: Text }

// Has a row for each role that the part has, with the commonest first. Roles that tie are in the
// order that they first came. Rests are borrowed like any other bars, but players who rest together
// aren't following each other.
fn Report.total_rows(self, part: Size, entries: [Entry]) -> List<Row> {
  var roles = Map<Size, (Reference?, Int)>(), resting = 0, roles_before_resting: Size = 0
  for entry in entries {
    Entry { passage, playing_bars } = entry
    if playing_bars > 0 {
      roles.get_or_insert(role_number(passage.reference), (passage.reference, 0)).1 += playing_bars
    }

    if resting == 0 { roles_before_resting = roles.size }
    resting += passage.end - passage.start - playing_bars
  }

  var counts = roles.map((_, (first, count)) => (@role(part, first), count))
  if resting > 0 { counts.insert(roles_before_resting, ("resting", resting)) }

  // Two names may only differ by control characters, which aren't shown.
  var totals = Map<Text, Int>()
  for (role, count) in counts { totals.get_or_insert(role, 0) += count }
  totals.entry_list().sorted_by(entry => -entry.value).map(entry => Row {
    bars: "{entry.value} {if entry.value == 1 { "bar " } else { "bars" }}",
    description: entry.key,
  })
}

fn role_number(reference: Reference?) -> Size {
  to = reference else return 0
  1 + 2 * to.part + Int(to.borrowing is :rhythm)
}

fn Report.role(self, part: Size, reference: Reference?) -> Text {
  to = reference else return "original"
  match (to.part == part, to.borrowing) {
    (true, :notes(_)) => "repeating itself"
    (true, :rhythm) => "repeating its rhythm"
    (false, :notes(_)) => "doubling {@names[to.part]}"
    (false, :rhythm) => "in rhythm with {@names[to.part]}"
  }
}

// A long rest is often stored as one bar and then a repeat of it, but a player counts it as one.
fn with_rests_joined(entries: [Entry]) -> List<Entry> {
  var joined = List<Entry>(), was_resting = false
  for entry in entries {
    is_resting = entry.playing_bars == 0
    if was_resting and is_resting {
      joined[joined.size - 1].passage.end = entry.passage.end
    } else {
      joined.push(entry)
    }

    was_resting = is_resting
  }

  joined
}

// Bars are numbered from 1 here.
fn Report.passage_row(self, music: Music, part: Size, entry: Entry) -> Row {
  Entry { passage, playing_bars } = entry
  first = passage.start + 1
  bars = if first == passage.end { "{first}" } else { "{first}-{passage.end}" }
  if playing_bars == 0 { return Row { bars, description: "resting" } }

  var description = @role(part, passage.reference)
  if passage.reference is some(to) {
    if to.shift != 0 { description.add(" from bar {first + to.shift}") }
    if to.borrowing is :notes(interval) and interval != pitch.unison {
      description.add(", {interval_name(interval)}")
    }

    corrected = corrected_bars(music, part, passage, to)
    if corrected > 0 {
      description.add(", with {corrected.with_noun("bar", "bars")} corrected")
    }
  }

  Row { bars, description }
}

fn corrected_bars(score: Music, part: Size, passage: Passage, to: Reference) -> Int {
  var count = 0
  for bar in passage.start..passage.end {
    model = to.model(score, Place { part, bar }) else panic("the plan follows a missing bar")
    span = score.span(score.position(part, bar))
    count += Int(bar_code.needs_corrections(score, span, model.start, to.borrowing.offset()))
  }

  count
}

// The intervals within an octave, by how many steps they span.
table Degree | is_perfect: Bool {
  unison     | true
  second     | false
  third      | false
  fourth     | true
  fifth      | true
  sixth      | false
  seventh    | false
}

// Names an interval other than a unison, as in "down an octave and a major second".
fn interval_name(interval: Interval) -> Text {
  is_up = (interval.steps, interval.semitones) > (0, 0)
  steps = interval.steps.abs()
  excess = (if is_up { interval.semitones } else { -interval.semitones }) - pitch.natural_key(steps)
  degree = Degree.all[steps % 7]
  var words = List<Text>()
  if steps >= 7 {
    words.push(if steps < 14 { "an octave" } else { "{steps / 7} octaves" })
  }

  if degree is not :unison or excess != 0 { words.push("{quality(degree, excess)} {degree.name}") }
  "{if is_up { "up" } else { "down" }} {words.join(" and ")}"
}

// `excess` is how many semitones wider the interval is than a major or perfect one.
fn quality(degree: Degree, excess: Int) -> Text {
  if excess == 0 {
    return if degree.is_perfect { "a perfect" } else { "a major" }
  }

  if excess == -1 and not degree.is_perfect { return "a minor" }
  times = if excess < 0 and not degree.is_perfect { -excess - 1 } else { excess.abs() }
  match (times, excess > 0) {
    (1, true) => "an augmented"
    (1, false) => "a diminished"
    (_, true) => "a {times}-times augmented"
    (_, false) => "a {times}-times diminished"
  }
}
