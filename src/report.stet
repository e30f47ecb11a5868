// The lists of who follows whom and who plays with whom, in a musician's words.
import printf
import ./bar_code
import ./bar_runs { Run }
import ./music { Music, Span, is_note }
import ./partners { Role }
import ./passage { Passage, Place, Reference }
import ./pitch { Interval }

pub type Detail = totals | passages

pub type Report { names: List<Text> }

pub fn Report.new(names: [Text]) -> Report {
  Report { names: names.map(name => printf.replace_control_chars(name)) }
}

// Returns a part's lines in the list. `plan` has its passages, as they're stored.
pub fn Report.of_part(self, score: Music, part: Size, plan: [Passage], detail: Detail) -> Text {
  runs = runs_of(score, part, plan)
  rows = match detail {
    :totals => @total_rows(part, runs)
    :passages => runs.map(run => @passage_row(score, part, run))
  }

  @lines(part, rows)
}

// Returns a part's lines in the report of who plays with whom.
pub fn Report.of_partners(self, part: Size, rows: [Run<Role>]) -> Text {
  @lines(part, rows.map(row => {
    var description = @role_name(row.value)
    if row.value is :doubling(_, interval) { add_interval(edit description, interval) }
    Row { bars: bar_numbers(row.start, row.end), description }
  }))
}

// It leaves out a doubling's interval.
fn Report.role_name(self, role: Role) -> Text {
  match role {
    :resting => "resting"
    :alone => "alone"
    :in_rhythm(other) => "in rhythm with {@names[other]}"
    :doubling(other, _) => "doubling {@names[other]}"
  }
}

fn add_interval(edit description: Text, interval: Interval) {
  if interval != pitch.unison { description.add(", {interval_name(interval)}") }
}

// How a bar is stored. Unlike a Role, it may depend on which reference took the fewest bits.
type Storage = resting | original | following(Reference)

fn runs_of(score: Music, part: Size, plan: [Passage]) -> List<Run<Storage>> {
  var runs = List<Run<Storage>>()
  for passage in plan {
    for bar in passage.start..passage.end {
      storage = storage_at(score, Place { part, bar }, passage.reference)
      if runs.last() is some(last) and last.value == storage {
        runs[runs.size - 1].end = bar + 1
      } else {
        runs.push(Run { start: bar, end: bar + 1, value: storage })
      }
    }
  }

  runs
}

// Rests are borrowed like any other bars, and may be corrected into notes. But a player only
// follows another while both are playing.
inline fn storage_at(score: Music, here: Place, reference: Reference?) -> Storage {
  if is_silent(score, score.span(score.position(here.part, here.bar))) { return :resting }
  to = reference else return :original
  if is_silent(score, model_of(score, here, to)) { :original } else { :following(to) }
}

inline fn is_silent(score: Music, bar: Span) -> Bool {
  score.words(bar).all(word => word & is_note == 0)
}

inline fn model_of(score: Music, here: Place, to: Reference) -> Span {
  to.model(score, here) else panic("the plan follows a missing bar")
}

fn Report.lines(self, part: Size, rows: [Row]) -> Text {
  var out = "{@names[part]}\n"
  width = rows.map(row => row.bars.size).max() else 0
  for row in rows {
    out.add("  {row.bars.pad_start(width)}  {row.description}\n")
  }

  out
}

data Row { bars: Text, description: Text }

// Has a row for each way that the part's bars are stored, with the commonest first. Those that tie
// are in the order that they first came.
fn Report.total_rows(self, part: Size, runs: [Run<Storage>]) -> List<Row> {
  var counts = Map<Int, (Storage, Int)>()
  for run in runs {
    counts.get_or_insert(row_number(run.value), (run.value, 0)).1 += run.end - run.start
  }

  // Two names may only differ by control characters, which aren't shown.
  var totals = Map<Text, Int>()
  for _, (storage, count) in counts {
    totals.get_or_insert(@storage_name(part, storage), 0) += count
  }

  totals.entry_list().sorted_by(entry => -entry.value).map(entry => Row {
    bars: "{entry.value} {if entry.value == 1 { "bar " } else { "bars" }}",
    description: entry.key,
  })
}

// References that only differ by their shift or their interval share a row.
fn row_number(storage: Storage) -> Int {
  match storage {
    :resting => 0
    :original => 1
    :following(to) => 2 + 2 * to.part + Int(to.borrowing is :rhythm)
  }
}

fn Report.storage_name(self, part: Size, storage: Storage) -> Text {
  match storage {
    :resting => @role_name(:resting)
    :original => "original"
    :following(to) => match (to.part == part, to.borrowing) {
      (true, :notes(_)) => "repeating itself"
      (true, :rhythm) => "repeating its rhythm"
      (false, :notes(interval)) => @role_name(:doubling(to.part, interval))
      (false, :rhythm) => @role_name(:in_rhythm(to.part))
    }
  }
}

// Bars are numbered from 1 here.
fn bar_numbers(start: Size, end: Size) -> Text {
  if start + 1 == end { "{end}" } else { "{start + 1}-{end}" }
}

fn Report.passage_row(self, score: Music, part: Size, run: Run<Storage>) -> Row {
  var description = @storage_name(part, run.value)
  if run.value is :following(to) {
    if to.shift != 0 { description.add(" from bar {run.start + 1 + to.shift}") }
    if to.borrowing is :notes(interval) { add_interval(edit description, interval) }
    corrected = corrected_bars(score, part, run, to)
    if corrected > 0 {
      description.add(", with {corrected.with_noun("bar", "bars")} corrected")
    }
  }

  Row { bars: bar_numbers(run.start, run.end), description }
}

fn corrected_bars(score: Music, part: Size, run: Run<Storage>, to: Reference) -> Int {
  var count = 0
  for bar in run.start..run.end {
    model = model_of(score, Place { part, bar }, to)
    span = score.span(score.position(part, bar))
    count += Int(bar_code.needs_corrections(score, span, model.start, to.borrowing.offset()))
  }

  count
}

// The intervals within an octave, by how many steps they span.
table Degree | is_perfect: Bool {
  unison     | true
  second     | false
  third      | false
  fourth     | true
  fifth      | true
  sixth      | false
  seventh    | false
}

// Names an interval other than a unison, as in "down an octave and a major second".
fn interval_name(interval: Interval) -> Text {
  is_up = (interval.steps, interval.semitones) > (0, 0)
  steps = interval.steps.abs()
  excess = (if is_up { interval.semitones } else { -interval.semitones }) - pitch.natural_key(steps)
  degree = Degree.all[steps % 7]
  var words = List<Text>()
  if steps >= 7 {
    words.push(if steps < 14 { "an octave" } else { "{steps / 7} octaves" })
  }

  if degree is not :unison or excess != 0 { words.push("{quality(degree, excess)} {degree.name}") }
  "{if is_up { "up" } else { "down" }} {words.join(" and ")}"
}

// `excess` is how many semitones wider the interval is than a major or perfect one.
fn quality(degree: Degree, excess: Int) -> Text {
  if excess == 0 {
    return if degree.is_perfect { "a perfect" } else { "a major" }
  }

  if excess == -1 and not degree.is_perfect { return "a minor" }
  times = if excess < 0 and not degree.is_perfect { -excess - 1 } else { excess.abs() }
  match (times, excess > 0) {
    (1, true) => "an augmented"
    (1, false) => "a diminished"
    (_, true) => "a {times}-times augmented"
    (_, false) => "a {times}-times diminished"
  }
}
