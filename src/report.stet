// The list of who follows whom, in a musician's words.
import printf
import ./music { Bar, Music }
import ./part_reader { Entry }
import ./passage { Passage, Reference }
import ./pitch { Interval }

pub type Detail = totals | passages

// `bars_by_role` is all zeros between parts, and is only kept so that its memory is reused.
pub type Report { names: List<Text>, detail: Detail, text: Text = "", bars_by_role: List<Int> }

pub fn Report.new(names: [Text], detail: Detail) -> Report {
  Report {
    names: names.map(name => printf.replace_control_chars(name)),
    detail,
    bars_by_role: List.filled(1 + 2 * names.size, 0),
  }
}

pub fn Report.add(edit self, music: Music, part: Size, entries: [Entry]) {
  @text.add("{@names[part]}\n")
  bars = music.bars[music.staves[part].head..]
  rows = match @detail {
    :totals => @total_rows(bars, part, entries)
    :passages => with_rests_joined(bars, entries).map(entry => @passage_row(bars, part, entry))
  }

  width = rows.map(row => row.bars.size).max() else return
  for row in rows {
    @text.add("  {row.bars.pad_start(width)}  {row.description}\n")
  }
}

pub fn Report.finish(take self) -> List<u8> { (take @text).into_bytes() }

data Row { bars: Text, description: Text }

// Has a row for each role that the part has, with the commonest first. Roles that tie are in the
// order that they first came.
fn Report.total_rows(edit self, bars: [Bar], part: Size, entries: [Entry]) -> List<Row> {
  var firsts = List<Reference?>(), resting = 0, roles_before_resting: Size = 0
  for entry in entries {
    passage = entry.passage
    playing = playing_bars(bars, passage)
    edit total = @bars_by_role[role_number(passage.reference)]
    if total == 0 and playing > 0 { firsts.push(passage.reference) }
    total += playing
    if resting == 0 { roles_before_resting = firsts.size }
    resting += passage.end - passage.start - playing
  }

  var counts =
    firsts.map(first => (@role(part, first), replace(edit @bars_by_role[role_number(first)], 0)))

  if resting > 0 { counts.insert(roles_before_resting, ("resting", resting)) }

  // Two names may only differ by control characters, which aren't shown.
  var totals = Map<Text, Int>()
  for (role, count) in counts { totals.get_or_insert(role, 0) += count }
  totals.entry_list().sorted_by(entry => -entry.value).map(entry => Row {
    bars: "{entry.value} {if entry.value == 1 { "bar " } else { "bars" }}",
    description: entry.key,
  })
}

// Rests are borrowed like any other bars, but players who rest together aren't following each
// other. `bars` starts at the head of the part's stave.
fn playing_bars(bars: [Bar], passage: Passage) -> Int {
  var count = 0
  for bar in passage.start..passage.end { count += Int(bars[bar + 1].end > bars[bar].end) }
  count
}

fn role_number(reference: Reference?) -> Size {
  to = reference else return 0
  1 + 2 * to.part + Int(to.borrowing is :rhythm)
}

fn Report.role(self, part: Size, reference: Reference?) -> Text {
  to = reference else return "original"
  match (to.part == part, to.borrowing) {
    (true, :notes(_)) => "repeating itself"
    (true, :rhythm) => "repeating its rhythm"
    (false, :notes(_)) => "doubling {@names[to.part]}"
    (false, :rhythm) => "in rhythm with {@names[to.part]}"
  }
}

// A long rest is often stored as one bar and then a repeat of it, but a player counts it as one.
fn with_rests_joined(bars: [Bar], entries: [Entry]) -> List<Entry> {
  var joined = List<Entry>(), was_resting = false
  for entry in entries {
    is_resting = playing_bars(bars, entry.passage) == 0
    if was_resting and is_resting {
      joined[joined.size - 1].passage.end = entry.passage.end
    } else {
      joined.push(entry)
    }

    was_resting = is_resting
  }

  joined
}

// Bars are numbered from 1 here.
fn Report.passage_row(self, bars: [Bar], part: Size, entry: Entry) -> Row {
  Entry { passage, corrected_bars } = entry
  first = passage.start + 1
  span = if first == passage.end { "{first}" } else { "{first}-{passage.end}" }
  if playing_bars(bars, passage) == 0 { return Row { bars: span, description: "resting" } }

  var description = @role(part, passage.reference)
  if passage.reference is some(to) {
    if to.shift != 0 { description.add(" from bar {first + to.shift}") }
    if to.borrowing is :notes(interval) and interval != pitch.unison {
      description.add(", {interval_name(interval)}")
    }

    if corrected_bars > 0 {
      description.add(", with {corrected_bars.with_noun("bar", "bars")} corrected")
    }
  }

  Row { bars: span, description }
}

// The intervals within an octave, by how many steps they span.
table Degree | is_perfect: Bool {
  unison     | true
  second     | false
  third      | false
  fourth     | true
  fifth      | true
  sixth      | false
  seventh    | false
}

// Names an interval other than a unison, as in "down an octave and a major second".
fn interval_name(interval: Interval) -> Text {
  is_up = (interval.steps, interval.semitones) > (0, 0)
  steps = interval.steps.abs()
  excess = (if is_up { interval.semitones } else { -interval.semitones }) - pitch.natural_key(steps)
  degree = Degree.all[steps % 7]
  var words = List<Text>()
  if steps >= 7 {
    words.push(if steps < 14 { "an octave" } else { "{steps / 7} octaves" })
  }

  if degree is not :unison or excess != 0 { words.push("{quality(degree, excess)} {degree.name}") }
  "{if is_up { "up" } else { "down" }} {words.join(" and ")}"
}

// `excess` is how many semitones wider the interval is than a major or perfect one.
fn quality(degree: Degree, excess: Int) -> Text {
  if excess == 0 {
    return if degree.is_perfect { "a perfect" } else { "a major" }
  }

  if excess == -1 and not degree.is_perfect { return "a minor" }
  times = if excess < 0 and not degree.is_perfect { -excess - 1 } else { excess.abs() }
  match (times, excess > 0) {
    (1, true) => "an augmented"
    (1, false) => "a diminished"
    (_, true) => "a {times}-times augmented"
    (_, false) => "a {times}-times diminished"
  }
}
