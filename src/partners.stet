// Who really plays with whom: the rows of each part's report.
import ./bar_runs { Run, runs }
import ./pairing { Relation, doubles, share_rhythm }
import ./pitch { Interval }
import ./query { Query }
import ./top_line { Bar, Beat }

// The numbers are the other part's place in the score.
pub type Role = resting | alone | in_rhythm(Size) | doubling(Size, Interval)

// The parts that play each rhythm at each bar. It saves comparing parts that never meet.
type Players = Map<(Size, List<Beat>), List<Size>>

pub type Ensemble { pub readonly parts: List<List<Bar>>, players: Players }
  claim are_listed_truly(@players, @parts)
  claim every part, bars in @parts { lists_part(@players, part, bars, bars.size) }

// Each part that's listed plays that rhythm at that bar, and is listed once.
spec fn are_listed_truly(players: Players, parts: [List<Bar>]) -> Bool {
  every key, listed in players {
    (every part in listed {
      part < parts.size
        and key.0 < parts[part].size
        and parts[part][key.0].rhythm == key.1
        and not parts[part][key.0].is_resting()
    }) and every n in 1..listed.size { listed[n - 1] < listed[n] }
  }
}

// The part is listed wherever it plays before the bar `end`.
spec fn lists_part(players: Players, part: Size, bars: [Bar], end: Size) -> Bool {
  end <= bars.size and every at in 0..end {
    bars[at].is_resting()
      or (players.get((at, bars[at].rhythm)) is some(listed) and listed.has(part))
  }
}

pub fn Ensemble.new(take parts: List<List<Bar>>) -> Ensemble {
  claim result.parts == old parts

  var players: Players = Map()
  for part, bars in parts {
    invariant every higher in 0..part {
      lists_part(players, higher, parts[higher], parts[higher].size)
    }

    for at, bar in bars {
      invariant lists_part(players, part, bars, at)
      invariant every higher in 0..part {
        lists_part(players, higher, parts[higher], parts[higher].size)
      }

      invariant every key, listed in players {
        every other in listed { other < part or (other == part and key.0 < at) }
      }

      if not bar.is_resting() { players.get_or_insert((at, bar.rhythm), []).push(part) }
    }
  }

  Ensemble { parts, players }
}

spec fn Ensemble.has_bar(self, part: Size, at: Size) -> Bool {
  part < @parts.size and at < @parts[part].size
}

spec fn Ensemble.play_together(self, part: Size, other: Size, at: Size) -> Bool {
  part != other
    and @has_bar(part, at)
    and @has_bar(other, at)
    and share_rhythm(@parts[part][at], @parts[other][at])
}

spec fn Ensemble.has_role(self, part: Size, at: Size, role: Role) -> Bool {
  @has_bar(part, at) and match role {
    :resting => @parts[part][at].is_resting()
    :alone => not @parts[part][at].is_resting()
      and every other in 0..@parts.size { not @play_together(part, other, at) }
    :in_rhythm(other) => @play_together(part, other, at)
    :doubling(other, interval) =>
      @play_together(part, other, at) and doubles(@parts[part][at], @parts[other][at], interval)
  }
}

spec fn Ensemble.is_true(self, part: Size, row: Run<Role>) -> Bool {
  row.start < row.end and every at in row.start..row.end { @has_role(part, at, row.value) }
}

// Returns a part's rows, by the first bar shown and then by the other part.
pub fn Ensemble.rows(self, part: Size, asked: Query) -> List<Run<Role>> {
  require part < @parts.size

  // Every row is true of every bar that it covers, and covers only bars that were asked for.
  claim every row in result {
    @is_true(part, row) and asked.start <= row.start and row.end <= asked.end
  }

  // The rows with other parts are just the whole score's passages, cut to those bars.
  claim every row in result {
    if row.value.partner() is some(other) {
      other != part
        and other < @parts.size
        and any passage in @passages(part, other, asked.least) { cut(passage, asked) == row }
    }
  }

  claim every other in 0..@parts.size {
    other == part or every passage in @passages(part, other, asked.least) {
      if cut(passage, asked) is some(row) { result.has(row) }
    }
  }

  var shown = @whole_rows(part, asked.least).filter_map(row => cut(row, asked))
  shown.sort_by_int(row => row.start)
  shown
}

// Returns a part's rows for the whole score, in the order of the other parts.
fn Ensemble.whole_rows(self, part: Size, least: Size) -> List<Run<Role>> {
  require part < @parts.size
  claim every row in result { @is_true(part, row) and @is_found(part, least, row) }
  claim every other in 0..@parts.size {
    other == part or every row in @passages(part, other, least) { result.has(row) }
  }

  var rows = @own_rows(part)
  others = @partners(part)
  for done, other in others {
    invariant every n in 0..done {
      every row in @passages(part, others[n], least) { rows.has(row) }
    }

    rows.append(@passages(part, other, least))
  }

  prove every other in 0..@parts.size {
    other == part or every row in @passages(part, other, least) {
      @play_together(part, other, row.start) and others.has(other)
    }
  }

  rows
}

// If the row names another part, it's one of the passages with that part.
spec fn Ensemble.is_found(self, part: Size, least: Size, row: Run<Role>) -> Bool {
  if row.value.partner() is some(other) {
    other != part and max(part, other) < @parts.size and @passages(part, other, least).has(row)
  }
}

// Returns the parts that play a bar's rhythm, with its own among them, or none if it's resting.
fn Ensemble.players_of(self, part: Size, at: Size) -> [Size] {
  require part < @parts.size and at < @parts[part].size
  claim result.is_empty() == @parts[part][at].is_resting()
  claim result.is_empty() or result.has(part)
  claim result.size < 2 or result[0] != result[1]
  claim every other in result { other == part or @play_together(part, other, at) }
  claim every other: Size {
    if @play_together(part, other, at) { result.has(other) }
  }

  if @players.get((at, @parts[part][at].rhythm)) is some(listed) { listed } else { [] }
}

// Returns the rows where a part is resting or alone.
fn Ensemble.own_rows(self, part: Size) -> List<Run<Role>> {
  require part < @parts.size
  claim every row in result { @is_true(part, row) and row.value.partner() is none }

  counts = List.filled_by(@parts[part].size, at => @players_of(part, at).size)
  runs(counts).filter(run => run.value <= 1).map(run => Run {
    start: run.start,
    end: run.end,
    value: if run.value == 0 { Role.resting } else { Role.alone },
  })
}

// Returns the parts that ever share a rhythm with this one, in score order.
fn Ensemble.partners(self, part: Size) -> List<Size> {
  require part < @parts.size
  claim every other in result { other != part and other < @parts.size }
  claim every at in 0..@parts[part].size {
    every other: Size {
      if @play_together(part, other, at) { result.has(other) }
    }
  }

  var met = Set<Size>()
  for at in 0..@parts[part].size {
    invariant every other in met { other < @parts.size }
    invariant every earlier in 0..at {
      every other: Size {
        if @play_together(part, other, earlier) { met.has(other) }
      }
    }

    met.extend(@players_of(part, at))
  }

  met.keys().filter(other => other != part).sorted()
}

fn cut(row: Run<Role>, asked: Query) -> Run<Role>? {
  (start, end) = (max(row.start, asked.start), min(row.end, asked.end))
  if start < end { Run { ..row, start, end } } else { none }
}

fn Ensemble.passages(self, part: Size, other: Size, least: Size) -> List<Run<Role>> {
  require part < @parts.size and other < @parts.size and part != other
  claim every row in result { @is_true(part, row) and row.value.partner() == other }

  // Both parts of a pair make the very same comparison, so their reports can't disagree.
  found = pairing.passages(@parts[min(part, other)], @parts[max(part, other)], least)
  found.map(run => Run { start: run.start, end: run.end, value: role_of(part, other, run.value) })
}

// `relation` is that of the higher part to the lower.
fn role_of(part: Size, other: Size, relation: Relation) -> Role {
  :doubling(interval) = relation else return :in_rhythm(other)
  :doubling(other, if part < other { interval } else { interval.reversed() })
}

spec fn Role.partner(self) -> Size? {
  match self {
    :resting | :alone => none
    :in_rhythm(other) | :doubling(other, _) => other
  }
}

// `theirs` is the same passage as the part's own row, seen from the other side.
spec fn mirrors(theirs: Run<Role>, part: Size, own: Run<Role>) -> Bool {
  theirs.start == own.start and theirs.end == own.end and match (own.value, theirs.value) {
    (:in_rhythm(_), :in_rhythm(named)) => named == part
    (:doubling(_, there), :doubling(named, back)) =>
      named == part and back.steps == -there.steps and back.semitones == -there.semitones
    else => false
  }
}

// If one part's report has a passage with another, the other's has it too.
pub proof fn reports_agree(
  ensemble: Ensemble,
  part: Size,
  other: Size,
  asked: Query,
  row: Run<Role>,
) {
  require part < ensemble.parts.size and other < ensemble.parts.size

  claim if ensemble.rows(part, asked) returns own and ensemble.rows(other, asked) returns theirs {
    if own.has(row) and row.value.partner() == other {
      any fellow in theirs { mirrors(fellow, part, row) }
    }
  }

  if ensemble.rows(part, asked) returns own
      and ensemble.rows(other, asked) returns theirs
      and own.has(row)
      and row.value.partner() == other {
    spec mine = ensemble.passages(part, other, asked.least)
    spec back = ensemble.passages(other, part, asked.least)
    prove mine.size == back.size and every n, passage in mine { mirrors(back[n], part, passage) }
    prove every n, passage in mine {
      if cut(passage, asked) == row {
        cut(back[n], asked) is some(fellow) and mirrors(fellow, part, row) and theirs.has(fellow)
      }
    }
  }
}
