// Who really plays with whom: the rows of each part's report.
import ./pairing { Run, doubles, runs, share_rhythm }
import ./pitch { Interval }
import ./query { Query }
import ./top_line { Bar, Beat }

// The numbers are the other part's place in the score.
pub type Role = resting | alone | in_rhythm(Size) | doubling(Size, Interval)

// The parts that play each rhythm at each bar. It saves comparing parts that never meet.
type Players = Map<(Size, List<Beat>), List<Size>>

pub type Ensemble { pub readonly parts: List<List<Bar>>, players: Players }
  claim are_listed_truly(@players, @parts)
  claim every part, bars in @parts { lists_part(@players, part, bars, bars.size) }

// Each part that's listed plays that rhythm at that bar, and is listed once.
spec fn are_listed_truly(players: Players, parts: [List<Bar>]) -> Bool {
  every key, listed in players {
    (every part in listed {
      part < parts.size
        and key.0 < parts[part].size
        and parts[part][key.0].rhythm == key.1
        and not parts[part][key.0].is_resting()
    }) and every n in 1..listed.size { listed[n - 1] < listed[n] }
  }
}

// The part is listed wherever it plays before the bar `end`.
spec fn lists_part(players: Players, part: Size, bars: [Bar], end: Size) -> Bool {
  end <= bars.size and every at in 0..end {
    bars[at].is_resting()
      or (players.get((at, bars[at].rhythm)) is some(listed) and listed.has(part))
  }
}

pub fn Ensemble.new(take parts: List<List<Bar>>) -> Ensemble {
  claim result.parts == old parts

  var players: Players = Map()
  for part, bars in parts {
    invariant are_listed_truly(players, parts)
    invariant every higher in 0..part {
      lists_part(players, higher, parts[higher], parts[higher].size)
    }

    invariant every _, listed in players {
      every other in listed { other < part }
    }

    for at, bar in bars {
      invariant are_listed_truly(players, parts)
      invariant lists_part(players, part, bars, at)
      invariant every higher in 0..part {
        lists_part(players, higher, parts[higher], parts[higher].size)
      }

      invariant every key, listed in players {
        every other in listed { other < part or (other == part and key.0 < at) }
      }

      if not bar.is_resting() { players.get_or_insert((at, bar.rhythm), []).push(part) }
    }
  }

  Ensemble { parts, players }
}

spec fn Ensemble.has_bar(self, part: Size, at: Size) -> Bool {
  part < @parts.size and at < @parts[part].size
}

spec fn Ensemble.play_together(self, part: Size, other: Size, at: Size) -> Bool {
  part != other
    and @has_bar(part, at)
    and @has_bar(other, at)
    and share_rhythm(@parts[part][at], @parts[other][at])
}

spec fn Ensemble.has_role(self, part: Size, at: Size, role: Role) -> Bool {
  @has_bar(part, at) and match role {
    :resting => @parts[part][at].is_resting()
    :alone => not @parts[part][at].is_resting()
      and every other in 0..@parts.size { not @play_together(part, other, at) }
    :in_rhythm(other) => @play_together(part, other, at)
    :doubling(other, interval) =>
      @play_together(part, other, at) and doubles(@parts[part][at], @parts[other][at], interval)
  }
}

spec fn Ensemble.is_true(self, part: Size, row: Run<Role>) -> Bool {
  row.start < row.end and every at in row.start..row.end { @has_role(part, at, row.value) }
}

// Returns a part's rows, by the first bar shown and then by the other part.
pub fn Ensemble.rows(self, part: Size, asked: Query) -> List<Run<Role>> {
  require part < @parts.size

  // Every row is true of every bar that it covers, and covers only bars that were asked for.
  claim every row in result {
    @is_true(part, row) and asked.start <= row.start and row.end <= asked.end
  }

  var rows = @own_rows(part)
  for other in @partners(part) { rows.append(@passages(part, other, asked.least)) }
  var shown = rows.filter_map(row => cut(row, asked))
  shown.sort_by_int(row => row.start)
  shown
}

// Returns the parts that play a bar's rhythm, with its own among them, or none if it's resting.
fn Ensemble.players_of(self, part: Size, at: Size) -> [Size] {
  require part < @parts.size and at < @parts[part].size
  claim result.is_empty() == @parts[part][at].is_resting()
  claim result.is_empty() or result.has(part)
  claim result.size < 2 or result[0] != result[1]
  claim every other in result { other == part or @play_together(part, other, at) }
  claim every other: Size {
    if @play_together(part, other, at) { result.has(other) }
  }

  if @players.get((at, @parts[part][at].rhythm)) is some(listed) { listed } else { [] }
}

// Returns the rows where a part is resting or alone.
fn Ensemble.own_rows(self, part: Size) -> List<Run<Role>> {
  require part < @parts.size
  claim every row in result { @is_true(part, row) }

  counts = List.filled_by(@parts[part].size, at => @players_of(part, at).size)
  runs(counts).filter(run => run.value <= 1).map(run => Run {
    start: run.start,
    end: run.end,
    value: if run.value == 0 { Role.resting } else { Role.alone },
  })
}

// Returns the parts that ever share a rhythm with this one, in score order.
fn Ensemble.partners(self, part: Size) -> List<Size> {
  require part < @parts.size
  claim every other in result { other != part and other < @parts.size }
  claim every at in 0..@parts[part].size {
    every other: Size {
      if @play_together(part, other, at) { result.has(other) }
    }
  }

  var met = Set<Size>()
  for at in 0..@parts[part].size {
    invariant every other in met { other < @parts.size }
    invariant every earlier in 0..at {
      every other: Size {
        if @play_together(part, other, earlier) { met.has(other) }
      }
    }

    met.extend(@players_of(part, at))
  }

  met.keys().filter(other => other != part).sorted()
}

fn cut(row: Run<Role>, asked: Query) -> Run<Role>? {
  (start, end) = (max(row.start, asked.start), min(row.end, asked.end))
  if start < end { Run { ..row, start, end } } else { none }
}

fn Ensemble.passages(self, part: Size, other: Size, least: Size) -> List<Run<Role>> {
  require part < @parts.size and other < @parts.size and part != other
  claim every row in result { @is_true(part, row) }

  pairing.passages(@parts[part], @parts[other], least).map(run => {
    role: Role = if run.value is :doubling(interval) {
      :doubling(other, interval)
    } else {
      :in_rhythm(other)
    }

    Run { start: run.start, end: run.end, value: role }
  })
}
