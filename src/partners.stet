// Who really plays with whom: the rows of each part's report.
import ./pairing { Run, runs }
import ./pitch { Interval }
import ./query { Query }
import ./top_line { Bar, Beat }

// The numbers are the other part's place in the score.
pub type Role = resting | alone | in_rhythm(Size) | doubling(Size, Interval)

// `players` has the parts that play each rhythm at each bar, so that parts which never meet aren't
// compared.
pub type Ensemble { parts: List<List<Bar>>, players: Map<(Size, List<Beat>), List<Size>> }

pub fn Ensemble.new(take parts: List<List<Bar>>) -> Ensemble {
  var players = Map<(Size, List<Beat>), List<Size>>()
  for part, bars in parts {
    for at, bar in bars {
      if not bar.is_resting() { players.get_or_insert((at, bar.rhythm), []).push(part) }
    }
  }

  Ensemble { parts, players }
}

// Returns a part's rows, by the first bar shown and then by the other part.
pub fn Ensemble.rows(self, part: Size, asked: Query) -> List<Run<Role>> {
  var others = Set<Size>(), own_roles = List<Role?>()
  for at, bar in @parts[part] {
    if @players.get((at, bar.rhythm)) is some(players) {
      others.extend(players)
      own_roles.push(if players.size == 1 { :alone } else { none })
    } else {
      own_roles.push(:resting)
    }
  }

  var rows =
    runs(own_roles).filter_map(run => Run { start: run.start, end: run.end, value: try run.value })
  for other in others.keys().sorted() {
    if other != part { rows.append(@passages(part, other, asked.least)) }
  }

  var shown = rows.filter_map(row => cut(row, asked))
  shown.sort_by_int(row => row.start)
  shown
}

fn cut(row: Run<Role>, asked: Query) -> Run<Role>? {
  (start, end) = (max(row.start, asked.start), min(row.end, asked.end))
  if start < end { Run { ..row, start, end } } else { none }
}

fn Ensemble.passages(self, part: Size, other: Size, least: Size) -> List<Run<Role>> {
  pairing.passages(@parts[part], @parts[other], least).map(run => {
    role: Role = if run.value is :doubling(interval) {
      :doubling(other, interval)
    } else {
      :in_rhythm(other)
    }

    Run { start: run.start, end: run.end, value: role }
  })
}
