// Finds the passages that two parts play together.
import ./bar_runs { Run, runs }
import ./pitch { Interval }
import ./top_line { Bar }

// The interval goes from the other part to this one.
pub type Relation = unrelated | in_rhythm | doubling(Interval)

pub spec fn share_rhythm(mine: Bar, theirs: Bar) -> Bool {
  not mine.is_resting() and not theirs.is_resting() and mine.rhythm == theirs.rhythm
}

// The interval takes each of their notes to mine, just as it's spelled.
pub spec fn doubles(mine: Bar, theirs: Bar, interval: Interval) -> Bool {
  share_rhythm(mine, theirs)
    and mine.pitches.size == theirs.pitches.size
    and every at, note in mine.pitches { theirs.pitches[at].transposed(interval) == note }
}

spec fn Relation.is_true_of(self, mine: Bar, theirs: Bar) -> Bool {
  match self {
    :unrelated => true
    :in_rhythm => share_rhythm(mine, theirs)
    :doubling(interval) => doubles(mine, theirs, interval)
  }
}

fn compare(mine: Bar, theirs: Bar) -> Relation {
  claim never panics
  claim (result is not :unrelated) == share_rhythm(mine, theirs)
  claim every interval: Interval {
    (result == :doubling(interval)) == doubles(mine, theirs, interval)
  }

  if mine.is_resting() or mine.rhythm != theirs.rhythm { return :unrelated }
  interval = theirs.pitches[0].interval_to(mine.pitches[0])
  for at in 1..mine.pitches.size {
    if theirs.pitches[at].interval_to(mine.pitches[at]) != interval { return :in_rhythm }
  }

  :doubling(interval)
}

// Returns the doublings and the passages in rhythm, in order. A stretch of shared rhythm needs
// `least` bars to count at all, and a doubling needs as many to be more than in rhythm.
pub fn passages(mine: [Bar], theirs: [Bar], least: Size) -> List<Run<Relation>> {
  claim every run in result {
    run.value is not :unrelated
      and run.start < run.end <= min(mine.size, theirs.size)
      and every bar in run.start..run.end { run.value.is_true_of(mine[bar], theirs[bar]) }
  }

  var bars = List.filled_by(min(mine.size, theirs.size), bar => compare(mine[bar], theirs[bar]))
  for run in runs(bars) {
    invariant every bar, relation in bars { relation.is_true_of(mine[bar], theirs[bar]) }

    if run.value is :doubling(_) and run.end - run.start < least {
      bars[run.start..run.end].fill(:in_rhythm)
    }
  }

  for stretch in runs(bars.map(bar => bar is not :unrelated)) {
    if stretch.end - stretch.start < least { bars[stretch.start..stretch.end].fill(:unrelated) }
  }

  runs(bars).filter(run => run.value is not :unrelated)
}
