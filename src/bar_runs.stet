// Runs of bars, which both reports are made of.

// The bars from `start` up to `end`, which count from 0, and what they have in common.
pub data Run<T> { start: Size, end: Size, value: T }

// Returns each longest run of bars that have the same value, in order.
pub fn runs<T: Equal + Copy>(values: [T]) -> List<Run<T>> {
  claim every run in result {
    run.start < run.end <= values.size
      and every bar in run.start..run.end { values[bar] == run.value }
  }

  var found = List<Run<T>>(), start: Size = 0
  for bar, value in values {
    if bar + 1 == values.size or values[bar + 1] != value {
      found.push(Run { start, end: bar + 1, value })
      start = bar + 1
    }
  }

  found
}
