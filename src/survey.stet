// What `partners` does: from a packed file to the lines that say who plays with whom.
import parallel
import ./archive { NoSuchPart, Unreadable }
import ./partners { Ensemble }
import ./query { Query }
import ./report { Report }
import ./top_line
import ./unpacking

// All that it takes to report on the parts from `start` up to `end`.
pub type Survey { ensemble: Ensemble, report: Report, start: Size, end: Size }

// Prepares to say who plays with the named part, or with each part.
pub fn Survey.new(file: [u8], name: Text?) -> Survey fails Unreadable | NoSuchPart {
  opened = archive.open(file)
  var start: Size = 0, end: Size = opened.sections.size
  if name is some(wanted) {
    start = opened.find_part(wanted)
    end = start + 1
  }

  ensemble = Ensemble(top_line.of_each_part(unpacking.all_parts(opened)))
  Survey { ensemble, report: Report(opened.names()), start, end }
}

// A whole report can be far longer than the score, so only this many parts' lines are made at once.
const batch_parts = 8

// Passes each part's lines to `add`.
pub fn Survey.each_part<E>(self, asked: Query, add: fn([u8]) fails E) fails E {
  for first in @start..@end by batch_parts {
    batch = parallel.filled_by(min(batch_parts, @end - first), n => {
      @report.of_partners(first + n, @ensemble.rows(first + n, asked))
    })

    for lines in batch { add(lines) }
  }
}
