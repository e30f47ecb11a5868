// Unpacks parts on demand, so that extracting one leaves alone those that it doesn't follow.
import ./archive { Archive, Unreadable }
import ./part_code { PartReader }
import ./passage { Passage }
import ./score { Bars, Part, Score }

// `plans` has the passages of each part. A part that wasn't unpacked has none, and no bars.
pub data Unpacked { score: Score, plans: List<List<Passage>?> }

pub fn all_parts(opened: Archive) -> Unpacked fails Unreadable {
  var unpacked = Unpacked.empty(opened)
  for part in 0..opened.sections.size { unpacked.add(opened, part) }
  unpacked
}

pub fn one_part(opened: Archive, part: Size) -> Unpacked fails Unreadable {
  require part < opened.sections.size

  var unpacked = Unpacked.empty(opened)
  unpacked.add(opened, part)
  unpacked
}

fn Unpacked.empty(opened: Archive) -> Unpacked {
  parts = opened.sections.map(section => Part { name: section.name, bars: Bars() })
  Unpacked {
    plans: List.filled(parts.size, none),
    score: Score { heading: opened.heading, vocabulary: opened.vocabulary, parts },
  }
}

// A chain of leaders can be as long as the score is tall, so this keeps a list and doesn't recurse.
fn Unpacked.add(edit self, opened: Archive, part: Size) fails Unreadable {
  var readers: List<PartReader> = [PartReader(part, opened.sections[part])]
  while readers.pop() is some(paused) {
    var reader = paused
    awaited = reader.resume(
      opened.vocabulary,
      edit @score.parts,
      leader => @plans[leader] is not none,
    ) catch _ {
      fail :damaged
    }

    if awaited is some(leader) {
      readers.push(reader)
      readers.push(PartReader(leader, opened.sections[leader]))
    } else {
      @plans[reader.part] = reader.passages
    }
  }
}
