// Carries out each part's script, to make its events.
import ./codes { Malformed }
import ./music { Layout, Stave }
import ./notes { Offset }
import ./score { Unpacked, Vocabulary }
import ./script {
  Bar, Correction, Playable, Script, Step, event_count, long, long_count, start_of, written_count,
}
import ./singer { Singer }
import ./stops { out_of_step, too_large }
import ./tape { Tape }

// Between parts, all its events have been checked. `sources` is only kept so that its memory is
// reused.
pub type Player { layout: Layout, tape: Tape, sources: List<Size> = [] }
  claim @tape.checked == @tape.size and @layout.fits(@tape.size)

pub fn Player.new(vocabulary: Vocabulary, staves: [Stave]) -> Player {
  proved require music.are_in_order(staves)
  claim never panics

  bar_count = music.total_bars(staves)
  var ends = music.room_for(bar_count, Size(0), item_size: 8)
  ends.grow_to(bar_count, 0)
  Player { layout: Layout { staves: copy staves, ends }, tape: Tape(vocabulary, bar_count) }
}

pub fn Player.into_unpacked(take self) -> Unpacked {
  claim never panics

  Player { layout, tape, .. } = take self
  tape.into_unpacked(layout)
}

// Adds a part's events. Its notes may stray off the staff meanwhile, since they're all checked at
// the end.
pub fn Player.play(take self, part: Playable) -> Player fails Malformed {
  // No script that the reader makes can crash the player, if they're in step.
  claim never panics except [too_large, out_of_step]

  // The parts that it already has stay as they are.
  claim if succeeds {
    result.tape.events.starts_like(old @tape.events, old @tape.size)
      and every bar, end in old @layout.ends {
        part.script.head <= bar < part.script.next_bar() or result.layout.ends.get(bar) == end
      }
  }

  script = part.script
  if not @is_ready_for(script) { out_of_step() }
  Player { layout: laid_out, tape: so_far, sources: spare } = take self
  var layout = laid_out, tape = so_far, sources = spare
  first = tape.size
  tape.lengthen(lay_out(edit layout.ends, script, first), script.new_changes)
  find_sources(layout.ends, script, edit sources)
  make_passages(edit tape, layout.ends, script, sources)
  tape.finish_part(first)
  Player { layout, tape, sources }
}

// Whether the script is for this score, and comes next.
fn Player.is_ready_for(self, script: Script) -> Bool {
  stave = @layout.staves.get(script.part) else return false
  (stave.head, stave.bar_count) == (script.head, script.patterns.size)
    and script.counts == @tape.palette.vocabulary.counts()
    and script.change_count == @tape.palette.changes.size + script.new_changes.size
}

// The script's bars come one after another, and after every other bar.
spec fn is_laid_out(ends: [Size], script: Script) -> Bool {
  script.next_bar() <= ends.size
    and (every k, bar in script.bars {
      ends[script.head + 1 + k] == ends[script.head + k] + bar.size
    })
    and (every bar in 0..script.head { ends[bar] <= ends[script.head] })
    and music.rises(ends, script.head, script.next_bar())
}

// Finds where a part's bars end, and returns the last of those.
simd fn lay_out(edit all_ends: [Size], script: Script, first: Size) -> Size fails Malformed {
  proved require script.is_playable() and script.next_bar() <= all_ends.size
  proved require first <= music.max_items and every end in all_ends { end <= first }
  claim never panics
  claim if succeeds {
    is_laid_out(all_ends, script)
      and all_ends[script.head] == first
      and all_ends[script.next_bar() - 1] == result
  }

  claim every bar, end in all_ends {
    script.head <= bar < script.next_bar() or end == (old all_ends)[bar]
  }

  all_ends[script.head] = first
  last = add_up_sizes(edit all_ends[script.head + 1..][..script.patterns.size], script, first)
  last
}

inline fn add_up_sizes(edit ends: [Size], script: Script, first: Size) -> Size fails Malformed {
  proved require script.has_sizes() and ends.size == script.bars.size and first <= music.max_items
  proved require every bar in script.bars { bar.size > 0 }
  claim never panics
  claim if succeeds {
    every k, bar in script.bars {
      ends[k] == (if k == 0 { first } else { ends[k - 1] }) + bar.size
    }
  }

  claim if succeeds {
    result == if ends.size == 0 { first } else { ends[ends.size - 1] }
  }

  var end = first, long_bars: Size = 0
  for bar, pattern in script.patterns {
    invariant long_bars == long_count(script.patterns, bar) and end <= music.max_items + 32 * bar
    invariant end == if bar == 0 { first } else { ends[bar - 1] }

    if pattern < long {
      end += event_count(pattern)
    } else {
      size = script.long_bar_sizes[long_bars]
      if end + size > music.max_items { fail Malformed {} }  // No real score is so long.
      (end, long_bars) = (end + size, long_bars + 1)
    }

    ends[bar] = end
  }

  end
}

const prefetch_distance = 8

// Finds the first event that each step copies. These are looked up together, so that their cache
// misses overlap.
fn find_sources(ends: [Size], script: Script, edit sources: List<Size>) {
  proved require script.is_playable() and is_laid_out(ends, script)
  claim never panics except [out_of_step]
  claim has_sources(ends, script, sources, script.steps.size)

  sources.grow_to(script.steps.size + prefetch_distance, 0)
  for number, step in script.steps {
    // The bars of a part that hasn't been played are empty.
    if ends[step.model - 1] >= ends[step.model] { out_of_step() }
    sources[number] = ends[step.model - 1]
  }
}

spec fn has_sources(ends: [Size], script: Script, sources: [Size], count: Int) -> Bool {
  count <= script.steps.size
    and sources.size >= script.steps.size + prefetch_distance
    and every number in 0..count {
      script.steps[number].is_written
        or (ends.get(start_of(script.steps, script.head, number) - 1) is some(start)
          and sources[number] < start
          and ends.get(script.steps[number].model - 1) == sources[number])
    }
}

// The tape has room for the script's part, and has all the changes that it uses.
spec fn can_play(tape: Tape, ends: [Size], script: Script) -> Bool {
  script.is_playable()
    and is_laid_out(ends, script)
    and tape.checked == ends[script.head]
    and tape.size == ends[script.next_bar() - 1]
    and tape.palette.vocabulary.counts() == script.counts
    and tape.palette.changes.size >= script.change_count
}

// The first `count` corrections include all those that come before this bar.
spec fn has_corrected(corrections: [Correction], count: Int, bar: Int) -> Bool {
  count == corrections.size or (0 <= count < corrections.size and corrections[count].bar >= bar)
}

simd fn make_passages(edit tape: Tape, ends: [Size], script: Script, sources: [Size]) {
  proved require can_play(tape, ends, script) and tape.made == tape.checked
  proved require has_sources(ends, script, sources, script.steps.size)
  claim never panics except [too_large, out_of_step]
  claim tape.made == tape.size and tape.follows(old tape)

  var singer = Singer { leaps: script.leaps.first_items(script.leap_count) }
  var start = ends[script.head], heard = start, corrected: Size = 0, written: Size = 0
  for number, step in script.steps {
    spec bar = start_of(script.steps, script.head, number)

    invariant heard <= start and start == tape.made and start == ends[bar - 1]
    invariant written == written_count(script.bars[..bar - script.head - 1])

    // No correction is passed over, even at a passage that's written out.
    invariant has_corrected(script.corrections, corrected, bar)

    proof written_by_a_step(ends, script, step, bar)
    later = sources[number + prefetch_distance]
    for line in 0..3 { tape.events.words.prefetch(later + 16 * line) }

    (from, end) = (sources[number], ends[step.end - 1])
    if step.is_written {
      tape.write_out(start, script.written[written..written + end - start])
      written += end - start
    } else if from + (end - start) <= start {
      tape.copy_blocks(from, start, end, step.offset)
      if script.corrections.get(corrected) is some(next) and next.bar < step.end {
        corrected = correct_passage(edit tape, ends, script, corrected, step)
      }
    } else {
      corrected = repeat(edit tape, ends, script, corrected, step, start - from, start)
    }

    if step.has_leaps {
      tape.give_pitches(edit singer, heard, start, end)
      heard = end
    }

    start = end
  }

  if not singer.leaps.is_empty() { out_of_step() }
}

proof fn written_by_a_step(ends: [Size], script: Script, step: Step, start: Int) {
  require script.is_playable(),
    is_laid_out(ends, script),
    step.makes(start, script.head, script.bars)

  spec first = script.head + 1
  claim written_count(script.bars[..step.end - first]) <= script.written.size
  claim written_count(script.bars[..step.end - first])
    == written_count(script.bars[..start - first])
      + if step.is_written { ends[step.end - 1] - ends[start - 1] } else { 0 }

  prove every end in start..step.end + 1 {
    written_count(script.bars[..end - first])
      == written_count(script.bars[..start - first])
        + if step.is_written { ends[end - 1] - ends[start - 1] } else { 0 }
  }
}

inline fn position(ends: [Size], correction: Correction) -> Int {
  ends[correction.bar - 1] + correction.event
}

// Makes the passage's corrections, from number `first` on. Returns the number of the next one.
simd fn correct_passage(
  edit tape: Tape,
  ends: [Size],
  script: Script,
  first: Size,
  step: Step,
) -> Size {
  proved require can_play(tape, ends, script) and first <= script.corrections.size
  proved require script.head < step.end <= script.next_bar() and tape.made == ends[step.end - 1]
  claim never panics except [too_large]
  claim tape.follows(old tape) and tape.made == old tape.made
  claim has_corrected(script.corrections, result, step.end)

  for count, correction in script.corrections[first..] {
    if correction.bar >= step.end { return first + count }
    tape.correct(position(ends, correction), correction.change, correction.offset, step.offset)
  }

  script.corrections.size
}

// The same, for a passage that overlaps its model, and so repeats its own corrections. It makes the
// passage too.
fn repeat(
  edit tape: Tape,
  ends: [Size],
  script: Script,
  first: Size,
  step: Step,
  distance: Size,
  start: Size,
) -> Size {
  proved require can_play(tape, ends, script) and first <= script.corrections.size
  proved require script.head < step.end <= script.next_bar()
  proved require 0 < distance <= start <= ends[step.end - 1] and start == tape.made
  proved require if script.corrections.get(first) is some(next) { start <= position(ends, next) }
  claim never panics except [too_large]
  claim tape.follows(old tape) and tape.made == ends[step.end - 1]
  claim has_corrected(script.corrections, result, step.end)

  var copied = start, count = first
  while script.corrections.get(count) is some(correction) and correction.bar < step.end {
    invariant if script.corrections.get(count) is some(next) { copied <= position(ends, next) }

    at = position(ends, correction)
    tape.copy_in_order(distance, copied, at + 1, step.offset)
    tape.correct(at, correction.change, correction.offset, step.offset)
    (copied, count) = (at + 1, count + 1)
  }

  tape.copy_in_order(distance, copied, ends[step.end - 1], step.offset)
  count
}
