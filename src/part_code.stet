// The bits of one part. FORMAT.md describes them.
import ./archive { Section }
import ./bar_code { Melody }
import ./codes { Malformed, Reader, Writer }
import ./score { Bars, Event, Vocabulary }

pub fn write(bars: Bars) -> List<u8> {
  var writer = Writer(), melody = Melody()
  for bar in 0..bars.count() {
    bar_code.put_rhythm(edit writer, bars.at(bar))
    bar_code.put_pitches(edit writer, bars.at(bar), edit melody)
  }

  writer.finish()
}

pub fn read(section: Section, vocabulary: Vocabulary) -> Bars fails Malformed {
  var reader = Reader(section.bits), melody = Melody(), bars = Bars(), bar = List<Event>()
  for _ in 0..section.bar_count {
    bar_code.read_rhythm(edit reader, vocabulary, edit bar)
    bar_code.read_pitches(edit reader, vocabulary, edit melody, edit bar)
    bars.push(bar)
  }

  reader.expect_end()
  bars
}
