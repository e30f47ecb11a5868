import random
import ./helpers { Damage, extracted, forged, text_of }
import ./packer
import ./plain/packer as plain
import ./printer { Printout }
import ./tangles { Tangle }

// The parts below the one that was asked for have no stave at all.
fn unpacked_parts(score: Unpacked) -> List<Bool> {
  score.music.layout.staves.map(stave => score.music.layout.ends[stave.end() - 1] > 0)
}

test "a part is unpacked with the parts that it follows, and no others" {
  file = packer.pack("""
    part Flute
    C5:4 D5:8 E5:8 F#5:4 G5:4
    part Drums
    C4:16 C4:16 r:2
    part Oboe
    C4:4 D4:8 E4:8 F#4:4 G4:4
    A4:2. B4:32 C5:32 D5:32 E5:32 A4:8 B4:8
    part Cello
    r:1
    A2:2. B2:32 C3:32 D3:32 E3:32 A2:8 B2:8
    part Bass
    C1:0
    """).file

  opened = archive.open(file)
  expect unpacked_parts(one_part(opened, 3)) == [true, false, true, true]
  expect unpacked_parts(one_part(opened, 1)) == [false, true]
}

// Returns the text of one part or of them all, as two cores would make it. A test has no threads,
// so `seed` chooses when each job is taken and finished.
fn on_two_cores(file: [u8], name: Str?, restart_bits: u64, seed: u32) -> List<u8>? {
  opened = archive.open(file) catch _ { return none }
  start = if name is none {
    0
  } else {
    try opened.sections.find_where(section => section.name == name)
  }

  end = if name is none { opened.sections.size } else { start + 1 }
  staves = music.staves_for(opened.sections[..end].map(bars_to_allow))
  reader =
    ScoreReader(opened.vocabulary, staves, start, Settings { keeps_passages: true, restart_bits })
  var agenda = Agenda { reader, script_size: 0 }
  var running = List<Job>(), played = List<Size>()
  var rng = random.new(seed)
  loop {
    if (running.is_empty() or (running.size == 1 and rng.below(4) > 0))
        and take agenda.next_job() is some(job) {
      running.push(job)
    } else if running.is_empty() {
      break
    } else {
      finished = running.remove(rng.below(running.size))
      if finished is :play(_, part) { played.push(part.script.part) }
      agenda.finish(run(finished, opened, staves) catch _ { none })
    }
  }

  (unpacked, _) = agenda.into_results() catch _ { return none }
  expect Set.of(played).size == played.size and (name is not none or played.is_sorted())
  text_of(Printout(opened, unpacked, start))
}

// With these, a part that meets an unread leader always pauses, may do either, or always begins
// again.
const restart_choices: [u64; 3] = [0, 200, u64.max_value()]

test "each part is the same, however its reading is paused and its jobs overlap" (seed: u32) {
  Tangle { parts, file } = Tangle(seed)
  for restart_bits in restart_choices {
    expect on_two_cores(file, none, restart_bits, seed) == parts.join("\n").bytes
    for number, part in parts {
      expect on_two_cores(file, "P{number}", restart_bits, seed) == part.bytes
    }
  }
}

test "a forged file gets the same answer, however its jobs overlap" (
  seed: u32,
  damages: List<Damage>,
) {
  file = forged(Tangle(seed).file, damages)
  restart_bits = restart_choices[seed % 3]
  expect on_two_cores(file, none, restart_bits, seed) == (some(plain.unpack(file)) catch _ { none })
  for name in ["P2", "P4"] {
    expect on_two_cores(file, name, restart_bits, seed)
      == (some(plain.extract(file, name)) catch _ { none })
  }
}

test "a long part pauses for a leader that has to pause too" {
  solos = [1, 3, 4].map(
    seed => helpers.made_up_score(u32(seed), 1, 400)
      .trim_prefix("part P0\n")
      .replace("[f]", "[{seed}]")
  )
  parts = [
    "part A\n{solos[0]}",
    "part B\n{solos[1]}{solos[0]}",
    "part C\n{solos[2]}{solos[1]}{solos[2]}",
  ]
  file = packer.pack(parts.join("\n")).file

  // Each solo is too long for its part to begin again.
  for solo in solos {
    alone = packer.pack("part A\n{solo}").file
    expect 8 * archive.open(alone).sections[0].bits.size
      > Int(Settings { keeps_passages: false }.restart_bits)
  }

  for number, name in ["A", "B", "C"] { expect extracted(file, name) == parts[number].bytes }
}
