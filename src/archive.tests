import ./parsing

fn sample() -> Score { parsing.parse("# Hi\npart A\nC4+E4~:4[f]\npart B") }

fn sample_file() -> List<u8> { write(sample(), [[7, 8], []]) }

test "the frame, worked by hand" {
  file = sample_file()
  expect file[..file.size - 4] == concat([
    "ODP",
    [1],
    [1, 4],
    "# Hi",
    [1, 1],
    "4",
    [1, 3],
    "[f]",
    [1, 2, 0, 0, 0, 4, 8, 1],
    [2, 1],
    "A",
    [1, 2, 7, 8],
    [1],
    "B",
    [0, 0],
  ])
}

test "a frame is read back" {
  file = sample_file()
  archive = open(file)
  expect archive.heading == ["# Hi"] and archive.vocabulary == sample().vocabulary
  expect archive.sections.map(section => (section.name, section.bar_count, copy section.bits))
    == [("A", 1, [7, 8]), ("B", 0, [])]
}

test "a file that's cut short, made longer or changed in any bit is refused" {
  file = sample_file()
  for size in 0..file.size { expect open(file[..size]) fails _ }
  expect open(file + [0]) fails :damaged
  for bit in 0..8 * file.size {
    var changed = copy file
    changed[bit / 8] ^= u8(1) << (bit % 8)
    match bit / 8 {
      0..=2 => expect open(changed) fails :not_packed
      3 => expect open(changed) fails :unknown_version
      else => expect open(changed) fails :damaged
    }
  }
}

test "words that no score could have are refused, even with a good checksum" {
  var score = sample()
  match each(0..5) {
    0 => score.heading[0] = "# a\npart C"
    1 => score.vocabulary.lengths[0] = copy "3".bytes
    2 => score.vocabulary.marks[0] = copy "[f] r:4".bytes
    3 => score.names[0] = "\u{1b}[2J"
    else => score.names[0] = "B"
  }

  expect open(write(score, [[], []])) fails :damaged
}
