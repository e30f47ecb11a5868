// These tests run the real main on a simulated machine. This file has their helpers, and what
// several commands have in common. The tests of single commands are in commands/.
import server/scenarios {
  CommandResult, check_all_or_nothing, read_file, read_file_bytes, run_command, write_file,
}

pub const duet = """
  # Duet

  part Flute
  F#5:4[mf] G5:8 A5:8 B5~:2
  B5:4 r:4 Gb5+Bb5:2[fermata]

  part Violin 1
  F#4:4[mf] G4:8 A4:8 B4~:2
  B4:4 r:4 Gb4+Bb4:2[fermata]

  """

pub const first_act = "# Act 1\n\npart Flute\nC5:4 D5:4 E5:4 F#5:4\n"
pub const second_act = "# Act 2\n\npart Oboe\nGb4:1\n"

// Runs a test's commands on a machine that has the duet, both as text and packed.
pub fn with_tool(scene: fn()) {
  scenarios.run(main, autostart: false, files: [("duet.score", duet)], () => {
    expect run_command("pack duet.score duet.odp").exit_code == 0
    scene()
  })
}

// The same, once another score has been packed too, as NAME.odp, with this list.
pub fn with_packed(name: Str, score: Str, list: Str, scene: fn()) {
  with_tool(() => {
    write_file("{name}.score", score)
    expect_printed("pack {name}.score {name}.odp", list)
    scene()
  })
}

pub fn expect_printed(command: Str, stdout: Str) {
  expect run_command(command) == CommandResult { stdout }
}

pub fn failure(exit_code: Int, message: Str) -> CommandResult {
  CommandResult { exit_code, stderr: "doubling: {message}\n" }
}

test "a score is packed and unpacked" with scenarios {
  with_tool(() => {
    expect run_command("unpack duet.odp") == CommandResult { stdout: duet }
    expect run_command("unpack duet.odp -o back") == CommandResult {}
    expect read_file("back") == duet
  })
}

test "bad input is explained, and the output is left as it was" with scenarios {
  with_tool(() => {
    packed = read_file_bytes("duet.odp") else panic("it wasn't packed")
    write_file("bad.score", "part A\nC4:4 D4:3\n")
    expect run_command("pack bad.score duet.odp")
      == failure(1, "bad.score: line 2, column 9: expected a length such as 4, 2. or 8/3")

    expect read_file_bytes("duet.odp") == packed
    expect run_command("unpack duet.score") == failure(1, "duet.score: it isn't a packed score")
    write_file("short.odp", packed[..packed.size - 1])
    expect run_command("unpack short.odp -o duet.score") == failure(1, "short.odp: it's damaged")
    expect read_file("duet.score") == duet
  })
}

test "a file that can't be read exits with 2, and one that can't be written with 3" with scenarios {
  with_tool(() => {
    expect run_command("unpack x") == failure(2, "\"x\": no such file or folder")
    expect run_command("pack duet.score x/y") == failure(3, "\"x/y\": no such file or folder")
  })
}

test "no command writes over its input" with scenarios {
  with_tool(() => {
    refusal = failure(2, "the output would overwrite the input")
    expect run_command("pack duet.score ./duet.score") == refusal
    expect run_command("unpack duet.odp -o duet.odp") == refusal
    expect run_command("extract duet.odp Flute -o duet.odp") == refusal
    expect read_file("duet.score") == duet and run_command("unpack duet.odp").stdout == duet
  })
}

test "-o replaces any file" with scenarios {
  with_tool(() => {
    write_file("act2.score", second_act)
    command = each("unpack duet.odp", "extract duet.odp Flute")
    expect run_command("{command} -o act2.score") == CommandResult {}
    expect read_file("act2.score") == run_command(command).stdout
  })
}

test "whatever fails, the file that -o names is the old one or the new one" with scenarios {
  with_tool(() => {
    write_file("out.score", "part Tuba\nC2:1\n")
    command = each("unpack duet.odp", "extract duet.odp Flute", "extract duet.odp Flute --up M2")
    check_all_or_nothing("{command} -o out.score")
  })
}
