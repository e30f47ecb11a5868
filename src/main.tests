// These tests run the real main on a simulated machine.
import server/scenarios {
  CommandResult, check_all_or_nothing, read_file, read_file_bytes, run_command, write_file,
}

const duet = """
  # Duet

  part Flute
  F#5:4[mf] G5:8 A5:8 B5~:2
  B5:4 r:4 Gb5+Bb5:2[fermata]

  part Violin 1
  F#4:4[mf] G4:8 A4:8 B4~:2
  B4:4 r:4 Gb4+Bb4:2[fermata]

  """

// Runs a test's commands on a machine that has the duet, both as text and packed.
fn with_tool(scene: fn()) {
  scenarios.run(main, autostart: false, files: [("duet.score", duet)], () => {
    expect run_command("pack duet.score duet.odp").exit_code == 0
    scene()
  })
}

fn failure(exit_code: Int, message: Str) -> CommandResult {
  CommandResult { exit_code, stderr: "doubling: {message}\n" }
}

test "a score is packed and unpacked" with scenarios {
  with_tool(() => {
    expect run_command("unpack duet.odp") == CommandResult { stdout: duet }
    expect run_command("unpack duet.odp -o back") == CommandResult {}
    expect read_file("back") == duet
  })
}

test "packing lists who follows whom, and the list can be had again" with scenarios {
  with_tool(() => {
    totals = "Flute\n  2 bars  original\nViolin 1\n  2 bars  doubling Flute\n"
    expect run_command("pack duet.score again.odp") == CommandResult { stdout: totals }
    expect run_command("list duet.odp") == CommandResult { stdout: totals }
    expect run_command("list duet.odp --passages").stdout
      == "Flute\n  1-2  original\nViolin 1\n  1-2  doubling Flute, down an octave\n"
  })
}

test "one part is extracted by its name" with scenarios {
  with_tool(() => {
    expect run_command("extract duet.odp 'Violin 1'").stdout
      == "# Duet\n\npart Violin 1\nF#4:4[mf] G4:8 A4:8 B4~:2\nB4:4 r:4 Gb4+Bb4:2[fermata]\n"

    expect run_command("extract duet.odp Violin")
      == failure(2, "duet.odp: it has no such part, only Flute, Violin 1")
  })
}

test "bad input is explained, and the output is left as it was" with scenarios {
  with_tool(() => {
    packed = read_file_bytes("duet.odp") else panic("it wasn't packed")
    write_file("bad.score", "part A\nC4:4 D4:3\n")
    expect run_command("pack bad.score duet.odp")
      == failure(1, "bad.score: line 2, column 9: expected a length such as 4, 2. or 8/3")

    expect read_file_bytes("duet.odp") == packed
    expect run_command("unpack duet.score") == failure(1, "duet.score: it isn't a packed score")
    write_file("short.odp", packed[..packed.size - 1])
    expect run_command("unpack short.odp -o duet.score") == failure(1, "short.odp: it's damaged")
    expect read_file("duet.score") == duet
  })
}

test "a file that can't be read or written" with scenarios {
  with_tool(() => {
    expect run_command("unpack x") == failure(2, "\"x\": no such file or folder")
    expect run_command("pack duet.score x/y") == failure(3, "\"x/y\": no such file or folder")
  })
}

test "no command writes over its input" with scenarios {
  with_tool(() => {
    refusal = failure(2, "the output would overwrite the input")
    expect run_command("pack duet.score ./duet.score") == refusal
    expect run_command("unpack duet.odp -o duet.odp") == refusal
    expect run_command("extract duet.odp Flute -o duet.odp") == refusal
    expect read_file("duet.score") == duet and run_command("unpack duet.odp").stdout == duet
  })
}

const first_act = "# Act 1\n\npart Flute\nC5:4 D5:4 E5:4 F#5:4\n"
const second_act = "# Act 2\n\npart Oboe\nGb4:1\n"

fn not_replaced(name: Str) -> CommandResult {
  failure(2, "{name}: it isn't a packed score, so pack won't replace it")
}

test "`pack *.score` leaves the second act alone" with scenarios {
  with_tool(() => {
    write_file("act1.score", first_act)
    write_file("act2.score", second_act)
    expect run_command("pack act1.score act2.score") == not_replaced("act2.score")
    expect read_file("act1.score") == first_act and read_file("act2.score") == second_act
  })
}

test "whatever fails, the packed file is the old one or the new one" with scenarios {
  with_tool(() => {
    write_file("solo.score", "part Tuba\nC2:1\n")
    check_all_or_nothing("pack solo.score duet.odp", reads: ["unpack duet.odp"])
  })
}

test "so is the output of unpack or extract" with scenarios {
  with_tool(() => {
    write_file("out.score", "part Tuba\nC2:1\n")
    check_all_or_nothing("{each("unpack duet.odp", "extract duet.odp Flute")} -o out.score")
  })
}
