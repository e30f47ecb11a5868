// `extract`, with and without an interval.
import server/scenarios { CommandResult, read_file, read_file_bytes, run_command, write_file }
import ../helpers { forged }
import ../main { duet, expect_printed, failure, with_packed, with_tool }

const act = """
  # Act 1

  part Oboe
  C5:4[mf] E5:8 F#5:8 Bb4~:2
  Bb4:4. r:8 B4:8/3 C#5:8/3 Eb5:8/3 G5:4[key G]
  r:1

  part Violin
  C4:4[mf] E4:8 F#4:8 Bb3~:2
  Bb3:4. r:8 B3:8/3 C#4:8/3 Eb4:8/3 G4:4[key G]
  D4:1

  part Piano
  A4+D4+F#4~:2 F#4+B3:2
  G1+G2:1[G7]
  D3+A0:1

  """

const act_list = """
  Oboe
    2 bars  original
    1 bar   resting
  Violin
    2 bars  doubling Oboe
    1 bar   original
  Piano
    3 bars  original

  """

// The command is refused in the same way with -o, and doesn't touch that file.
fn expect_refused(command: Str, refusal: CommandResult) {
  write_file("old.score", duet)
  for output in ["", " -o old.score", " -o new.score"] {
    expect run_command("{command}{output}") == refusal
  }

  expect read_file("old.score") == duet and read_file("new.score") is none
}

test "one part is extracted by its name" with scenarios {
  with_tool(() => {
    expect run_command("extract duet.odp 'Violin 1'").stdout
      == "# Duet\n\npart Violin 1\nF#4:4[mf] G4:8 A4:8 B4~:2\nB4:4 r:4 Gb4+Bb4:2[fermata]\n"

    expect run_command("extract duet.odp Violin")
      == failure(2, "duet.odp: it has no such part, only Flute, Violin 1")
  })
}

test "extract transposes a part up or down" with scenarios {
  with_packed("act", act, act_list, () => {
    expect_printed(
      "extract act.odp Oboe --up M2",
      """
        # Act 1

        part Oboe
        D5:4[mf] F#5:8 G#5:8 C5~:2
        C5:4. r:8 C#5:8/3 D#5:8/3 F5:8/3 A5:4[key G]
        r:1

        """,
    )

    expect_printed(
      "extract act.odp Violin --up M13",
      """
        # Act 1

        part Violin
        A5:4[mf] C#6:8 D#6:8 G5~:2
        G5:4. r:8 G#5:8/3 A#5:8/3 C6:8/3 E6:4[key G]
        B5:1

        """,
    )

    expect_printed(
      "extract act.odp Piano --down A1",
      """
        # Act 1

        part Piano
        Ab4+Db4+F4~:2 F4+Bb3:2
        Gb1+Gb2:1[G7]
        Db3+Ab0:1

        """,
    )

    expect_printed(
      "extract act.odp Violin --down P11",
      """
        # Act 1

        part Violin
        G2:4[mf] B2:8 C#3:8 F2~:2
        F2:4. r:8 F#2:8/3 G#2:8/3 Bb2:8/3 D3:4[key G]
        A2:1

        """,
    )
  })
}

test "a transposed part is saved by -o, and can be packed" with scenarios {
  with_packed("act", act, act_list, () => {
    expect run_command("extract act.odp Piano --up m3 -o piano.score") == CommandResult {}
    expect read_file("piano.score") == run_command("extract act.odp Piano --up m3").stdout
    expect run_command("pack piano.score piano.odp").exit_code == 0
    expect run_command("extract piano.odp Piano --down m3") == run_command("extract act.odp Piano")
  })
}

test "a note that would leave the range is refused, with its bar" with scenarios {
  with_packed("act", act, act_list, () => {
    expect_refused(
      "extract act.odp Piano --down P8",
      failure(2, "act.odp: a note in bar 3 would go outside octaves 0 to 9"),
    )
  })
}

test "a note that would need three sharps or flats is refused, with its bar" with scenarios {
  with_tool(() => {
    write_file(
      "harp.score",
      """
        part Harp
        C5:2 Bb4:4. F#4:8
        D#4:8 E#4:8 G#4:4 D#4+F##4+A#4:4 r:8 E4:8
        C9:1
        Bbb3:1
        """,
    )

    expect run_command("pack harp.score harp.odp").exit_code == 0
    for (option, bar) in [("--up A1", 2), ("--up A8", 2), ("--down A1", 4)] {
      expect_refused(
        "extract harp.odp Harp {option}",
        failure(2, "harp.odp: a note in bar {bar} would need three sharps or flats"),
      )
    }

    expect run_command("extract harp.odp Harp --up m2").exit_code == 0
  })
}

test "a wrong interval is refused before the file is read, and so are two" with scenarios {
  with_packed("act", act, act_list, () => {
    rule = "has to be one of P1 A1 m2 M2 m3 M3 P4 A4 d5 P5 m6 M6 m7 M7, with 7 added to the number"
      + " for each octave more, up to 29"

    command = "extract {each("act.odp", "act.score", "missing")} Oboe"
    expect_refused("{command} --up P3", failure(2, "--up {rule}"))
    expect_refused("{command} --down M30", failure(2, "--down {rule}"))
    expect_refused(
      "{command} --up M2 --down P8",
      failure(2, "--up and --down can't be used together"),
    )
  })
}

test "extract's other failures are the same with an interval" with scenarios {
  with_packed("act", act, act_list, () => {
    write_file("short.odp", "ODP\u{1}cut short")
    for arguments in [
      "act.odp Tuba",
      "short.odp Oboe",
      "missing Oboe",
      "act.odp Oboe -o act.odp",
      "act.odp Oboe -o x/y",
    ] {
      usual = run_command("extract {arguments}")
      expect usual.exit_code != 0 and run_command("extract {arguments} --up M2") == usual
    }
  })
}

test "a heading that pack would refuse can be extracted, but not transposed" with scenarios {
  with_packed("act", act, act_list, () => {
    file = read_file_bytes("act.odp") else panic("it wasn't packed")
    write_file("cr.odp", forged(file, [:set(7, '\r')]))
    expect run_command("extract cr.odp Oboe").stdout.starts_with("#\rAct 1\n")
    expect_refused(
      "extract cr.odp Oboe --up M2",
      failure(
        1,
        "cr.odp: its heading holds a carriage return. Unpack it, mend that and pack it again to"
          + " transpose it",
      ),
    )
  })
}
