// These tests run the real main on a simulated machine.
import sim
import server/scenarios {
  CommandResult, check_all_or_nothing, check_concurrent, main_host, read_file, read_file_bytes,
  run_command, write_file,
}
import ./helpers { forged }

const duet = """
  # Duet

  part Flute
  F#5:4[mf] G5:8 A5:8 B5~:2
  B5:4 r:4 Gb5+Bb5:2[fermata]

  part Violin 1
  F#4:4[mf] G4:8 A4:8 B4~:2
  B4:4 r:4 Gb4+Bb4:2[fermata]

  """

// Runs a test's commands on a machine that has the duet, both as text and packed.
fn with_tool(scene: fn()) {
  scenarios.run(main, autostart: false, files: [("duet.score", duet)], () => {
    expect run_command("pack duet.score duet.odp").exit_code == 0
    scene()
  })
}

// The same, once another score has been packed too, as NAME.odp, with this list.
fn with_packed(name: Str, score: Str, list: Str, scene: fn()) {
  with_tool(() => {
    write_file("{name}.score", score)
    expect_printed("pack {name}.score {name}.odp", list)
    scene()
  })
}

fn expect_printed(command: Str, stdout: Str) {
  expect run_command(command) == CommandResult { stdout }
}

fn failure(exit_code: Int, message: Str) -> CommandResult {
  CommandResult { exit_code, stderr: "doubling: {message}\n" }
}

test "a score is packed and unpacked" with scenarios {
  with_tool(() => {
    expect run_command("unpack duet.odp") == CommandResult { stdout: duet }
    expect run_command("unpack duet.odp -o back") == CommandResult {}
    expect read_file("back") == duet
  })
}

test "packing lists who follows whom, and the list can be had again" with scenarios {
  with_tool(() => {
    totals = "Flute\n  2 bars  original\nViolin 1\n  2 bars  doubling Flute\n"
    expect run_command("pack duet.score again.odp") == CommandResult { stdout: totals }
    expect run_command("list duet.odp") == CommandResult { stdout: totals }
    expect run_command("list duet.odp --passages").stdout
      == "Flute\n  1-2  original\nViolin 1\n  1-2  doubling Flute, down an octave\n"
  })
}

fn chord_chart(chords: Str) -> Text {
  chords.words().map(chord => "B4:4[{chord}] B4:4 B4:4 B4:4\n").join("")
}

test "a chord chart's repeat is listed with nothing corrected" with scenarios {
  with_tool(() => {
    write_file("song.score", "part Guitar\n" + chord_chart("C Am Dm G7 Em A7 F G").repeat(4))
    expect_printed(
      "pack song.score song.odp",
      "Guitar\n  31 bars  repeating itself\n   1 bar   original\n",
    )

    expect_printed(
      "list song.odp --passages",
      """
        Guitar
             1  original
           2-8  repeating itself from bar 1, with 7 bars corrected
          9-32  repeating itself from bar 1

        """,
    )
  })
}

test "a chord chart's doubling is found though it comes in late" with scenarios {
  with_tool(() => {
    blues = chord_chart("C F C C7 F Fm C A7 Dm G7 Em G")
    write_file("blues.score", "part Guitar\n{blues}\npart Banjo\nr:1\nr:1\nr:1\n{blues}")
    expect_printed(
      "pack blues.score blues.odp",
      """
        Guitar
          11 bars  repeating itself
           1 bar   original
        Banjo
          12 bars  doubling Guitar
           3 bars  resting

        """,
    )
  })
}

test "one part is extracted by its name" with scenarios {
  with_tool(() => {
    expect run_command("extract duet.odp 'Violin 1'").stdout
      == "# Duet\n\npart Violin 1\nF#4:4[mf] G4:8 A4:8 B4~:2\nB4:4 r:4 Gb4+Bb4:2[fermata]\n"

    expect run_command("extract duet.odp Violin")
      == failure(2, "duet.odp: it has no such part, only Flute, Violin 1")
  })
}

test "bad input is explained, and the output is left as it was" with scenarios {
  with_tool(() => {
    packed = read_file_bytes("duet.odp") else panic("it wasn't packed")
    write_file("bad.score", "part A\nC4:4 D4:3\n")
    expect run_command("pack bad.score duet.odp")
      == failure(1, "bad.score: line 2, column 9: expected a length such as 4, 2. or 8/3")

    expect read_file_bytes("duet.odp") == packed
    expect run_command("unpack duet.score") == failure(1, "duet.score: it isn't a packed score")
    write_file("short.odp", packed[..packed.size - 1])
    expect run_command("unpack short.odp -o duet.score") == failure(1, "short.odp: it's damaged")
    expect read_file("duet.score") == duet
  })
}

test "a heading with a CR inside it is a mistake" with scenarios {
  with_tool(() => {
    problem = "a heading can't hold a carriage return. End each line with LF or CR LF"
    write_file("cr.score", "# T\rpart Flute\rC4:4\r")
    expect run_command("pack cr.score cr.odp")
      == failure(1, "cr.score: line 1, column 4: {problem}")

    write_file("mixed.score", "# Show\n# Act 1\rpart Flute\rC4:4\npart Oboe\nD4:4\n")
    expect run_command("pack mixed.score mixed.odp")
      == failure(1, "mixed.score: line 2, column 8: {problem}")

    expect read_file_bytes("cr.odp") is none and read_file_bytes("mixed.odp") is none
    write_file("crlf.score", "# Act\t1\r\r\n\r\npart Flute\r\nC4:4\r\n")
    expect run_command("pack crlf.score crlf.odp")
      == CommandResult { stdout: "Flute\n  1 bar   original\n" }
  })
}

test "a score with no parts is a mistake, and the old file stays" with scenarios {
  with_tool(() => {
    write_file("title.score", each("", "# Act 2\n\n"))
    refusal = failure(1, "title.score: it has no parts")
    expect run_command("pack title.score duet.odp") == refusal
    expect run_command("unpack duet.odp").stdout == duet
    expect run_command("pack title.score new.odp") == refusal and read_file("new.odp") is none
    expect run_command("pack title.score duet.score") == not_replaced("duet.score")
  })
}

test "a part with no bars isn't a mistake" with scenarios {
  with_tool(() => {
    write_file("tacet.score", "# Act 2\n\npart Flute\n")
    expect run_command("pack tacet.score tacet.odp") == CommandResult { stdout: "Flute\n" }
  })
}

test "a file that can't be read or written" with scenarios {
  with_tool(() => {
    expect run_command("unpack x") == failure(2, "\"x\": no such file or folder")
    expect run_command("pack duet.score x/y") == failure(3, "\"x/y\": no such file or folder")
  })
}

test "no command writes over its input" with scenarios {
  with_tool(() => {
    refusal = failure(2, "the output would overwrite the input")
    expect run_command("pack duet.score ./duet.score") == refusal
    expect run_command("unpack duet.odp -o duet.odp") == refusal
    expect run_command("extract duet.odp Flute -o duet.odp") == refusal
    expect read_file("duet.score") == duet and run_command("unpack duet.odp").stdout == duet
  })
}

const first_act = "# Act 1\n\npart Flute\nC5:4 D5:4 E5:4 F#5:4\n"
const second_act = "# Act 2\n\npart Oboe\nGb4:1\n"

fn not_replaced(name: Str) -> CommandResult {
  failure(2, "{name}: it isn't a packed score, so pack won't replace it")
}

test "`pack *.score` leaves the second act alone" with scenarios {
  with_tool(() => {
    write_file("act1.score", first_act)
    write_file("act2.score", second_act)
    expect run_command("pack act1.score act2.score") == not_replaced("act2.score")
    expect read_file("act1.score") == first_act and read_file("act2.score") == second_act
  })
}

test "pack replaces a file just if it's empty or begins with the whole signature" (ending: List<u8>)
    with scenarios {
  with_tool(() => {
    for size in 0..=4 {
      for name in ["old.odp", "old.score"] {
        contents = concat(["ODP\u{1}"[..size], ending])
        write_file(name, contents)
        result = run_command("pack duet.score {name}")
        if contents is [] | ['O', 'D', 'P', 1, ..] {
          expect result.exit_code == 0 and read_file_bytes(name) == read_file_bytes("duet.odp")
        } else {
          expect result == not_replaced(name) and read_file_bytes(name) == contents
        }
      }
    }
  })
}

test "an empty file and a damaged one are replaced, whatever their names" with scenarios {
  with_tool(() => {
    write_file("act1.score", first_act)
    write_file("act2.score", second_act)
    write_file("empty.txt", "")
    expect run_command("pack act2.score empty.txt")
      == CommandResult { stdout: "Oboe\n  1 bar   original\n" }

    expect run_command("unpack empty.txt") == CommandResult { stdout: second_act }
    write_file("old.score", "ODP\u{1}cut short")
    expect run_command("pack act1.score old.score")
      == CommandResult { stdout: "Flute\n  1 bar   original\n" }
  })
}

test "the place to save is refused before the score is" with scenarios {
  with_tool(() => {
    write_file("bad.score", "part Flute\nH4:4\n")
    write_file("notes.odp", "ODP files to make: both acts\n")
    expect run_command("pack bad.score notes.odp") == not_replaced("notes.odp")
    expect read_file("notes.odp") == "ODP files to make: both acts\n"
  })
}

test "a file that pack may not look at is left alone" with scenarios {
  with_tool(() => {
    write_file("private", second_act)
    main_host().edit_disk(disk => { disk.denied = ["private"] })
    expect run_command("pack duet.score private") == failure(2, "\"private\": access is denied")
    expect run_command("unpack duet.odp -o private") == failure(3, "\"private\": access is denied")
    main_host().edit_disk(disk => { disk.denied = [] })
    expect read_file("private") == second_act
  })
}

test "so is a score, whichever call the disk fails" with scenarios {
  with_tool(() => {
    write_file("act2.score", second_act)
    call = each(0..=20)
    main_host().edit_disk(disk => { disk.failing_calls = [call] })
    result = run_command("pack duet.score act2.score")
    unused = main_host().edit_disk(disk => replace(edit disk.failing_calls, []))
    if call == 20 { expect not unused.is_empty() }  // So no call was left out.

    expect result.exit_code == 2 and result.stdout == "" and read_file("act2.score") == second_act
  })
}

// Runs a command, and writes a file just before its nth file operation. Also returns whether it had
// that many.
fn interrupted(command: Str, n: Int, name: Str, contents: Str) -> (CommandResult, Bool) {
  (result, written) =
    sim.pause_at_file_operation(n, 1m, () => run_command(command), _ => write_file(name, contents))

  (result, written is not none)
}

test "so is a score that appears before the packing, or during it" with scenarios {
  with_tool(() => {
    write_file("bad.score", "H4:4")
    var n = 1
    loop {
      name = "new{n}"
      expect interrupted("pack duet.score {name}", n, name, second_act).0 == not_replaced(name)
      expect read_file(name) == second_act

      // A bad score's run ends in the packing, so the first operation that it lacks comes after.
      if not interrupted("pack bad.score bad.odp", n, "other", "").1 { break }
      n += 1
    }
  })
}

test "-o replaces any file" with scenarios {
  with_tool(() => {
    write_file("act2.score", second_act)
    command = each("unpack duet.odp", "extract duet.odp Flute")
    expect run_command("{command} -o act2.score") == CommandResult {}
    expect read_file("act2.score") == run_command(command).stdout
  })
}

test "two runs may pack to the same file at once" with scenarios {
  with_tool(() => {
    write_file("act1.score", first_act)
    name = each("duet.odp", "new.odp")
    check_concurrent("pack duet.score {name}", "pack act1.score {name}")
  })
}

test "whatever fails, the packed file is the old one or the new one" with scenarios {
  with_tool(() => {
    write_file("solo.score", "part Tuba\nC2:1\n")
    check_all_or_nothing("pack solo.score duet.odp", reads: ["unpack duet.odp"])
  })
}

test "so is the output of unpack or extract" with scenarios {
  with_tool(() => {
    write_file("out.score", "part Tuba\nC2:1\n")
    command = each("unpack duet.odp", "extract duet.odp Flute", "extract duet.odp Flute --up M2")
    check_all_or_nothing("{command} -o out.score")
  })
}

const pit = """
  # Pit

  part Flute
  C5:4[f] D5:4 E5:2
  F#5:2 G5:2
  A5:2 G5:2
  E5:1
  r:1
  C5~:2 C5:2
  F#5:2 D5:2
  C5:1

  part Clarinet
  D4:4 E4:4[p] F#4:2
  G#4:2 A4:2
  B4:2 G4:2
  C5:1
  r:2 r:2[fermata]
  C5:2 C5:2
  Gb5:2 D5:2
  r:1

  part Piano
  E4+C5:4 D5+F4:4 G4+E5+C5:2
  D4~+F#5:2 D4+G5:2
  A4:2 G4:2
  D##4+E4+Eb4:1
  C3:1

  part Bass
  r:1
  C3:2 r:2
  G2:2. G2:4
  r:1
  r:1
  r:1
  r:1
  C3:1
  C2:1

  """

const pit_list = """
  Flute
    4 bars  original
    3 bars  repeating its rhythm
    1 bar   resting
  Clarinet
    2 bars  doubling Flute
    2 bars  in rhythm with Flute
    2 bars  resting
    2 bars  repeating its rhythm
  Piano
    3 bars  original
    2 bars  doubling Flute
  Bass
    5 bars  resting
    3 bars  original
    1 bar   repeating its rhythm

  """

test "partners reports on every part, in score order" with scenarios {
  with_packed("pit", pit, pit_list, () => {
    expect_printed(
      "partners pit.odp",
      """
        Flute
          1-2  doubling Clarinet, up a minor seventh
          1-2  doubling Piano
            3  in rhythm with Clarinet
          3-4  doubling Piano, up an octave
            4  doubling Clarinet, up a major third
            5  resting
            6  alone
            7  in rhythm with Clarinet
            8  doubling Bass, up 2 octaves
        Clarinet
          1-2  doubling Flute, down a minor seventh
          1-2  doubling Piano, down a minor seventh
            3  in rhythm with Flute
            3  in rhythm with Piano
            4  doubling Flute, down a major third
            4  doubling Piano, up a minor sixth
            5  resting
            6  alone
            7  in rhythm with Flute
            8  resting
        Piano
          1-2  doubling Flute
          1-2  doubling Clarinet, up a minor seventh
          3-4  doubling Flute, down an octave
            3  in rhythm with Clarinet
            4  doubling Clarinet, down a minor sixth
            5  alone
        Bass
            1  resting
          2-3  alone
          4-7  resting
            8  doubling Flute, down 2 octaves
            9  alone

        """,
    )
  })
}

test "partners fails as extract does for an unknown part, and as list does for a bad file"
    with scenarios {
  with_packed("pit", pit, pit_list, () => {
    expect run_command("partners pit.odp Oboe")
      == failure(2, "pit.odp: it has no such part, only Flute, Clarinet, Piano, Bass")

    write_file("short.odp", "ODP\u{1}cut short")
    for (name, exit_code) in [("short.odp", 1), ("pit.score", 1), ("missing", 2)] {
      expect run_command("partners {name}")
        == CommandResult { exit_code, stderr: run_command("list {name}").stderr }
    }
  })
}

test "--least leaves out short stretches, and short doublings are only in rhythm" with scenarios {
  with_packed("pit", pit, pit_list, () => {
    expect_printed(
      "partners pit.odp Flute --least 2",
      """
        Flute
          1-2  doubling Clarinet, up a minor seventh
          1-2  doubling Piano
          3-4  in rhythm with Clarinet
          3-4  doubling Piano, up an octave
            5  resting
            6  alone

        """,
    )

    expect_printed(
      "partners pit.odp Piano --least 3",
      """
        Piano
          1-4  in rhythm with Flute
          1-4  in rhythm with Clarinet
            5  alone

        """,
    )
  })
}

test "--bars cuts the passages that the whole score has" with scenarios {
  with_packed("pit", pit, pit_list, () => {
    expect_printed(
      "partners pit.odp Flute --least 2 --bars 4",
      """
        Flute
          4  in rhythm with Clarinet
          4  doubling Piano, up an octave

        """,
    )

    expect_printed(
      "partners pit.odp --bars 7-99",
      """
        Flute
          7  in rhythm with Clarinet
          8  doubling Bass, up 2 octaves
        Clarinet
          7  in rhythm with Flute
          8  resting
        Piano
        Bass
          7  resting
          8  doubling Flute, down 2 octaves
          9  alone

        """,
    )
  })
}

test "a wrong option is named" with scenarios {
  with_packed("pit", pit, pit_list, () => {
    expect run_command("partners pit.odp Flute --bars {each("5-4", "0-4", "-4")}") == failure(
      2,
      "--bars has to be a bar or a range, such as 4 or 4-9, that counts from 1 and runs forward",
    )
    for least in ["0", "-1", "two"] {
      expect run_command("partners pit.odp --least {least}")
        == failure(2, "--least has to be a whole number from 1 up")
    }
  })
}

const act = """
  # Act 1

  part Oboe
  C5:4[mf] E5:8 F#5:8 Bb4~:2
  Bb4:4. r:8 B4:8/3 C#5:8/3 Eb5:8/3 G5:4[key G]
  r:1

  part Violin
  C4:4[mf] E4:8 F#4:8 Bb3~:2
  Bb3:4. r:8 B3:8/3 C#4:8/3 Eb4:8/3 G4:4[key G]
  D4:1

  part Piano
  A4+D4+F#4~:2 F#4+B3:2
  G1+G2:1[G7]
  D3+A0:1

  """

const act_list = """
  Oboe
    2 bars  original
    1 bar   resting
  Violin
    2 bars  doubling Oboe
    1 bar   original
  Piano
    3 bars  original

  """

test "extract transposes a part up or down" with scenarios {
  with_packed("act", act, act_list, () => {
    expect_printed(
      "extract act.odp Oboe --up M2",
      """
        # Act 1

        part Oboe
        D5:4[mf] F#5:8 G#5:8 C5~:2
        C5:4. r:8 C#5:8/3 D#5:8/3 F5:8/3 A5:4[key G]
        r:1

        """,
    )

    expect_printed(
      "extract act.odp Violin --up M13",
      """
        # Act 1

        part Violin
        A5:4[mf] C#6:8 D#6:8 G5~:2
        G5:4. r:8 G#5:8/3 A#5:8/3 C6:8/3 E6:4[key G]
        B5:1

        """,
    )

    expect_printed(
      "extract act.odp Piano --down A1",
      """
        # Act 1

        part Piano
        Ab4+Db4+F4~:2 F4+Bb3:2
        Gb1+Gb2:1[G7]
        Db3+Ab0:1

        """,
    )

    expect_printed(
      "extract act.odp Violin --down P11",
      """
        # Act 1

        part Violin
        G2:4[mf] B2:8 C#3:8 F2~:2
        F2:4. r:8 F#2:8/3 G#2:8/3 Bb2:8/3 D3:4[key G]
        A2:1

        """,
    )
  })
}

test "a transposed part is saved by -o, and can be packed" with scenarios {
  with_packed("act", act, act_list, () => {
    expect run_command("extract act.odp Piano --up m3 -o piano.score") == CommandResult {}
    expect read_file("piano.score") == run_command("extract act.odp Piano --up m3").stdout
    expect run_command("pack piano.score piano.odp").exit_code == 0
    expect run_command("extract piano.odp Piano --down m3") == run_command("extract act.odp Piano")
  })
}

// The command is refused in the same way with -o, and doesn't touch that file.
fn expect_refused(command: Str, refusal: CommandResult) {
  write_file("old.score", duet)
  for output in ["", " -o old.score", " -o new.score"] {
    expect run_command("{command}{output}") == refusal
  }

  expect read_file("old.score") == duet and read_file("new.score") is none
}

test "a note that would leave the range is refused, with its bar" with scenarios {
  with_packed("act", act, act_list, () => {
    expect_refused(
      "extract act.odp Piano --down P8",
      failure(2, "act.odp: a note in bar 3 would go outside octaves 0 to 9"),
    )
  })
}

test "so is one that would need three sharps or flats" with scenarios {
  with_tool(() => {
    write_file(
      "harp.score",
      """
        part Harp
        C5:2 Bb4:4. F#4:8
        D#4:8 E#4:8 G#4:4 D#4+F##4+A#4:4 r:8 E4:8
        C9:1
        Bbb3:1
        """,
    )

    expect run_command("pack harp.score harp.odp").exit_code == 0
    for (option, bar) in [("--up A1", 2), ("--up A8", 2), ("--down A1", 4)] {
      expect_refused(
        "extract harp.odp Harp {option}",
        failure(2, "harp.odp: a note in bar {bar} would need three sharps or flats"),
      )
    }

    expect run_command("extract harp.odp Harp --up m2").exit_code == 0
  })
}

test "a wrong interval is refused before the file is read, and so are two" with scenarios {
  with_packed("act", act, act_list, () => {
    rule = "has to be one of P1 A1 m2 M2 m3 M3 P4 A4 d5 P5 m6 M6 m7 M7, with 7 added to the number"
      + " for each octave more, up to 29"

    command = "extract {each("act.odp", "act.score", "missing")} Oboe"
    expect_refused("{command} --up P3", failure(2, "--up {rule}"))
    expect_refused("{command} --down M30", failure(2, "--down {rule}"))
    expect_refused(
      "{command} --up M2 --down P8",
      failure(2, "--up and --down can't be used together"),
    )
  })
}

test "extract's other failures are the same with an interval" with scenarios {
  with_packed("act", act, act_list, () => {
    write_file("short.odp", "ODP\u{1}cut short")
    for arguments in [
      "act.odp Tuba",
      "short.odp Oboe",
      "missing Oboe",
      "act.odp Oboe -o act.odp",
      "act.odp Oboe -o x/y",
    ] {
      usual = run_command("extract {arguments}")
      expect usual.exit_code != 0 and run_command("extract {arguments} --up M2") == usual
    }
  })
}

test "a heading that pack would refuse can be extracted, but not transposed" with scenarios {
  with_packed("act", act, act_list, () => {
    file = read_file_bytes("act.odp") else panic("it wasn't packed")
    write_file("cr.odp", forged(file, [:set(7, '\r')]))
    expect run_command("extract cr.odp Oboe").stdout.starts_with("#\rAct 1\n")
    expect_refused(
      "extract cr.odp Oboe --up M2",
      failure(
        1,
        "cr.odp: its heading holds a carriage return. Unpack it, mend that and pack it again to"
          + " transpose it",
      ),
    )
  })
}
