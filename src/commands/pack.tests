// What `pack` lists, which scores it refuses, and which files it will replace.
import sim
import server/scenarios {
  CommandResult, check_all_or_nothing, check_concurrent, main_host, read_file, read_file_bytes,
  run_command, write_file,
}
import ../main { duet, expect_printed, failure, first_act, second_act, with_tool }

fn chord_chart(chords: Str) -> Text {
  chords.words().map(chord => "B4:4[{chord}] B4:4 B4:4 B4:4\n").join("")
}

fn not_replaced(name: Str) -> CommandResult {
  failure(2, "{name}: it isn't a packed score, so pack won't replace it")
}

// Runs a command, and writes a file just before its nth file operation. Also returns whether it had
// that many.
fn interrupted(command: Str, n: Int, name: Str, contents: Str) -> (CommandResult, Bool) {
  (result, written) =
    sim.pause_at_file_operation(n, 1m, () => run_command(command), _ => write_file(name, contents))

  (result, written is not none)
}

test "packing lists who follows whom, and the list can be had again" with scenarios {
  with_tool(() => {
    totals = "Flute\n  2 bars  original\nViolin 1\n  2 bars  doubling Flute\n"
    expect run_command("pack duet.score again.odp") == CommandResult { stdout: totals }
    expect run_command("list duet.odp") == CommandResult { stdout: totals }
    expect run_command("list duet.odp --passages").stdout
      == "Flute\n  1-2  original\nViolin 1\n  1-2  doubling Flute, down an octave\n"
  })
}

test "a chord chart's repeat is listed with nothing corrected" with scenarios {
  with_tool(() => {
    write_file("song.score", "part Guitar\n" + chord_chart("C Am Dm G7 Em A7 F G").repeat(4))
    expect_printed(
      "pack song.score song.odp",
      "Guitar\n  31 bars  repeating itself\n   1 bar   original\n",
    )

    expect_printed(
      "list song.odp --passages",
      """
        Guitar
             1  original
           2-8  repeating itself from bar 1, with 7 bars corrected
          9-32  repeating itself from bar 1

        """,
    )
  })
}

test "a chord chart's doubling is found though it comes in late" with scenarios {
  with_tool(() => {
    blues = chord_chart("C F C C7 F Fm C A7 Dm G7 Em G")
    write_file("blues.score", "part Guitar\n{blues}\npart Banjo\nr:1\nr:1\nr:1\n{blues}")
    expect_printed(
      "pack blues.score blues.odp",
      """
        Guitar
          11 bars  repeating itself
           1 bar   original
        Banjo
          12 bars  doubling Guitar
           3 bars  resting

        """,
    )
  })
}

test "a heading with a CR inside it is a mistake" with scenarios {
  with_tool(() => {
    problem = "a heading can't hold a carriage return. End each line with LF or CR LF"
    write_file("cr.score", "# T\rpart Flute\rC4:4\r")
    expect run_command("pack cr.score cr.odp")
      == failure(1, "cr.score: line 1, column 4: {problem}")

    write_file("mixed.score", "# Show\n# Act 1\rpart Flute\rC4:4\npart Oboe\nD4:4\n")
    expect run_command("pack mixed.score mixed.odp")
      == failure(1, "mixed.score: line 2, column 8: {problem}")

    expect read_file_bytes("cr.odp") is none and read_file_bytes("mixed.odp") is none
    write_file("crlf.score", "# Act\t1\r\r\n\r\npart Flute\r\nC4:4\r\n")
    expect run_command("pack crlf.score crlf.odp")
      == CommandResult { stdout: "Flute\n  1 bar   original\n" }
  })
}

test "a score with no parts is a mistake, and the old file stays" with scenarios {
  with_tool(() => {
    write_file("title.score", each("", "# Act 2\n\n"))
    refusal = failure(1, "title.score: it has no parts")
    expect run_command("pack title.score duet.odp") == refusal
    expect run_command("unpack duet.odp").stdout == duet
    expect run_command("pack title.score new.odp") == refusal and read_file("new.odp") is none
    expect run_command("pack title.score duet.score") == not_replaced("duet.score")
  })
}

test "a part with no bars isn't a mistake" with scenarios {
  with_tool(() => {
    write_file("tacet.score", "# Act 2\n\npart Flute\n")
    expect run_command("pack tacet.score tacet.odp") == CommandResult { stdout: "Flute\n" }
  })
}

test "`pack *.score` leaves the second act alone" with scenarios {
  with_tool(() => {
    write_file("act1.score", first_act)
    write_file("act2.score", second_act)
    expect run_command("pack act1.score act2.score") == not_replaced("act2.score")
    expect read_file("act1.score") == first_act and read_file("act2.score") == second_act
  })
}

test "pack replaces a file just if it's empty or begins with the whole signature" (ending: List<u8>)
    with scenarios {
  with_tool(() => {
    for size in 0..=4 {
      for name in ["old.odp", "old.score"] {
        contents = concat(["ODP\u{1}"[..size], ending])
        write_file(name, contents)
        result = run_command("pack duet.score {name}")
        if contents is [] | ['O', 'D', 'P', 1, ..] {
          expect result.exit_code == 0 and read_file_bytes(name) == read_file_bytes("duet.odp")
        } else {
          expect result == not_replaced(name) and read_file_bytes(name) == contents
        }
      }
    }
  })
}

test "an empty file and a damaged one are replaced, whatever their names" with scenarios {
  with_tool(() => {
    write_file("act1.score", first_act)
    write_file("act2.score", second_act)
    write_file("empty.txt", "")
    expect run_command("pack act2.score empty.txt")
      == CommandResult { stdout: "Oboe\n  1 bar   original\n" }

    expect run_command("unpack empty.txt") == CommandResult { stdout: second_act }
    write_file("old.score", "ODP\u{1}cut short")
    expect run_command("pack act1.score old.score")
      == CommandResult { stdout: "Flute\n  1 bar   original\n" }
  })
}

test "the place to save is refused before the score is" with scenarios {
  with_tool(() => {
    write_file("bad.score", "part Flute\nH4:4\n")
    write_file("notes.odp", "ODP files to make: both acts\n")
    expect run_command("pack bad.score notes.odp") == not_replaced("notes.odp")
    expect read_file("notes.odp") == "ODP files to make: both acts\n"
  })
}

test "a file that pack may not look at is left alone" with scenarios {
  with_tool(() => {
    write_file("private", second_act)
    main_host().edit_disk(disk => { disk.denied = ["private"] })
    expect run_command("pack duet.score private") == failure(2, "\"private\": access is denied")
    expect run_command("unpack duet.odp -o private") == failure(3, "\"private\": access is denied")
    main_host().edit_disk(disk => { disk.denied = [] })
    expect read_file("private") == second_act
  })
}

test "pack doesn't replace a score, whichever call the disk fails" with scenarios {
  with_tool(() => {
    write_file("act2.score", second_act)
    call = each(0..=20)
    main_host().edit_disk(disk => { disk.failing_calls = [call] })
    result = run_command("pack duet.score act2.score")
    unused = main_host().edit_disk(disk => replace(edit disk.failing_calls, []))
    if call == 20 { expect not unused.is_empty() }  // So no call was left out.

    expect result.exit_code == 2 and result.stdout == "" and read_file("act2.score") == second_act
  })
}

test "pack doesn't replace a score that appears before the packing, or during it" with scenarios {
  with_tool(() => {
    write_file("bad.score", "H4:4")
    var n = 1
    loop {
      name = "new{n}"
      expect interrupted("pack duet.score {name}", n, name, second_act).0 == not_replaced(name)
      expect read_file(name) == second_act

      // A bad score's run ends in the packing, so the first operation that it lacks comes after.
      if not interrupted("pack bad.score bad.odp", n, "other", "").1 { break }
      n += 1
    }
  })
}

test "two runs may pack to the same file at once" with scenarios {
  with_tool(() => {
    write_file("act1.score", first_act)
    name = each("duet.odp", "new.odp")
    check_concurrent("pack duet.score {name}", "pack act1.score {name}")
  })
}

test "whatever fails, the packed file is the old one or the new one" with scenarios {
  with_tool(() => {
    write_file("solo.score", "part Tuba\nC2:1\n")
    check_all_or_nothing("pack solo.score duet.odp", reads: ["unpack duet.odp"])
  })
}
