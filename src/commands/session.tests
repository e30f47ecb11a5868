// One untidy score, taken through every command in turn.
import server/scenarios { run_command, write_file }
import ../main { expect_printed, failure, with_packed }

const finale = "\u{feff}# Finale,  take 2\r\n"
  + "part\tFlute \r\n"
  + "  C5:4[f]\tD5:8 E5:8   F#5:4 G5:4\r\n\r\n"
  + "A5:4. G5:8 E5:4 C5:4\r\n"
  + "F5:8 A5:8 C6:8 A5:8 G5:4[poco  rit.] r:4\r\n\n\n"
  + "part  Clarinet in Bb\n"
  + "D5:4[f] E5:8 F#5:8 G#5:4 A5:4\n"
  + "B5:4. A5:8 Gb5:4 D5:4\n"
  + "G5:8 B5:8 D6:8 B5:8 A5:4[poco  rit.] r:4\n"
  + "part Whistle\n"
  + "B9:1"

const finale_list = """
  Flute
    3 bars  original
  Clarinet in Bb
    3 bars  doubling Flute
  Whistle
    1 bar   original

  """

const heading = "# Finale,  take 2\n\n"

const flute = """
  part Flute
  C5:4[f] D5:8 E5:8 F#5:4 G5:4
  A5:4. G5:8 E5:4 C5:4
  F5:8 A5:8 C6:8 A5:8 G5:4[poco  rit.] r:4

  """

const clarinet = """
  part Clarinet in Bb
  D5:4[f] E5:8 F#5:8 G#5:4 A5:4
  B5:4. A5:8 Gb5:4 D5:4
  G5:8 B5:8 D6:8 B5:8 A5:4[poco  rit.] r:4

  """

test "an untidy score outlasts two refusals, and then serves every command" with scenarios {
  with_packed("finale", finale, finale_list, () => {
    write_file("twice.score", "part Horn\nC4:1\n\npart Horn\nE4:1\n")
    twice = run_command("pack twice.score finale.odp")
    expect twice.exit_code == 1 and twice.stdout == "" and twice.stderr.contains("line 4, column 6")
    expect run_command("extract finale.odp Flute -o finale.odp")
      == failure(2, "the output would overwrite the input")

    expect_printed("unpack finale.odp", "{heading}{flute}\n{clarinet}\npart Whistle\nB9:1\n")
    expect_printed(
      "list finale.odp --passages",
      """
        Flute
          1-3  original
        Clarinet in Bb
          1-3  doubling Flute, up a major second, with 1 bar corrected
        Whistle
          1  original

        """,
    )

    expect_printed("extract finale.odp 'Clarinet in Bb'", "{heading}{clarinet}")
    expect_printed("extract finale.odp Whistle --up P8 --up A1", "{heading}part Whistle\nB#9:1\n")
    expect_printed(
      "partners finale.odp 'Clarinet in Bb' --bars 002-100000000000000000000000",
      "Clarinet in Bb\n  2  in rhythm with Flute\n  3  doubling Flute, up a major second\n",
    )
  })
}
