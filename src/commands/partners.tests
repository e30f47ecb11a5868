// `partners` and its options.
import server/scenarios { CommandResult, run_command, write_file }
import ../main { expect_printed, failure, with_packed }

const pit = """
  # Pit

  part Flute
  C5:4[f] D5:4 E5:2
  F#5:2 G5:2
  A5:2 G5:2
  E5:1
  r:1
  C5~:2 C5:2
  F#5:2 D5:2
  C5:1

  part Clarinet
  D4:4 E4:4[p] F#4:2
  G#4:2 A4:2
  B4:2 G4:2
  C5:1
  r:2 r:2[fermata]
  C5:2 C5:2
  Gb5:2 D5:2
  r:1

  part Piano
  E4+C5:4 D5+F4:4 G4+E5+C5:2
  D4~+F#5:2 D4+G5:2
  A4:2 G4:2
  D##4+E4+Eb4:1
  C3:1

  part Bass
  r:1
  C3:2 r:2
  G2:2. G2:4
  r:1
  r:1
  r:1
  r:1
  C3:1
  C2:1

  """

const pit_list = """
  Flute
    4 bars  original
    3 bars  repeating its rhythm
    1 bar   resting
  Clarinet
    2 bars  doubling Flute
    2 bars  in rhythm with Flute
    2 bars  resting
    2 bars  repeating its rhythm
  Piano
    3 bars  original
    2 bars  doubling Flute
  Bass
    5 bars  resting
    3 bars  original
    1 bar   repeating its rhythm

  """

test "partners reports on every part, in score order" with scenarios {
  with_packed("pit", pit, pit_list, () => {
    expect_printed(
      "partners pit.odp",
      """
        Flute
          1-2  doubling Clarinet, up a minor seventh
          1-2  doubling Piano
            3  in rhythm with Clarinet
          3-4  doubling Piano, up an octave
            4  doubling Clarinet, up a major third
            5  resting
            6  alone
            7  in rhythm with Clarinet
            8  doubling Bass, up 2 octaves
        Clarinet
          1-2  doubling Flute, down a minor seventh
          1-2  doubling Piano, down a minor seventh
            3  in rhythm with Flute
            3  in rhythm with Piano
            4  doubling Flute, down a major third
            4  doubling Piano, up a minor sixth
            5  resting
            6  alone
            7  in rhythm with Flute
            8  resting
        Piano
          1-2  doubling Flute
          1-2  doubling Clarinet, up a minor seventh
          3-4  doubling Flute, down an octave
            3  in rhythm with Clarinet
            4  doubling Clarinet, down a minor sixth
            5  alone
        Bass
            1  resting
          2-3  alone
          4-7  resting
            8  doubling Flute, down 2 octaves
            9  alone

        """,
    )
  })
}

test "partners fails as extract does for an unknown part, and as list does for a bad file"
    with scenarios {
  with_packed("pit", pit, pit_list, () => {
    expect run_command("partners pit.odp Oboe")
      == failure(2, "pit.odp: it has no such part, only Flute, Clarinet, Piano, Bass")

    write_file("short.odp", "ODP\u{1}cut short")
    for (name, exit_code) in [("short.odp", 1), ("pit.score", 1), ("missing", 2)] {
      expect run_command("partners {name}")
        == CommandResult { exit_code, stderr: run_command("list {name}").stderr }
    }
  })
}

test "--least leaves out short stretches, and short doublings are only in rhythm" with scenarios {
  with_packed("pit", pit, pit_list, () => {
    expect_printed(
      "partners pit.odp Flute --least 2",
      """
        Flute
          1-2  doubling Clarinet, up a minor seventh
          1-2  doubling Piano
          3-4  in rhythm with Clarinet
          3-4  doubling Piano, up an octave
            5  resting
            6  alone

        """,
    )

    expect_printed(
      "partners pit.odp Piano --least 3",
      """
        Piano
          1-4  in rhythm with Flute
          1-4  in rhythm with Clarinet
            5  alone

        """,
    )
  })
}

test "--bars cuts the passages that the whole score has" with scenarios {
  with_packed("pit", pit, pit_list, () => {
    expect_printed(
      "partners pit.odp Flute --least 2 --bars 4",
      """
        Flute
          4  in rhythm with Clarinet
          4  doubling Piano, up an octave

        """,
    )

    expect_printed(
      "partners pit.odp --bars 7-99",
      """
        Flute
          7  in rhythm with Clarinet
          8  doubling Bass, up 2 octaves
        Clarinet
          7  in rhythm with Flute
          8  resting
        Piano
        Bass
          7  resting
          8  doubling Flute, down 2 octaves
          9  alone

        """,
    )
  })
}

test "a wrong --bars or --least is named in the message" with scenarios {
  with_packed("pit", pit, pit_list, () => {
    expect run_command("partners pit.odp Flute --bars {each("5-4", "0-4", "-4")}") == failure(
      2,
      "--bars has to be a bar or a range, such as 4 or 4-9, that counts from 1 and runs forward",
    )
    for least in ["0", "-1", "two"] {
      expect run_command("partners pit.odp --least {least}")
        == failure(2, "--least has to be a whole number from 1 up")
    }
  })
}
