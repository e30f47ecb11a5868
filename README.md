# Orchestra Doubling Packer

A lossless score compressor. It finds where one instrument copies another in pitch or rhythm, or repeats itself, and stores those bars as references.

    stet build -o tmp/doubling
    tmp/doubling pack examples/curtain.score tmp/curtain.odp    # also lists who follows whom
    tmp/doubling list tmp/curtain.odp --passages                # the same, passage by passage
    tmp/doubling extract tmp/curtain.odp "Clarinet in Bb"       # prints one part
    tmp/doubling unpack tmp/curtain.odp -o tmp/curtain.score    # gives the whole score back

The second list includes this:

    Clarinet in Bb
      1-8  doubling Flute, down a minor seventh, with 1 bar corrected
    Trombone
      1-4  in rhythm with Flute
      5-7  resting
        8  in rhythm with Flute

The exit code is 1 for a mistake in a score or a damaged file, 2 for a wrong argument or an input that can't be read, and 3 if output couldn't be written.

## Writing a score
A score is UTF-8 text. Any `#` lines at the top are its heading. `part NAME` starts a part, and each line after it is one bar.

    # Curtain Up

    part Piano
    r:4 F#5:8[mf][staccato] Gb5:8 A5~:2
    A5:2. D4+F#4+A4:4[fermata]

| For | Write |
|-|-|
| A note | Its pitch, a colon and its length, as in `C4:4` for a quarter on middle C |
| A pitch | `A` to `G`, then perhaps `bb`, `b`, `#` or `##`, then an octave from 0 to 9 |
| A rest, a chord, a tie | `r:4`, `C4+E4+G4:4`, and `~` after each pitch that's tied to the next |
| A length | `1`, `2`, `4` and so on up to `256`, or `0` for a breve. Then any dots, and for a tuplet its size, as in `4.` or `8/3` |
| Anything else | Words in brackets after the length, as in `[ff]`, `[3/4]`, `[slur start]` or a lyric |

## How it works
Each bar gets a fingerprint of its rhythm and another of its intervals, which suggest bars that it might copy. Dynamic programming then picks the passages that take the fewest bits, among the dozen most promising references at each bar. [FORMAT.md](FORMAT.md) describes the file. `extract` unpacks just the part and those that it follows, directly or not.

Packing parses, plans and writes on all cores. Unpacking uses two, since each part's bits depend on the parts above it: one core reads the bits into a script, and the other plays that to make the notes.

A made-up show of 30 parts and 5,000 bars (`python3 test/show.py 30 5000`) is 4.3 MB of text, and packs to 275 KB, where `xz -9` gives 632 KB. These are its times on four cores, from `slow/timing.py`, beside those of one that's 16 times as long.

| | 5,000 bars | 80,000 bars (69 MB) |
|-|-|-|
| `pack` | 85 ms, in 26 MB | 1.3 s, in 256 MB |
| `list` | 11 ms | 0.11 s, in 112 MB |
| `extract`, for an average part | 8 ms | 0.07 s, in at most 108 MB |
| `unpack` | 17 ms | 0.19 s, in 104 MB |

## How far it's checked
**Proved**
- Transposing a note by the interval to another gives exactly that note's letter, accidental and octave, and no other spelling is at that interval. So a doubling can't take an F-sharp for a G-flat. The program transposes by adding two 16-bit numbers, and that gives the same pitch, or no pitch where it can't be spelled. Copying passages with that sum, and turning pitches into bits and text, are only tested.
- No chain of references can lead back to the bar where it began, whatever a file holds. That the unpacker copies just the bars that a reference names is only tested.
- A passage is written as a reference only if it counts fewer bits, with its corrections, than writing it out. That the counts match the bits in the file is only tested.

**Checked on every run**
- `pack` unpacks its own result, and saves nothing unless that gives the same text, apart from spacing.
- A packed file has a CRC-32, and is refused if that's wrong.

**Only tested**
- Each command gives the same bytes, or the same message, as the plain version of the program in src/plain.
- Packing succeeds, and scores in the standard layout come back byte for byte.
- An extracted part is the same as in the whole score.
- A forged file with a good checksum is refused or gives a valid score, and doesn't crash the program.
- The planner agrees with an exhaustive search, when there are few enough references to follow them all.
- The list of who follows whom is right.
- A kill or a power cut leaves the old file or the new one, and no command writes over its input.
