# Orchestra Doubling Packer

This command packs an orchestral score into a small file, and gives back the whole score or any one player's part, with every note and marking as you wrote it. Only the spacing is tidied. Orchestrators often give one line to several players, at another octave or with other notes in the same rhythm. The program finds those bars, and the bars that a part repeats, and stores them as references. It can also transpose a part, and tell you who plays with whom.

## A first score
Run these commands in this folder. They build the program, write a score in which the oboe plays the flute's two bars an octave lower, and pack it.

```sh
mkdir -p tmp
stet build -o tmp/doubling
cat > tmp/duet.score <<'END'
# Duet

part Flute
C5:4[f] D5:8 E5:8 F#5:4 G5:4
A5:4. G5:8 E5:4 C5:4

part Oboe
C4:4[f] D4:8 E4:8 F#4:4 G4:4
A4:4. G4:8 E4:4 C4:4
END
tmp/doubling pack tmp/duet.score tmp/duet.odp
```

`pack` saves tmp/duet.odp, and lists who follows whom.

```text
Flute
  2 bars  original
Oboe
  2 bars  doubling Flute
```

Now get the oboe's part back.

```sh
tmp/doubling extract tmp/duet.odp Oboe
```

```text
# Duet

part Oboe
C4:4[f] D4:8 E4:8 F#4:4 G4:4
A4:4. G4:8 E4:4 C4:4
```

**`pack` replaces the whole packed show, even when it's given one part.** So `extract show.odp Flute --up M2 | pack /dev/stdin show.odp` leaves only the flute. To change one part, unpack the show, edit it and pack it again.

## Writing a score
A score is UTF-8 text in the program's own notation, and not MusicXML or MIDI. Any `#` lines at the top are its heading. `part NAME` starts a part, and each line after it is one bar. A part may have no bars, but a score with no parts is a mistake. Lines end with LF or CR LF, and a CR inside a line is a mistake, even in the heading.

**A blank line isn't a silent bar.** It's ignored, so all the part's later bars move up by one. Write a rest, such as `r:1`.

    # Curtain Up

    part Piano
    r:4 F#5:8[mf][staccato] Gb5:8 A5~:2
    A5:2. D4+F#4+A4:4[fermata]

| For | Write |
|-|-|
| A note | Its pitch, a colon and its length, as in `C4:4` for a quarter on middle C |
| A pitch | `A` to `G`, then perhaps `bb`, `b`, `#` or `##`, then an octave from 0 to 9 |
| A rest, a chord, a tie | `r:4`, `C4+E4+G4:4`, and `~` after each pitch that's tied to the next |
| A length | `1`, `2`, `4` and so on up to `256`, or `0` for a breve. Then any dots, and for a tuplet its size, as in `4.` or `8/3` |
| Anything else | Words in brackets after the length, as in `[ff]`, `[3/4]`, `[slur start]` or a lyric |

## The commands
| Command | What it does |
|-|-|
| `pack SCORE PACKED` | It packs a score, and lists who follows whom. |
| `unpack PACKED` | It prints the whole score, or saves it with `-o FILE`. |
| `extract PACKED PART` | It prints a score that has the heading and that one part, or saves it with `-o FILE`. |
| `list PACKED` | It prints `pack`'s list again. With `--passages`, it gives each passage's bars and interval. |
| `partners PACKED [PART]` | It reports who really plays with whom, however the score is stored. |

There's a longer score to try them on.

```sh
tmp/doubling pack examples/curtain.score tmp/curtain.odp
tmp/doubling list tmp/curtain.odp --passages
```

The second list includes these lines.

```text
Clarinet in Bb
  1-8  doubling Flute, down a minor seventh, with 1 bar corrected
Trombone
  1-4  in rhythm with Flute
  5-7  resting
    8  in rhythm with Flute
```

The exit code is 1 for a mistake in a score or a damaged file. It's 2 for a wrong argument, an input that can't be read, a file that `pack` won't replace or a note that can't be transposed, and 3 if output couldn't be written. It's 141 if the output's pipe was closed, as by `head`, and 102 if memory was refused.

## Your files, and the program's limits
`pack` replaces an ordinary file only if it's empty, or begins with a packed file's four-byte signature, even if the rest is damaged. Its name doesn't matter, and a link is judged by the file that it leads to. `-o` replaces any file but the input.

- If `-o` names a link to the file that standard error is being appended to, the output is appended too, and doesn't replace that file.
- If standard error is sent to the place to save, and `pack` may not look at the path that it's given, its message can still spoil that file. `pack new.score /proc/thread-self/fd/2 2>> show.odp` does that.
- A save is all or nothing, except to a pipe, a device or a file that you fill with `>`.
- If another program creates a file in that place during the save itself, `pack` can replace it.
- A score is held in memory whole, so a small file from a stranger can ask for more memory than the machine has.

## Transposing a part
`extract PACKED PART --up INTERVAL`, or `--down INTERVAL`, moves every note, including each note of a chord. With `--up M2`, `C5:4 E5:4 Bb4~:2` becomes `D5:4 F#5:4 C5~:2`.

An interval is one of `P1 A1 m2 M2 m3 M3 P4 A4 d5 P5 m6 M6 m7 M7`, for perfect, augmented, minor, major or diminished. Add 7 to the number for each octave more, as in `P8` or `M13`, up to 29. Case matters, and the number has no leading zero.

- Only pitches change. **Markings stay as they are, even one that names a key or a chord,** such as `[key G]` or `[G7]`, so change those by hand. The heading and the part's name stay too.
- Every note is spelled as the interval says. If one would need three sharps or flats, as `F##4` does with `--up A1`, the part is refused. Try the other name for that distance, such as `m2` for `A1`, or `d5` for `A4`.
- It's also refused if a note would go below octave 0 or above octave 9. The message gives the first bar with either trouble, and says which it is.
- An older packed file with a CR inside its heading is refused, since `pack` wouldn't take the result.

## Who plays with whom
The list only says how the score is stored. `partners PACKED [PART] [--least N] [--bars A-B]` compares each bar with the same bar of every other part, and reports on PART, or on each part in turn.

    $ tmp/doubling partners tmp/curtain.odp Flute --least 2 --bars 1-4
    Flute
      1-3  doubling Clarinet in Bb, up a minor seventh
      1-4  in rhythm with Trombone
        4  in rhythm with Clarinet in Bb

| A row says | If its bars have |
|-|-|
| `in rhythm with` | The same lengths as the other part's, as written, with rests and ties in the same places |
| `doubling` | That too, and one interval, as spelled, from each of the other part's notes to this one's |
| `resting` | Only rests. Such a bar matches nothing |
| `alone` | A rhythm that no other part has there |

Markings are ignored. A chord counts as its highest note, by its place on the staff and then its accidental, and is tied if that note is.

`--least N` leaves out a stretch of shared rhythm that's shorter than N bars, and within the others counts a shorter doubling as in rhythm. It doesn't change what's resting or alone, so a bar may be in no row. `--bars 4-9`, or `--bars 4`, cuts the whole score's passages to those bars, and may pass the end. Rows go by the first bar shown, and then by the other part's place in the score.

## How it works
Each bar gets a fingerprint of its rhythm, another of its intervals, and a third of the eight-bar melody that it begins. These suggest bars that it might copy. Dynamic programming then picks the passages that take the fewest bits, among the dozen most promising references at each bar.

An *exact copy* has the same lengths, rests, ties, chords and markings as earlier bars of its own part, or any bars of a higher part, with every note at the same pitch or moved by one interval. Those of eight bars or more are found by a suffix tree, however far away the source is and whatever lies between, and each is followed to its end. So one is never missed, though something at least as small may be stored instead. **A copy of under eight bars, or an inexact one, may be missed.** If a copy's first eight bars have already been played more than 32 times, and it has several sources, the one that's taken may not be the cheapest to name, so its reference may be a few bytes longer than the best.

[FORMAT.md](FORMAT.md) describes the file. `extract` unpacks just the part and those that it follows, directly or not.

Packing parses, plans and writes on all cores. Unpacking uses two, since each part's bits depend on the parts above it: one core reads the bits into a script, and the other plays that to make the notes.

A made-up show of 30 parts and 5,000 bars (`python3 test/show.py 30 5000`) is 4.3 MB of text, and packs to 273 KB, where `xz -9` gives 632 KB. These are its times on four cores, from `slow/timing.py`, beside those of one that's 16 times as long.

| | 5,000 bars | 80,000 bars (69 MB) |
|-|-|-|
| `pack` | 73 ms, in 34 MB | 1.3 s, in 341 MB |
| `list` | 10 ms | 0.10 s, in 140 MB |
| `extract`, for an average part | 6 ms | 0.06 s, in at most 111 MB |
| `extract --up`, for the same | 8 ms | 0.07 s, in at most 112 MB |
| `unpack` | 11 ms | 0.13 s, in 105 MB |

`partners` reports on all their parts in 0.1 s and 40 MB, and in 1.7 s and 410 MB. Its time grows with the number of pairs that share a rhythm. If 30 parts play 5,000 random whole notes each, there are four million rows, which take 0.7 s.

## What's proved, and what's only tested
Something that's *proved* has been shown by the compiler to hold for every input. Something that's *only tested* has been tried on examples and on generated scores. The rules' numbers are those in [NOTES.md](NOTES.md).

The proofs are about single steps, such as transposing an unpacked part. So for every command, it's only tested that it hands each step the file, the part and the options that you asked for, and writes out what the steps made. It's also only tested that it succeeds when it should, ends, and gives the right exit code. The tests also compare the commands' answers with those of a simple, slow version in src/plain, and the answers on one core with those on several. `stet prove` checks the proofs, and `stet test --scripts` runs the tests.

### Your score comes back exactly (rule 1)
On every run, `pack` unpacks its own result and compares the text with yours.

**It's proved** that `pack` saves no file that hasn't passed that check, and only succeeds once it has saved one. To pass, the texts may differ only in a byte-order mark, blank lines, and the spacing around a line, after `part` or between notes. It's also proved that a pitch keeps its spelling as it's read, stored, read back, copied at an interval and printed, that unpacked bars and names are turned into text exactly, and that no score is accepted with a CR left in its heading.

**It's only tested** that a later `unpack` gives the same text as that check saw, and that a score in the standard layout comes back byte for byte. It's also only tested that those steps fit together, with their corrections and shortcuts, and that no mix of CRs and LFs loses a part.

### References are sound, and save space (rules 2 to 4)
**It's proved** that, whatever a file holds, a bar can only follow an earlier bar of its own part or a bar of a higher part, so no chain of references leads back to where it began. Unpacking only copies notes that it has already unpacked. A borrowed passage takes fewer bits than if it were written out as a passage of its own, and borrowing it changes no other passage.

**It's only tested** that unpacking copies just the bars that a reference names, that borrowing also beats writing the bars out as part of the passages beside them, and that `pack` makes the best choice when there are only a few references. The same goes for finding every exact copy of eight bars or more, which is compared with a search of every source (taking the dearest, past 32 playings), and for the lists' agreeing with the score about who rests and who plays.

### An extracted part is right (rule 5)
**It's proved** that unpacking one part changes no other. Given an interval's size and direction, it's proved that every transposed note sounds exactly that far away, is spelled as the interval says and can be written, and that the bars, lengths, rests, ties, markings and the order of a chord's notes stay as they are. A note is only reported as having no name if that's so, and the bar that's given is the part's first with such a note. When `extract` refuses, it hasn't begun to print or to save. These proofs need each unpacked note to be well formed, which is checked each time that a part is transposed.

**It's only tested** that an extracted part is the same as in the whole score. So are the reading of `--up` and `--down`, the keeping of the heading and the part's name, which of the two troubles a message names, and that `pack` accepts a transposed part.

### A damaged file is refused (rule 6)
Every run checks the file's checksum, a CRC-32. But a *forged* file, which someone has changed and given a new checksum, can unpack to other notes.

**It's proved** that no file is opened unless its checksum matches, and that even from a forged file, every unpacked note is one that the notation can write. Opening a file, and unpacking, transposing or printing a part, can't crash, except by running out of memory or failing one of the two internal checks in src/stops.stet. One is for counts in the billions, and the other is for the stages of unpacking getting out of step.

**It's only tested** that the stages never do get out of step, and that the rest of the program doesn't crash. That includes the code that joins those steps, and the work of `list`, `partners` and `pack`.

### Your files are safe (rule 7)
This rule has the [limits above](#your-files-and-the-programs-limits).

**It's proved** that `pack` and `-o` only save by the library's all-or-nothing call, and only after the system has said that the file isn't the input. `pack` only saves a score in which it has read a part, and only if its latest look at that place found no ordinary file, an empty one, or one that begins as a packed file does. When it refuses the score or the place, it hasn't begun to save or to print the list.

**It's only tested** that a kill or a power cut leaves the old file or the new one, that a command refuses to print into its input, and that the messages which NOTES.md lists are kept out of your files. It's also only tested that `pack` follows links, looks at the place again once the packing is done, and won't add to a file through standard error.

### `partners` tells the truth (rule 8)
**It's proved** that, given each bar's rhythm and its highest notes, every bar of a row is resting, alone, in rhythm or doubling at that interval, as the row says, and is in the range to be shown. With the same options, if one part has a passage with another, the other has it too, over the same bars and with any interval reversed. Picking a chord's highest note, with its tie, is proved too.

**It's only tested** that the whole report is the one that a slow version gives from the score's text alone, whichever bars were stored as references. That covers the rest of finding a bar's rhythm and notes, the rows' words, numbers and order, what `--least` leaves out, and that no passage is missed or cut short.
