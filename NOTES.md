# Notes

## Open questions about the spec
- If an exact copy has several sources, does rule 18 ask for the one that takes the fewest bits to name? `pack` finds that one unless the copy's first eight bars have already been played more than 32 times. Past that, the whole copy is still found, but its reference may be a few bytes longer than it could be. The other choice is to try every source, whose time grows with the square of the number of playings, as of eight bars' rest.

## Rules that must always hold
1. Every note, rest, tie and marking comes back exactly as I wrote it.
2. My F-sharp never becomes a G-flat, however the passage was transposed.
3. References never form a loop.
4. A passage is borrowed only when the reference and its corrections are smaller than writing it out.
5. A part that I extract is the same as that part in the whole score, unless I ask to transpose it.
6. A damaged file is refused. It never crashes the program or gives me wrong notes.
7. A file is saved whole or not at all, and no command writes over its own input.
8. `pack` never replaces a file of mine that holds anything but a packed score.
9. When `pack` refuses my score or the place to save it, the file that was there is exactly as it was.
10. No part is ever silently taken into the heading because of a CR.
11. What `partners` says depends only on the music, never on which bars were stored as references.
12. If one part's report has a passage with another, the other's has the same passage, with any interval reversed.
13. Every row that `partners` prints is true of every bar that it covers.
14. Every transposed note sounds exactly that far from where it did, and is spelled as the interval says, or the part is refused. Only pitches change.
15. A transposed part is a score that `pack` accepts.
16. `pack` never saves a score that has no parts.
17. `pack` never leaves a damaged file when it reports success.
18. An exact copy of eight bars or more is never missed, though something at least as small may be stored instead.

## Other rules
- Scores are in the program's own text notation, and not MusicXML or MIDI.
- Spacing isn't part of "exactly". Blank lines, line endings and the spaces between notes come back in the standard layout, and a file that's already in that layout comes back byte for byte.
- The standard layout has LF line endings, no byte-order mark, one space between notes, and a blank line before each part that isn't at the top. Spacing inside a marking, a name or a heading line is kept.
- Bars aren't checked against a time signature, ties needn't lead anywhere, and parts may have different numbers of bars.
- A score's size has no limit short of 2^48 events.
- Parts have different names, and `extract` and `partners` need the exact one. `extract`'s output is a score, with the heading and that one part.
- A marking can't be empty or hold a bracket. Neither it nor a name can hold an ASCII control character.
- Of two parts that play the same line, the higher one leads. A passage can follow any bars of a higher part, or earlier bars of its own. A borrowed bar has as many notes, chords and rests as the bar that it follows.
- The list says how the score is stored, so a one-bar passage may be a coincidence that saved a few bits. But in both lists, bars of rests are resting wherever they're borrowed from, and notes that are stored as corrections to a bar of rests are original.
- `pack` saves its file before it prints the list, and refuses to send both to standard output.
- `pack` refuses to write over its input or to standard output first, then to replace another kind of file, and only then reports a mistake in the score. Having no parts comes after any other mistake.
- A file that was packed with no parts still opens, though `pack` refuses its text.
- If `pack` can't look at the place to save, as in a folder that it may not enter, it exits with 2 and the reason. It reads nothing from a folder, a device, a pipe or a file of size 0.
- If `pack`'s standard error has been sent to the file that it's to replace, it gives the usual exit code and no message. If that file isn't empty, and is named by a link, whether /dev/stderr or one of my own, `pack` refuses it with exit code 2, before it reports any mistake in the score.
- A command is refused if its standard output or standard error has been sent to its input file, as by `>>`. For standard error there's no message, only exit code 2. `--help`, and the message for a command line that makes no sense, are printed without either check.
- If a file is wrong behind a good checksum, `extract` still gives a part, so long as that part and those that it follows are sound.
- A CR with no LF doesn't end a line. It's spacing at either end of a line, and a mistake inside one. A heading line may hold any other control character.
- A packed file with a CR inside its heading opens and gives that text, which `pack` refuses until the CR is mended. `--up` and `--down` refuse the file, after checking for their other failures.
- `partners` compares written pitches. It doesn't know which instruments transpose.
- The numbers in `--least` and `--bars` are digits alone, with no sign or spaces. They may have leading zeros, and be of any size.
- `partners` refuses a wrong `--least` or `--bars` before it reads the file, and keeps that message out of the file too. It needs the whole score to be sound, even to report on one part.
- A transposed note's octave is the one in the name that it would be written with. So B#9 is allowed, and Cb10 is refused, though it sounds lower.
- If transposing would take a bar both out of range and to three sharps or flats, the message gives the trouble of its first refused note or chord. If that has both, it gives the range.
- If `--up` or `--down` is given twice, the last one counts, as with any other option.
- If `extract` refuses an interval, or a note that it can't transpose, and its standard error has been sent to the packed file or the `-o` file, there's no message, only exit code 2.
