# Notes

## Rules that must always hold
1. Every part, note, rest, tie and marking comes back exactly as I wrote it. My F-sharp never becomes a G-flat, however the passage was stored, and a CR never takes a part into the heading.
2. References never form a loop.
3. A passage is borrowed only when the reference and its corrections are smaller than writing it out.
4. An exact copy of eight bars or more is never missed, though something at least as small may be stored instead.
5. A part that I extract is the same as in the whole score, unless I ask to transpose it. Then only its pitches change, and it's a score that `pack` accepts. Every note sounds exactly that far from where it did and is spelled as the interval says, or the part is refused.
6. A damaged file is refused. It never crashes the program or gives me wrong notes.
7. My files are safe. A file is saved whole or not at all, and never over the command's own input. `pack` never replaces a file that holds anything but a packed score, saves a score that has no parts, or reports success while leaving a damaged file. When it refuses my score or the place to save it, the file that was there is exactly as it was. README.md gives the limits of this rule.
8. What `partners` says depends only on the music, and every row is true of every bar that it covers. If one part's report has a passage with another, the other's has the same passage, with any interval reversed.

## Other rules

### Scores
- Spacing isn't part of "exactly". A score comes back in the standard layout, and one that's already in it comes back byte for byte. That layout has LF line endings, no byte-order mark, no spacing around a line, one space after `part` and between notes, and no blank lines but one before each part that isn't at the top. Spacing inside a marking, a name or a heading line is kept.
- A CR with no LF doesn't end a line, and is spacing at either end of one.
- A heading line may hold any control character but a CR. A name or a marking can't hold an ASCII one, and a marking can't be empty or hold a bracket.
- Parts have different names, and `extract` and `partners` need the exact one.
- Bars aren't checked against a time signature, ties needn't lead anywhere, and parts may have different numbers of bars.
- A score's size has no limit short of 2^48 events.

### Packed files and their lists
- Of two parts that play the same line, the higher one leads. A borrowed bar has as many notes, chords and rests as the bar that it follows.
- A one-bar passage in a list may be a coincidence that saved a few bits. But in both lists, bars of rests are resting wherever they're borrowed from, and notes that are stored as corrections to a bar of rests are original.
- A packed file may have no parts, or a CR inside its heading. It opens and gives that text, though `pack` refuses such a score.
- If a file is wrong behind a good checksum, `extract` gives a part so long as that part and those that it follows are sound. `partners` needs the whole score to be sound, even to report on one part.

### Options
- If an option is given twice, the last one counts.
- The numbers in `--least` and `--bars` are digits alone, with no sign or spaces. They may have leading zeros, and be of any size.
- `partners` compares written pitches. It doesn't know which instruments transpose.
- A transposed note's octave is the one in the name that it would be written with. So B#9 is allowed, and Cb10 is refused, though it sounds lower.

### Refusals
- `pack` saves its file before it prints the list, and refuses to send both to standard output.
- `pack` refuses to write over its input or to standard output first, then any other place that it won't save to, and only then reports a mistake in the score. Having no parts comes after any other mistake.
- If `pack` can't look at the place to save, as in a folder that it may not enter, it exits with 2 and the reason. It reads nothing from a folder, a device, a pipe or a file of size 0.
- `pack` exits with 2 rather than save through a link, whether /dev/stderr or one of my own, to the file that its standard error has been sent to, unless that's empty.
- A command is refused, with exit code 2, if its standard output or standard error has been sent to its input file, as by `>>`.
- A wrong interval, `--least` or `--bars` is refused before the file is read. `--up` and `--down` refuse a CR in the heading after checking for their other failures.
- If transposing would take a bar both out of range and to three sharps or flats, the message gives the trouble of its first refused note or chord. If that has both, it gives the range.
- These failures give their usual exit code and no message. Any other message is printed wherever standard error goes, and `--help` and the message for a command line that makes no sense come before any check.
  - A command is refused because its standard error has been sent to its input.
  - `pack` or `partners` fails in any way, and its standard error has been sent to the packed file.
  - `extract` refuses an interval, or a note that it can't transpose, and its standard error has been sent to the packed file or the `-o` file.
