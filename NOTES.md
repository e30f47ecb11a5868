# Notes

## Open questions about the spec
- **Which notation?** The spec names none. The program reads a plain text notation of its own, with one bar on each line. It doesn't read MusicXML or MIDI, and MIDI couldn't tell an F-sharp from a G-flat.
- **Is spacing part of "exactly"?** It's taken not to be. Blank lines, line endings and the spaces between notes come back in one standard layout, and a file that's already in that layout comes back byte for byte.
- **Who leads?** Two parts that play the same line don't say which copied the other. The one that's higher in the score is taken to lead.
- **Should a command replace a file that's already there?** Today it does, without asking, unless that's its input. So `pack act1.score act2.score`, which `pack *.score` can become, destroys the second act. `pack` could refuse to replace anything but a packed file.
- **How large may a score be?** There's no limit short of 2^48 events, and a score is held in memory whole. A forged file of 8 KB can take a gigabyte, and one of 500 KB four terabytes. A limit would let such files be refused, but would refuse real scores above it too.
- **Should the list leave out coincidences?** It says how the score is stored, so a bass line with one pitch in each bar is "repeating itself", a bar at a time. Matches below some length could be listed as original.

## Rules that must always hold
1. Every note, rest, tie and marking comes back exactly as I wrote it.
2. My F-sharp never becomes a G-flat, however the passage was transposed.
3. References never form a loop.
4. A passage is borrowed only when the reference and its corrections are smaller than writing it out.
5. A part that I extract is the same as that part in the whole score.
6. A damaged file is refused. It never crashes the program or gives me wrong notes.
7. A file is saved whole or not at all, and no command writes over its own input.

## Other rules
- The standard layout has LF line endings, no byte-order mark, one space between notes, and a blank line before each part that isn't at the top. Spacing inside a marking, a name or a heading line is kept.
- Bars aren't checked against a time signature, ties needn't lead anywhere, and parts may have different numbers of bars.
- Parts have different names, and `extract` needs the exact one. Its output is a score, with the heading and that one part.
- A marking can't be empty or hold a bracket. Neither it nor a name can hold an ASCII control character.
- A passage can follow any bars of a higher part, or earlier bars of its own. A borrowed bar has as many notes, chords and rests as the bar that it follows.
- The list says how the score is stored, so a one-bar passage may be a coincidence that saved a few bits. But in both lists, bars of rests are resting wherever they're borrowed from, and notes that are stored as corrections to a bar of rests are original.
- `pack` saves its file before it prints the list, and refuses to send both to standard output.
- A command is refused if its standard output or standard error has been sent to its input file, as by `>>`. For standard error there's no message, only exit code 2. `--help`, and the message for a command line that makes no sense, are printed without that check.
- If a file is wrong behind a good checksum, `extract` still gives a part, so long as that part and those that it follows are sound.
- A CR with no LF doesn't end a line, and a heading line may hold any control character. So a score that starts with `#` and has only CRs is packed as one long heading, with no parts.
