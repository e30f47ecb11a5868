# Notes

## Open questions about the spec
- **Which notation?** The spec names none. The program reads a plain text notation of its own, with one bar on each line. It doesn't read MusicXML or MIDI, and MIDI couldn't tell an F-sharp from a G-flat.
- **Is spacing part of "exactly"?** It's taken not to be. Blank lines, line endings and the spaces between notes come back in one standard layout, and a file that's already in that layout comes back byte for byte.
- **Who leads?** Two parts that play the same line don't say which copied the other. The one that's higher in the score is taken to lead.

## Rules that must always hold
1. Every note, rest, tie and marking comes back exactly as I wrote it.
2. My F-sharp never becomes a G-flat, however the passage was transposed.
3. References never form a loop.
4. A passage is borrowed only when the reference and its corrections are smaller than writing it out.
5. A part that I extract is the same as that part in the whole score.
6. A damaged file is refused. It never crashes the program or gives me wrong notes.
7. A command that fails leaves my files as they were, and no command writes over its own input.
