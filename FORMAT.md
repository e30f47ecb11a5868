# The packed file, version 1

## The frame
A count is an unsigned LEB128 number, and a signed one is zigzagged first. A string is a count and then that many bytes. A list is a count and then its items.

| Field | What it is |
|-|-|
| Signature | `ODP`, and the byte 1 |
| Heading | A list of strings, one for each `#` line |
| Lengths | A list of strings such as `4.` |
| Marks | A list of strings such as `[ff][accent]`, or the empty one |
| Shapes | A list of lists of tones. A tone is its signed steps and semitones from the first note, and a byte that's 1 if it's tied. A rest has no tones |
| Parts | A list. Each has a string for its name, its count of bars, and a string of its bits |
| Checksum | The CRC-32 of everything before it, lowest byte first |

An *event* is a note, a chord or a rest. It has a position in each of the lists of shapes, lengths and marks, and unless it's a rest, the pitch of its first note.

## Codes
Bits go highest first, and a part is padded with zeros to a whole byte.

- `number(k)` is an exponential Golomb code of order k: n + 2^k in binary, after one zero for each bit that it has beyond k + 1.
- `signed(k)` writes 0, -1, 1, -2… as the numbers 0, 1, 2, 3…
- `interval` is three `signed(0)`: octaves, the remaining steps from -3 to 3, and the semitones beyond those from a C to the white key that many steps away.

## A part
A part is a series of passages, up to its count of bars. A passage is a reference, one or more bars, and `00`.

    reference = 0                                   written out
              | 1 leader borrowing
    leader    = 1 number(2)                         this part, n + 1 bars back
              | 0 part 0                            a higher part, at the same bar
              | 0 part 1 signed(5)                  a higher part, n bars later
    borrowing = 0                                   the rhythm
              | 1 interval                          the notes, transposed

`part` counts from 0, in the fewest bits that can name any higher part. So a bar can only follow one that comes before it in the file.

    written out       = 1 number(2) (shape length marks)… pitch…     n + 1 events
    the rhythm        = (1 | 01 correction…) pitch…
    the notes         = (1 | 01 correction…)

    correction        = 0 | 1 (0 | 1 shape) (0 | 1 length) (0 | 1 marks) [0 | 1 interval]
    pitch             = signed(2) (0 | 1 two bits)

- `shape`, `length` and `marks` are each a `number(0)`.
- A borrowed bar has as many events as the one that it follows, and a corrected bar has a `correction` for each. The `interval` is there only if notes are borrowed, and replaces the passage's for that event. A note that's borrowed from a rest is transposed from middle C.
- There's a `pitch` for each event but a rest. It has the steps from the part's previous pitch, and then 0 if the letter has the accidental that it last had. Otherwise the two bits, plus 1, count upward from that accidental around the cycle ♭♭ ♭ ♮ ♯ ♯♯. A part starts at middle C with all naturals, and borrowed notes count as previous pitches too. Only the first note of a chord does.
