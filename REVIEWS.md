# Reviews

## 2027-01-08, of e2322ab
One bug: `pack` misses plain repeats and doublings in long notes. I found no wrong note, and no crash.

### Bug: exact repeats and doublings in whole notes are missed, once a few parts share that rhythm
The music still comes back exactly, but the list leaves out the copy, and the file can be several times too large.

**A repeat.** Each of eight parts plays its own 32 whole notes, eight times over.

    python3 -c "
    import random
    r = random.Random(1)
    for n in range(8):
        print(f'part P{n + 1}')
        print(''.join(r.choice('CDEFGAB') + '4:1\n' for _ in range(32)) * 8)" > pads.score
    tmp/main pack pads.score pads.odp

- *The right answer:* about 224 bars of each part are `repeating itself`, in a file of about 530 bytes. SPEC.md says that repeats of earlier bars are found and stored as references. README.md said that a tune of eight bars is tried against its latest playing, and that only a shorter one can be missed. Packed alone, P8 does get `224 bars  repeating itself`. Joining the eight parts' separately packed bits by hand gives a file of 528 bytes, which unpacks to the same score.
- *What it did:* P5 to P8 each get just `256 bars  in rhythm with …`, so all seven repeats are spelled out again. The file is 1,099 bytes. With 30 parts and 50 playings it's 25,832 bytes, where 7,006 would do.
- It also happens with four parts and a 64-bar repeat. In larger scores it happens to repeats in half notes, and in four quarters on one pitch, as with 14 parts and a 64-bar reprise 4,000 bars later.

**A doubling.** The last of 14 parts doubles the first for all 64 bars, a twelfth lower.

    python3 -c "
    import random
    r = random.Random(1)
    for n in range(13):
        print(f'part P{n + 1}')
        print(''.join(r.choice('CDEFGAB') + '4:1\n' for _ in range(64)))" > pit.score
    tmp/main pack pit.score pit.odp
    tmp/main extract pit.odp P1 --down P12 | sed 's/P1/P14/' >> pit.score
    tmp/main pack pit.score pit.odp

- *The right answer:* P14 has `64 bars  doubling P1`, as SPEC.md asks. `partners pit.odp P14 --least 8` sees that doubling.
- *What it did:* P14 has `64 bars  in rhythm with P8`.

### For the owner to decide
README.md or NOTES.md allows each of these, but each could hurt a user. I saw them all happen.

1. **An empty score replaces a packed show.** In `extract show.odp Flute --up P8 | pack /dev/stdin show.odp`, if `extract` refuses a note, `pack` saves a score with no parts over the show, and exits with 0. Any failing command at the head of such a pipe does the same. Should `pack` refuse a score that has no parts?
2. **`-o` replaces a whole score with one part.** `extract show.odp Oboe -o show.score` gives no warning, and any edits since the last `pack` are lost. `pack` guards such a file, and `-o` doesn't.
3. **A usage message can ruin the packed file.** After `extract show.odp Oboe --up >> show.odp 2>&1`, or `--help >> show.odp`, the file is refused as damaged. An unknown part's message can also be appended to the `-o` file, though a wrong interval's can't.
4. **With two `--up` options, the first is ignored, even if it's no interval.** `--up P8 --up M2` moves the part by a tone, and `--up bad --up M2` succeeds. A user may expect them to add up, or to be refused as `--up` with `--down` is.
5. **A score that's cut short packs without a warning,** since bars aren't checked. A last note of `C5:16` that loses its last digit becomes a whole note.
6. **A heading can still swallow parts,** if the lines end with U+2028 or U+0085. `pack` exits with 0 and lists no parts. The text does come back.
7. **A small file can ask for all the memory.** A forged one of 16 KB made `list` take 4 GB.
8. **`pack` replaces a file that another program creates during the save itself.** Aiming for that moment, I lost the other program's file 40 times out of 40.
9. **A diminished octave is worded oddly.** `partners` calls C4 to Cb5 `up an octave and a diminished unison`, which reads as more than an octave.

### What I tried
- About 8,000 random scores, with chords, ties, double accidentals, the extreme octaves, long bars, markings that look like notes, and odd spacing. `unpack`, `extract`, `--up`, `--down` and `partners` all agreed with a separate version in Python. A decoder written from FORMAT.md read every file, and every borrowed passage was smaller than writing it out.
- Every truncation of a small file, a changed bit in each of its bytes, and 5,000 forged files with good checksums. `pack` took every part that could be transposed from those.
- Wrong intervals and ranges, odd names and line endings, hard and soft links, odd paths, full and closed outputs, piping the program into itself, 150 kills during `pack`, and four `pack`s to one file while it was being read.
- A 4.4 GB score, 300,000 parts, 3 million bars, a 20 MB marking, and a million chords with hundreds of lengths and markings. No command took more than a few seconds.
- Planted repeats and doublings, among 1 to 30 parts and at distances of up to 4,000 bars, which found the bug.
