#!/usr/bin/env python3
# Packs scores whose exact copies are hidden among many similar bars.
import os
import random

from program import run, write


def pack(parts):
    """Returns the packed size, and the rows that `list --passages` has for each part."""
    text = "\n".join(f"part P{n + 1}\n{bars}" for n, bars in enumerate(parts))
    write("in.score", text.encode())
    run("pack", "in.score", "out.odp")
    assert run("unpack", "out.odp") == text
    lists = ("\n" + run("list", "out.odp", "--passages")).split("\nP")[1:]
    rows = [[row.strip() for row in lines.splitlines()[1:]] for lines in lists]
    return os.path.getsize("out.odp"), rows


def whole_notes(rng, count):
    return "".join(rng.choice("CDEFGAB") + "4:1\n" for _ in range(count))


# A guitar plays a vamp 20 times.
vamp = "".join(f"B4:4[{c}] B4:4 B4:4 B4:4\n" for c in "C Am Dm G7 Em A7 F G".split())
size, rows = pack([vamp * 20])
assert size <= 110 and rows[0][-1] == "9-160  repeating itself from bar 1", (size, rows)

# A banjo plays the guitar's chart two bars later.
rng = random.Random(1)
chord = lambda: rng.choice("C Dm7 Em7 F G7 Am7 Bb7 D7".split())
chart = "".join(f"B4:4[{chord()}] B4:4 B4:4[{chord()}] B4:4\n" for _ in range(32))
_, rows = pack([chart, "r:1\nr:1\n" + chart])
assert rows[1] == ["1-2  resting", "3-34  doubling P1 from bar 1"], rows

# Eight parts each play their own whole notes eight times.
rng = random.Random(1)
size, rows = pack([whole_notes(rng, 32) * 8 for _ in range(8)])
assert size <= 530 and all(r[-1] == "33-256  repeating itself from bar 1" for r in rows), (size, rows)

# The last of 14 parts doubles the first, a twelfth lower.
rng = random.Random(1)
pit = [whole_notes(rng, 64) for _ in range(13)]
twelfth_lower = dict(zip("CDEFGAB", "F2 G2 A2 Bb2 C3 D3 E3".split()))
_, rows = pack([*pit, "".join(twelfth_lower[bar[0]] + ":1\n" for bar in pit[0].split())])
assert rows[13] == ["1-64  doubling P1, down an octave and a perfect fifth"], rows[13]

# A reprise comes 200,000 bars later, and every eight bars of it have been played hundreds of times.
rng = random.Random(1)
drums = [rng.choice(["C5:2 C5:2\n", "C5:2[accent] C5:2\n"]) for _ in range(200_000)]
_, rows = pack(["".join(drums), "r:1\n" + "".join(drums[100:164])])
assert rows[1] == ["1  resting", "2-65  doubling P1 from bar 101"], rows[1]

# Each rest is a bar longer than the last, which makes the tree of passages as deep as it gets.
pack(["".join("r:1\n" * n + "C4:1\n" for n in range(2000))])
