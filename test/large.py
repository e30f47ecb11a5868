#!/usr/bin/env python3
# Runs a whole show, and scores of extreme shapes, through each command of the built program.
import lzma
import os
import random
import re
import time
import zlib

import show
from program import attempt, read, run, write, write_forged


def check(parts):
    """Returns the size of the packed file."""
    text = "\n".join(parts)
    write("in.score", text.encode())
    listing = run("pack", "in.score", "out.odp")
    assert run("unpack", "out.odp") == text
    assert run("list", "out.odp") == listing
    assert run("list", "out.odp", "--passages").count("\n") >= 2 * len(parts)
    reports = re.split(r"(?m)^(?=\S)", run("partners", "out.odp"))[1:]
    assert len(reports) == len(parts)
    for at in [0, len(parts) // 2, -1]:
        name = parts[at][len("part ") : parts[at].index("\n")]
        assert run("extract", "out.odp", name) == parts[at]
        assert run("partners", "out.odp", name) == reports[at]
        assert run("extract", "out.odp", name, "--up", "P1") == parts[at]
    return os.path.getsize("out.odp")


def seconds(*arguments):
    start = time.monotonic()
    run(*arguments)
    return time.monotonic() - start


orchestra = show.make_parts(30, 5000)
packed_size = check(orchestra)
xz_size = len(lzma.compress("\n".join(orchestra).encode()))
assert 2 * packed_size < xz_size, f"{packed_size} bytes, where xz takes {xz_size}"

assert any(seconds("partners", "out.odp") < 1 for _ in range(5))  # The machine may be busy.


def pitches(part):
    """Returns the step and the piano key of each note, and all the text between them."""
    pieces = re.split(r"([A-G])([#b]*)([0-9])", part)
    steps = [7 * int(o) + "CDEFGAB".index(l) for l, o in zip(pieces[1::4], pieces[3::4])]
    sharps = [signs.count("#") - signs.count("b") for signs in pieces[2::4]]
    return [(step, show.white_key(step) + n) for step, n in zip(steps, sharps)], pieces[::4]


# Each part moves just that far, and can be packed. But a double sharp can't go up an A1.
for number, part in enumerate(orchestra):
    before, between = pitches(part)
    for option, interval, steps, semitones in [("--up", "A1", 0, 1), ("--down", "m6", -5, -8)]:
        arguments = ["extract", "out.odp", f"Player {number + 1}", option, interval]
        has_no_name = lambda step, key: abs(key + semitones - show.white_key(step + steps)) > 2
        if any(has_no_name(*note) for note in set(before)):
            bars = enumerate(part.splitlines()[1:], 1)
            bar = next(n for n, line in bars if any(has_no_name(*note) for note in pitches(line)[0]))
            code, output, message = attempt(*arguments)
            assert (code, output) == (2, b"")
            assert f"bar {bar} would need three sharps" in message.decode()
            continue
        run(*arguments, "-o", "moved.score")
        with open("moved.score") as file:
            after = [(step + steps, key + semitones) for step, key in before]
            assert pitches(file.read()) == (after, between)
        run("pack", "moved.score", "moved.odp")

# Only the built program has threads. These are the bytes that src/plain gives for this show.
body = read("out.odp")[:-4]
assert (len(body), zlib.crc32(body)) == (273_328, 0x4FB119D1)

# If there's damage behind a good checksum, both cores stop, and no notes are printed.
for at in range(5000, len(body), 20_000):
    write_forged("forged.odp", body[:at] + bytes(20) + body[at + 20 :])
    assert attempt("unpack", "forged.odp")[:2] == (1, b"")

# Each part shares a bar only with the one above, so the last leads through all the others.
bar = lambda n: " ".join(f"{'CDEFGAB'[i]}4:{2 ** (n // 5**i % 5)}" for i in range(7))
check([f"part P{n}\n{bar(n)}\n{bar(n + 1)}\n" for n in range(50_000)])

check([f"part P{n}\n" + "r:1\n" * 50_000 for n in range(10)])  # Every bar matches every other.
assert run("partners", "out.odp", "P9") == "P9\n  1-50000  resting\n"
check([f"part P{n}\n" + " ".join(["C4:4", "D4:8"] * 100_000) + "\n" for n in range(5)])  # one bar
check(["part Voice\n" + "".join(f"C4:4[word {n}]\n" for n in range(200_000))])
check(["part Organ\n" + "+".join(["C4", "E4"] * 200_000) + ":1\n"])

# Nearly every bar is a new doubling with every other part, which is as many rows as there can be.
rng = random.Random(1)
whole_notes = lambda: "".join(f"{rng.choice('CDEFGAB')}{rng.randrange(10)}:1\n" for _ in range(5000))
check([f"part P{n}\n{whole_notes()}" for n in range(10)])


def count(n):
    return bytes([n]) if n < 128 else bytes([128 + n % 128]) + count(n // 128)


def forge_rests(size, copies):
    """Saves a part A that has one bar of `size` rests, and then that many copies of it."""
    number = f"{size - 1 + 4:b}"
    written = "0 1" + "0" * (len(number) - 3) + number + "111" * size + "00"
    bits = (written + "1 1 100 1 111" + "1" * copies + "00").replace(" ", "")
    part = (int(bits, 2) << -len(bits) % 8).to_bytes(-(-len(bits) // 8), "big")
    frame = b"ODP\1" + b"\0" + b"\1\x014" + b"\1\0" + b"\1\0" + b"\1\1A"
    write_forged("forged.odp", frame + count(1 + copies) + count(len(part)) + part)


forge_rests(2, 1)
assert run("unpack", "forged.odp") == "part A\nr:4 r:4\nr:4 r:4\n"

# These 8 MB stand for more events than any score can have.
forge_rests(1 << 24, 1 << 24)
for arguments in [["unpack", "forged.odp"], ["extract", "forged.odp", "A"], ["list", "forged.odp"]]:
    code, _, message = attempt(*arguments)
    assert (code, message) == (1, b"doubling: forged.odp: it's damaged\n"), (arguments, code, message)
