#!/usr/bin/env python3
# Only the built program has threads. Each command has to give the same answer on one core as on
# several, for a good score, a mistaken one and forged files.
import os
import random
import subprocess
import zlib

import show


def run(*arguments):
    """Returns the exit code, the output and the message."""
    answers = set()
    for cores in ["1", "2", "4"]:
        command = [os.environ["PROGRAM"], *arguments]
        settings = {**os.environ, "STET_CORES": cores}
        result = subprocess.run(command, capture_output=True, timeout=60, env=settings)
        saved = read(arguments[2]) if arguments[0] == "pack" else None
        answers.add((result.returncode, result.stdout, result.stderr, saved))
    assert len(answers) == 1, f"{arguments} depends on the number of cores"
    return answers.pop()[:3]


def read(name):
    with open(name, "rb") as file:
        return file.read()


def write(name, contents):
    with open(name, "wb") as file:
        file.write(contents)


def pack(text):
    write("in.score", text)
    return run("pack", "in.score", "out.odp")


# It's large enough to be parsed in pieces, unpacked on two cores and printed in batches.
parts = [part.encode() for part in show.make_parts(20, 2500)]
text = b"\n".join(parts)
code, listing, _ = pack(text)
packed = read("out.odp")
assert code == 0 and len(text) > 1 << 20 and len(packed) > 50_000
assert run("unpack", "out.odp") == (0, text, b"")
assert run("list", "out.odp") == (0, listing, b"")
assert run("partners", "out.odp")[0] == 0
for number, part in enumerate(parts):
    assert run("extract", "out.odp", f"Player {number + 1}") == (0, part, b"")

assert pack(text.replace(b"\n", b"\r\n").replace(b" r:", b" \t r:")) == (0, listing, b"")
last_line = b"line %d," % (text.count(b"\n") + 1)
for mistake in [b"C4:3", b"part Player 1", b"# late"]:
    code, output, message = pack(text + mistake)
    assert (code, output) == (1, b"") and last_line in message, message
assert read("out.odp") == packed

# With its checksum mended, a changed bit may make another valid score, or spoil only some parts.
refusal = (1, b"", b"doubling: forged.odp: it's damaged\n")
rng, outcomes = random.Random(1), set()
for _ in range(80):
    body = bytearray(packed[:-4])
    body[rng.randrange(1000, len(body))] ^= 1 << rng.randrange(8)
    write("forged.odp", body + zlib.crc32(body).to_bytes(4, "little"))
    number = rng.randrange(len(parts))
    whole = run("unpack", "forged.odp")
    part = run("extract", "forged.odp", f"Player {number + 1}")
    lists = [run("list", "forged.odp"), run("list", "forged.odp", "--passages")]
    partners = run("partners", "forged.odp", f"Player {number + 1}")
    if whole == refusal:
        assert partners == refusal
        assert lists == [refusal, refusal] and (part == refusal or part[0] == 0)
    else:
        assert [whole[0], lists[0][0], lists[1][0], partners[0]] == [0, 0, 0, 0]
        assert part == (0, whole[1].rstrip().split(b"\n\n")[number] + b"\n", b"")
    outcomes.add((whole[0], part[0]))
assert outcomes == {(0, 0), (1, 0), (1, 1)}, outcomes
