#!/usr/bin/env python3
# Only the built program has threads. Each command has to give the same answer on one core as on
# several, for a good score, a mistaken one and forged files.
import random

import show
from program import attempt, read, write, write_forged


def agreed(*arguments):
    """Returns the exit code, the output and the message, which mustn't depend on the cores."""
    answers = set()
    for cores in [1, 2, 4]:
        answer = attempt(*arguments, cores=cores)
        answers.add((*answer, read(arguments[2]) if arguments[0] == "pack" else None))
    assert len(answers) == 1, f"{arguments} depends on the number of cores"
    return answers.pop()[:3]


def pack(text):
    write("in.score", text)
    return agreed("pack", "in.score", "out.odp")


# It's large enough to be parsed in pieces, unpacked on two cores and printed in batches.
parts = [part.encode() for part in show.make_parts(20, 2500)]
text = b"\n".join(parts)
code, listing, _ = pack(text)
packed = read("out.odp")
assert code == 0 and len(text) > 1 << 20 and len(packed) > 50_000
assert agreed("unpack", "out.odp") == (0, text, b"")
assert agreed("list", "out.odp") == (0, listing, b"")
assert agreed("partners", "out.odp")[0] == 0
for number, part in enumerate(parts):
    assert agreed("extract", "out.odp", f"Player {number + 1}") == (0, part, b"")

assert pack(text.replace(b"\n", b"\r\n").replace(b" r:", b" \t r:")) == (0, listing, b"")
last_line = b"line %d," % (text.count(b"\n") + 1)
for mistake in [b"C4:3", b"part Player 1", b"# late"]:
    code, output, message = pack(text + mistake)
    assert (code, output) == (1, b"") and last_line in message, message
assert read("out.odp") == packed

# With its checksum mended, a changed bit may make another valid score, or spoil only some parts.
refusal = (1, b"", b"doubling: forged.odp: it's damaged\n")
rng, outcomes = random.Random(1), set()
for _ in range(80):
    body = bytearray(packed[:-4])
    body[rng.randrange(1000, len(body))] ^= 1 << rng.randrange(8)
    write_forged("forged.odp", body)
    number = rng.randrange(len(parts))
    whole = agreed("unpack", "forged.odp")
    part = agreed("extract", "forged.odp", f"Player {number + 1}")
    lists = [agreed("list", "forged.odp"), agreed("list", "forged.odp", "--passages")]
    partners = agreed("partners", "forged.odp", f"Player {number + 1}")
    if whole == refusal:
        assert partners == refusal
        assert lists == [refusal, refusal] and (part == refusal or part[0] == 0)
    else:
        assert [whole[0], lists[0][0], lists[1][0], partners[0]] == [0, 0, 0, 0]
        assert part == (0, whole[1].rstrip().split(b"\n\n")[number] + b"\n", b"")
    outcomes.add((whole[0], part[0]))
assert outcomes == {(0, 0), (1, 0), (1, 1)}, outcomes
