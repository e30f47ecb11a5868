#!/usr/bin/env python3
# Times builds on a score, and checks that they all write the same bytes:
#
#   python3 test/show.py 30 5000 > tmp/show.score
#   slow/timing.py tmp/show.score 20 tmp/old tmp/new
#
# Each of the 20 rounds packs the score, lists it, extracts each part and unpacks it whole. Of more
# than 30 parts, it extracts an even spread of about that many.
import hashlib
import os
import statistics
import sys
import tempfile
import time


def run(command, output):
    """Returns the seconds and the megabytes that a command took. Python's own size is a floor."""
    with open(output, "wb") as file:
        start = time.perf_counter()
        redirect = [(os.POSIX_SPAWN_DUP2, file.fileno(), 1)]
        child = os.posix_spawn(command[0], command, os.environ, file_actions=redirect)
        _, status, usage = os.wait4(child, 0)
        seconds = time.perf_counter() - start
    assert status == 0, f"{command} failed"
    return seconds, usage.ru_maxrss / 1024


def digest(path):
    with open(path, "rb") as file:
        return hashlib.file_digest(file, "sha1").digest()


def compare(score, rounds, programs, folder):
    with open(score) as file:
        names = [line[len("part ") :].strip() for line in file if line.startswith("part ")]
    packed, output = f"{folder}/packed", f"{folder}/output"
    jobs = {
        "pack": [["pack", score, packed]],
        "list": [["list", packed]],
        "extract": [["extract", packed, name] for name in names[:: -max(len(names) // 30, 1)]],
        "unpack": [["unpack", packed]],
    }
    times, peaks, answers = {}, {}, {}
    for _ in range(rounds):
        for program in programs:
            for job, commands in jobs.items():
                total = 0
                for arguments in commands:
                    seconds, peak = run([program, *arguments], output)
                    total += seconds
                    peaks[program, job] = max(peak, peaks.get((program, job), 0))
                    answer = digest(output), digest(packed)
                    assert answers.setdefault(tuple(arguments), answer) == answer, arguments
                    os.remove(output)
                times.setdefault((program, job), []).append(total)

    for program in programs:
        ms = {job: 1000 * statistics.median(times[program, job]) for job in jobs}
        cells = [f"{job} {ms[job]:.1f} ms, {peaks[program, job]:.0f} MB" for job in jobs]
        print(f"{program}: all {sum(ms.values()):.1f} ms; {'; '.join(cells)}")


with tempfile.TemporaryDirectory() as folder:
    compare(sys.argv[1], int(sys.argv[2]), sys.argv[3:], folder)
