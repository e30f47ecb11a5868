# Makes up a show for a pit orchestra: python3 show.py PARTS BARS > show.score
#
# Each eight-bar phrase has a tune, a countermelody and a bass line, which may be reprises. A player
# rests, doubles one of those with an occasional change, harmonizes it, or has a line of their own.
import random
import sys

WHITE_KEYS = [0, 2, 4, 5, 7, 9, 11]
ACCIDENTALS = {-2: "bb", -1: "b", 0: "", 1: "#", 2: "##"}
HALF_BARS = ["2", "4 4", "4 4", "8 8 4", "4. 8", "8 8 8 8", "8. 16 4", "8/3 8/3 8/3 4", "8 4 8"]
MARKS = [""] * 20 + ["[staccato]", "[accent]", "[slur]", "[mf]", "[ff][accent]"]
OCTAVES = [(0, 0), (0, 0), (7, 12), (-7, -12)]
INSTRUMENT_KEYS = [(0, 0), (0, 0), (0, 0), (1, 2), (4, 7), (5, 9)]  # in C, B-flat, F and E-flat


def white_key(step):
    return 12 * (step // 7) + WHITE_KEYS[step % 7]


def compose(rng):
    step, bars = rng.randrange(24, 36), []
    for _ in range(8):
        bar = []
        for length in f"{rng.choice(HALF_BARS)} {rng.choice(HALF_BARS)}".split():
            step = min(42, max(18, step + rng.choice([-4, -2, -1, -1, 0, 1, 1, 2, 4])))
            pitch = None if rng.random() < 0.1 else (step, int(rng.random() < 0.05))
            bar.append((pitch, length, rng.choice(MARKS)))
        bars.append(bar)
    return bars


def harmonize(rng, bars):
    lower = lambda pitch: pitch and (pitch[0] - rng.choice([2, 2, 3, 5]), 0)
    return [[(lower(pitch), length, marks) for pitch, length, marks in bar] for bar in bars]


def bar_text(rng, bar, steps, semitones):
    words = []
    for pitch, length, marks in bar:
        name = "r"
        if pitch:
            step = pitch[0] + steps
            accidental = white_key(pitch[0]) + pitch[1] + semitones - white_key(step)
            name = f"{'CDEFGAB'[step % 7]}{ACCIDENTALS[accidental]}{step // 7}"
        words.append(f"{name}:{length}{'[solo]' if rng.random() < 0.01 else marks}")
    return " ".join(words)


def make_parts(part_count, bar_count):
    rng = random.Random(1)
    parts, phrases = [[] for _ in range(part_count)], []
    for _ in range(bar_count // 8):
        is_reprise = phrases and rng.random() < 0.3
        lines = rng.choice(phrases) if is_reprise else [compose(rng) for _ in range(3)]
        phrases.append(lines)
        for number, part in enumerate(parts):
            role, line = rng.random(), rng.choice(lines)
            if role < 0.3:
                part += ["r:1"] * 8
                continue
            if role < 0.45:
                line = harmonize(rng, line)
            elif role < 0.5:
                line = compose(rng)
            octave, key = rng.choice(OCTAVES), INSTRUMENT_KEYS[number % 6]
            part += [bar_text(rng, bar, octave[0] + key[0], octave[1] + key[1]) for bar in line]
    return [f"part Player {n + 1}\n" + "\n".join(part) + "\n" for n, part in enumerate(parts)]


if __name__ == "__main__":
    sys.stdout.write("\n".join(make_parts(int(sys.argv[1]), int(sys.argv[2]))))
