# Makes up a show for a pit orchestra: python3 show.py PARTS BARS > show.score
#
# Each phrase of about eight bars has a tune, a countermelody and a bass line, which may be reprises.
# A player rests, doubles one of those with an occasional change, harmonizes it, or has a line of
# their own. Every tenth player is at a keyboard, and puts a chord on each longer note.
import random
import sys

WHITE_KEYS = [0, 2, 4, 5, 7, 9, 11]
ACCIDENTALS = {-2: "bb", -1: "b", 0: "", 1: "#", 2: "##"}
HALF_BARS = ["2", "4 4", "4 4", "8 8 4", "4. 8", "8 8 8 8", "8. 16 4", "8/3 8/3 8/3 4", "8 4 8"]
MARKS = [""] * 20 + ["[staccato]", "[accent]", "[slur]", "[mf]", "[ff][accent]"]
OCTAVES = [(0, 0), (0, 0), (7, 12), (-7, -12)]
INSTRUMENT_KEYS = [(0, 0), (0, 0), (0, 0), (1, 2), (4, 7), (5, 9)]  # in C, B-flat, F and E-flat
CHORDS = [[(2, 4), (4, 7)], [(2, 3), (4, 7)], [(2, 3), (5, 8)], [(2, 4), (4, 7), (6, 10)]]
PHRASE_BARS = [4, 6, 8, 8, 8, 8, 10, 12]


def white_key(step):
    return 12 * (step // 7) + WHITE_KEYS[step % 7]


def compose(rng, bar_count):
    step, bars = rng.randrange(24, 36), []
    for _ in range(bar_count):
        bar = []
        for length in f"{rng.choice(HALF_BARS)} {rng.choice(HALF_BARS)}".split():
            step = min(42, max(18, step + rng.choice([-4, -2, -1, -1, 0, 1, 1, 2, 4])))
            pitch = None if rng.random() < 0.1 else (step, int(rng.random() < 0.05))
            tie = "~" if rng.random() < 0.04 else ""
            bar.append((pitch, tie, length, rng.choice(MARKS)))
        bars.append(bar)
    return bars


def harmonize(rng, bars):
    lower = lambda pitch: pitch and (pitch[0] - rng.choice([2, 2, 3, 5]), 0)
    return [[(lower(pitch), *rest) for pitch, *rest in bar] for bar in bars]


def note_name(pitch, steps, semitones):
    step = pitch[0] + steps
    accidental = white_key(pitch[0]) + pitch[1] + semitones - white_key(step)
    return f"{'CDEFGAB'[step % 7]}{ACCIDENTALS[min(accidental, 2)]}{step // 7}"


def bar_text(rng, bar, steps, semitones, has_chords):
    words = []
    for pitch, tie, length, marks in bar:
        name = "r"
        if pitch:
            if rng.random() < 0.005:
                pitch = (pitch[0] + 1, 0)
            tones = [(0, 0)] + (CHORDS[pitch[0] % 7 % 4] if has_chords and length[0] in "24" else [])
            name = "+".join(note_name(pitch, steps + a, semitones + b) + tie for a, b in tones)
        words.append(f"{name}:{length}{'[solo]' if rng.random() < 0.005 else marks}")
    return " ".join(words)


def make_parts(part_count, bar_count):
    rng = random.Random(1)
    parts, phrases = [[] for _ in range(part_count)], []
    while len(parts[0]) < bar_count:
        is_reprise, size = phrases and rng.random() < 0.3, rng.choice(PHRASE_BARS)
        lines = rng.choice(phrases) if is_reprise else [compose(rng, size) for _ in range(3)]
        phrases.append(lines)
        for number, part in enumerate(parts):
            role, line = rng.random(), rng.choice(lines)[: bar_count - len(part)]
            if role < 0.3:
                part += ["r:1"] * len(line)
                continue
            if role < 0.45:
                line = harmonize(rng, line)
            elif role < 0.5:
                line = compose(rng, len(line))
            octave, key = rng.choice(OCTAVES), INSTRUMENT_KEYS[number % 6]
            steps, semitones = octave[0] + key[0], octave[1] + key[1]
            part += [bar_text(rng, bar, steps, semitones, number % 10 == 7) for bar in line]
    return [f"part Player {n + 1}\n" + "\n".join(part) + "\n" for n, part in enumerate(parts)]


if __name__ == "__main__":
    sys.stdout.write("\n".join(make_parts(int(sys.argv[1]), int(sys.argv[2]))))
