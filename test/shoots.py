"""The big shoot that bench/load.py times and big_shoot.py checks, and the lines that they add to it."""
import random

from helpers import FRAMINGS

SECONDS = 300
BEATS = 1200
PINS = 4


def take_lines(rng, take):
    lines, start = [f"take take-{take}"], 0
    while start < SECONDS:
        picture = f"framing {rng.choice(FRAMINGS)} subject {rng.randrange(101)} {rng.randrange(101)}"
        lines.append(f"  at {start:.2f} rating {rng.randrange(11)} {picture}")
        start += rng.uniform(1.5, 2.5)
    # The first takes are left whole, so that a pin on one of them never clashes.
    for _ in range(rng.randrange(6) if take >= PINS else 0):
        start = rng.uniform(0, SECONDS - 5)
        lines.append(f"unusable take-{take} {start:.2f} {start + rng.uniform(0.5, 5):.2f}")
    return lines


def shoot(take_count):
    rng = random.Random(1)
    beats = [f"{n * SECONDS / BEATS + rng.uniform(-0.02, 0.02):.3f}" for n in range(1, BEATS)]
    lines = ["fps 23.976", f"length {SECONDS}", "min-shot 1"]
    lines += ["beats " + " ".join(beats[at : at + 16]) for at in range(0, len(beats), 16)]
    for take in range(take_count):
        lines += take_lines(rng, take)
    return "\n".join(lines) + "\n"


def pins(run):
    starts = [10 + run / 10] + [60 * take for take in range(1, PINS)]
    return "".join(f"pin take-{take} {at:.1f} {at + 3:.1f}\n" for take, at in enumerate(starts))


def sections():
    # No pin falls in a chorus, where it would be too long.
    lengths = ["1 2" if n in (3, 6, 9, 11) else "3 6" for n in range(12)]
    return "max-shot 8\n" + "".join(f"pace {25 * n} {25 * n + 25} {lengths[n]}\n" for n in range(12))


def blackout(take_count):
    return "".join(f"unusable take-{take} 280 280.5\n" for take in range(take_count))
