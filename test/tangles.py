"""Draws the lines of conflicts among many takes, for the scripts that time them."""
import random

from helpers import FRAMINGS


def spoil(take, start, seconds):
    return f"unusable t{take} {start:.2f} {start + seconds:.2f}"


def shakes(rng, take):
    return [spoil(take, 250 + 5 * n + rng.uniform(0, 2), 0.2) for n in range(6)]


# The first take's lines, for a song that the others have to fill two separate parts of.
TWO_GAPS = ["pin t0 0 100", "pin t0 106 200", "pin t0 206 end", spoil(0, 101, 1), spoil(0, 201, 1)]
TWO_HALVES = ["pin t0 145 155", spoil(0, 0, 140), spoil(0, 160, 140)]

# Each gives one take's lines. Together, those of all the takes leave no edit.
CAUSES = {
    "blackout": lambda rng, t: [spoil(t, 280, 0.5)],
    "early stop": lambda rng, t: [spoil(t, rng.uniform(200, 299), 100)],
    "long minimum": lambda rng, t: [f"min-shot 400 t{t}"],
    "either": lambda rng, t: [rng.choice([spoil(t, 280, 0.5), f"min-shot 400 t{t}"])],
    "no room": lambda rng, t: [f"min-shot 151 t{t}", spoil(t, rng.uniform(0, 299), 0.2)],
    "shaky": lambda rng, t: [f"min-shot 8 t{t}"] + shakes(rng, t),
    "shaky, one minimum": lambda rng, t: ["min-shot 8"] + shakes(rng, t),
    "two gaps": lambda rng, t: [f"min-shot 8 t{t}"] if t else TWO_GAPS,
    "two halves": lambda rng, t: [f"min-shot 200 t{t}"] if t else TWO_HALVES,
    "two halves, spoiled": lambda rng, t: [spoil(t, 0, 300)] if t else TWO_HALVES,
}

# Lines that the conflict doesn't need, each with the chance that a file has that kind.
BYSTANDERS = [
    (0.3, lambda rng, t: [spoil(t, rng.uniform(0, 295), 3) for _ in range(rng.randrange(6))]),
    (0.4, lambda rng, t: [f"min-shot {rng.uniform(1, 4):.1f} t{t}"]),
    (0.3, lambda rng, t: [f"min-shot {rng.uniform(1, 4):.1f}"]),
    (0.1, lambda rng, t: [f"min-shot {1 + 4 * t / 5000:.3f}"]),
    (0.2, lambda rng, t: [f"pin t{t} {t / 25} {t / 25 + 0.5}"] if t % 125 == 0 else []),
]


def footage(take_count):
    """Returns the lines of a five-minute song with 1,200 beats, and of takes that never change."""
    rng = random.Random(1)
    lines = ["fps 24", "length 300", "beats " + " ".join(str(n / 4) for n in range(1200))]
    for take in range(take_count):
        picture = f"framing {rng.choice(FRAMINGS)} subject {rng.randrange(101)} {rng.randrange(101)}"
        lines += [f"take t{take}", f"at 0 rating {rng.randrange(11)} {picture}"]
    return lines


def rules(rng, cause, bystanders, take_count):
    """Returns each take's lines for the cause and for some of the bystanders, in a drawn layout."""
    kinds = [cause] + [kind for chance, kind in bystanders if rng.random() < chance]
    rng.shuffle(kinds)
    layout = rng.choice(["by take", "by kind", "shuffled"])
    pairs = [(kind, take) for kind in kinds for take in range(take_count)]
    if layout == "by take":
        pairs.sort(key=lambda pair: pair[1])
    lines = [line for kind, take in pairs for line in kind(rng, take)]
    if layout == "shuffled":
        rng.shuffle(lines)
    return lines
