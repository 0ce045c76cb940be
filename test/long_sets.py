#!/usr/bin/env python3
"""Checks that a conflict in an hour-long set, with lines for every bar, is reported in seconds,
whichever lines cause it and however they're laid out.

Times are the program's own, on the processor. To try more, give the first seed and a count."""
import random
import sys

sys.dont_write_bytecode = True
from helpers import run
from tangles import rules, spoil

SECONDS = 3600
BARS = range(0, SECONDS, 2)
MAX_SECONDS = 5

# Under `stet test` the program isn't optimized, unless it's --thorough. So a drawn conflict may also take
# this many times as long as the first one did. Unoptimized, the slowest takes up to 13 times as long.
MAX_RATIO = 25


def each_bar(line):
    return lambda takes: [line(bar) for bar in BARS]


def each_take(line):
    return lambda takes: [line(take) for take in range(takes)]


# Each of these keeps the shots from being shorter than a bar, from the start of the song on.
NO_SHORTER = [
    lambda takes: ["min-shot 2"],
    each_take(lambda take: f"min-shot 2 t{take}"),
    each_bar(lambda bar: f"pace {bar} {bar + 2} 2 end"),
    each_bar(lambda bar: f"pace {bar} {min(bar + 4, SECONDS)} 2 600"),
]

# And each of these keeps them from being longer.
NO_LONGER = [
    lambda takes: ["max-shot 2"],
    each_take(lambda take: f"max-shot 2 t{take}"),
    each_bar(lambda bar: f"pace {bar} {bar + 2} 0 2"),
    each_bar(lambda bar: f"pace {bar + 0.5} {bar + 1} 0 2"),
]

# Lines that the conflict doesn't need. Hundreds of these sections are open at once.
BYSTANDERS = [
    each_bar(lambda bar: f"pace {bar} end 0.5 {10 + bar % 97}"),
    each_bar(lambda bar: f"pace 0 {bar + 2} {1 + bar % 11}f {10 + bar / 10}"),
    each_bar(lambda bar: f"unusable t{1 + bar // 2 % 2} {bar + 0.5} {bar + 1}"),
    each_take(lambda take: f"min-shot 1 t{take}"),
]

# The same for one take, each with the chance that a file has that kind.
OWN_BYSTANDERS = [
    (0.7, lambda rng, t: [f"min-shot {rng.uniform(1, 1.9):.1f} t{t}"]),
    (0.7, lambda rng, t: [f"max-shot {rng.uniform(3, 9):.1f} t{t}"]),
    (0.5, lambda rng, t: [spoil(t, rng.uniform(0, SECONDS), 1) for _ in range(3)]),
]


def footage(take_count):
    beats = " ".join(str(n / 2) for n in range(1, 2 * SECONDS + 1))
    lines = ["fps 24", f"length {SECONDS}", f"beats {beats}"]
    for take in range(take_count):
        lines += [f"take t{take}", "at 0 rating 9 framing wide subject 50 50"]
    return lines


def report(lines, case, limit):
    """Returns the lines of the conflict, without their frames, and the seconds that it took."""
    result = run(lines, timeout=60)
    assert (result.exit_code, result.stdout) == (1, ""), f"{case}: {result.stderr}"
    assert result.seconds <= limit, f"{case} took {result.seconds:.1f} s"
    return [row.split(" (")[0].strip() for row in result.stderr.splitlines()[1:]], result.seconds


def check_pin_across_a_bar():
    """Every shot has to be one bar, and the pace of every other bar is enough for that."""
    paces = [f"pace {bar} {bar + 2} 0 2" for bar in BARS]
    lines = footage(3) + ["min-shot 2", *paces, "pin t0 3595 3597"]
    needed = ["min-shot 2", *paces[1:-1:2], "pin t0 3595 3597"]
    reported, seconds = report(lines, "a pin", MAX_SECONDS)
    assert reported == [f"line {lines.index(line) + 1}: {line}" for line in needed]
    return seconds


def draw_among_bars(seed):
    rng = random.Random(seed)
    takes, bar = rng.choice([3, 3, 20, 100]), rng.choice(BARS[-500:-1])
    kinds = [NO_SHORTER[seed % 4], NO_LONGER[seed // 4 % 4], lambda _: [f"pin t0 {bar + 1} {bar + 3}"]]
    kinds += [kind for kind in BYSTANDERS if rng.random() < 0.3]
    rng.shuffle(kinds)
    lines = [line for kind in kinds for line in kind(takes)]
    rng.choice([lambda _: None, list.reverse, rng.shuffle])(lines)
    return footage(takes) + lines


def draw_among_takes(seed):
    """This conflict takes a line about each take, and those are judged without a pass through the song."""
    rng = random.Random(seed)
    blackout = lambda rng, t: [spoil(t, 3000, 1)] + ([] if t else ["min-shot 2"])
    one_bar = lambda rng, t: [f"min-shot 2 t{t}"] + ([] if t else ["pin t0 3595 3597"])
    paces = [f"pace {bar} {bar + 2} 0 2" for bar in BARS]
    return footage(300) + paces + rules(rng, [blackout, one_bar][seed % 2], OWN_BYSTANDERS, 300)


if __name__ == "__main__":
    limit = max(MAX_SECONDS, MAX_RATIO * check_pin_across_a_bar())
    first, count = map(int, sys.argv[1:] or [0, 16])
    for draw in [draw_among_bars, draw_among_takes]:
        seeds = range(first, first + count)
        sizes = [len(report(draw(seed), f"{draw.__name__}({seed})", limit)[0]) for seed in seeds]
        assert sum(size >= 300 for size in sizes) >= count // 2, sizes
