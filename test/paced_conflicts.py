#!/usr/bin/env python3
"""Draws projects with 300 takes, 1,200 beats and a dozen sections, most of which have a conflict,
and checks that each is answered in well under a second, however its lines are laid out.

Times are the program's own, on the processor. To try more, give the first seed and a count. After
those, another number of takes sets no limit, and is for measuring."""
import random
import sys

sys.dont_write_bytecode = True
import tangles
from helpers import run
from tangles import footage, rules, spoil

TAKES = 300
MAX_SECONDS = 0.5

# A build without vectors, as `stet test` makes unless it's --thorough, gets this many edits' time.
MAX_RATIO = 50


def lengths(take, shortest, longest):
    return [f"min-shot {shortest}f t{take}", f"max-shot {longest}f t{take}"]


# Each gives one take's lines. Beats are six frames apart.
CAUSES = {
    **tangles.CAUSES,
    "long blackout": lambda rng, t: [spoil(t, 100, 150)],
    "one take left": lambda rng, t: [spoil(t, rng.uniform(20, 280), 300)] if t else [],
    "short maximum": lambda rng, t: [f"max-shot 0.1 t{t}"],
    "too short for a verse": lambda rng, t: [f"max-shot {rng.uniform(1, 2.9):.2f} t{t}"],
    "too long for a chorus": lambda rng, t: [f"min-shot {rng.uniform(2.1, 6):.2f} t{t}"],
    "crossed limits": lambda rng, t: lengths(t, 48, 47),
    "between beats": lambda rng, t: lengths(t, 31 + t % 7 * 6, 35 + t % 7 * 6),
    "one length": lambda rng, t: lengths(t, 42, 42),
    "long pin": lambda rng, t: [] if t else ["pin t0 2 290"],
}

BYSTANDERS = tangles.BYSTANDERS + [
    (0.5, lambda rng, t: [f"max-shot {rng.uniform(2, 9):.1f} t{t}"]),
    (0.2, lambda rng, t: [f"max-shot {rng.uniform(7, 20):.1f}"]),
]

# The shortest and the longest, in verses and in choruses.
STYLES = [("3 6", "1 2"), ("3 6", "1 2"), ("0 8", "1 10"), ("0 end", "1 end"), ("1 8", "0 4")]


def paced_rules(rng, cause, take_count):
    lines, style = rules(rng, cause, BYSTANDERS, take_count), rng.choice(STYLES)
    place = rng.choice([lambda: 0, lambda: len(lines), lambda: rng.randrange(len(lines) + 1)])
    for n in range(12):
        lines.insert(place(), f"pace {25 * n} {25 * n + 25} {style[n % 2]}")
    return lines


def main(first=0, count=5 * len(CAUSES), take_count=TAKES):
    takes, long_reports, times = footage(take_count), 0, []
    limit = max(MAX_SECONDS, MAX_RATIO * run(takes).seconds)
    for seed in range(first, first + count):
        name = list(CAUSES)[seed % len(CAUSES)]
        result = run(takes + paced_rules(random.Random(seed), CAUSES[name], take_count))
        is_edit, seconds = result.stdout != "", result.seconds
        assert result.exit_code == (0 if is_edit else 1), f"seed {seed}: {result.stderr}"
        assert seconds <= limit or take_count != TAKES, f"seed {seed} ({name}) took {seconds:.1f} s"
        long_reports += result.stderr.count("\n") >= take_count
        times.append(seconds)
    assert long_reports >= count // 3, long_reports
    print(f"median {sorted(times)[count // 2]:.3f} s, slowest {max(times):.3f} s")


if __name__ == "__main__":
    main(*map(int, sys.argv[1:]))
