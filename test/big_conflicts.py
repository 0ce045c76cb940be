#!/usr/bin/env python3
"""Draws conflicts among 5,000 takes, and checks that none takes far longer to explain than an edit
of the same takes does to find, whatever causes it and however its lines are laid out.

The limit only has teeth under `stet test --thorough`, which optimizes the program, since without
vectors an edit is hundreds of times slower. To try more, give the first seed and a count."""
import random
import sys

sys.dont_write_bytecode = True
from helpers import run
from tangles import BYSTANDERS, CAUSES, footage, rules

TAKES = 5000

# Most take less time than the edit. The slowest that's known takes about 25 times as long.
MAX_RATIO = 60


def check(seed, takes, edit_seconds):
    """Returns whether the conflict had a line for every take."""
    name = list(CAUSES)[seed % len(CAUSES)]
    result = run(takes + rules(random.Random(seed), CAUSES[name], BYSTANDERS, TAKES), timeout=60)
    assert (result.exit_code, result.stdout) == (1, ""), f"seed {seed}: {result.stderr}"
    assert result.seconds <= MAX_RATIO * edit_seconds, (
        f"seed {seed} ({name}) took {result.seconds:.1f} s, and an edit takes {edit_seconds:.2f} s"
    )
    return result.stderr.count("\n") > TAKES


if __name__ == "__main__":
    first, count = map(int, sys.argv[1:] or [0, 40])
    takes = footage(TAKES)
    edit = run(takes)
    assert edit.exit_code == 0, edit.stderr
    long_reports = sum(check(seed, takes, edit.seconds) for seed in range(first, first + count))
    assert long_reports >= count // 2, long_reports
