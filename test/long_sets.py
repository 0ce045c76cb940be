#!/usr/bin/env python3
"""Checks that a conflict in an hour-long set, with lines for every bar, is reported within five seconds.

Times are the program's own, on the processor."""
import sys

sys.dont_write_bytecode = True
from big_conflicts import run

SECONDS = 3600
BARS = range(0, SECONDS, 2)
MAX_SECONDS = 5


def footage(take_count):
    beats = " ".join(str(n / 2) for n in range(1, 2 * SECONDS + 1))
    lines = ["fps 24", f"length {SECONDS}", f"beats {beats}"]
    for take in range(take_count):
        lines += [f"take t{take}", "at 0 rating 9 framing wide subject 50 50"]
    return lines


def report(lines, case):
    """Returns the lines of the conflict, without their frames."""
    result, seconds = run(lines, timeout=60)
    assert (result.returncode, result.stdout) == (1, ""), f"{case}: {result.stderr}"
    assert seconds <= MAX_SECONDS, f"{case} took {seconds:.1f} s"
    return [row.split(" (")[0].strip() for row in result.stderr.splitlines()[1:]]


def check_pin_across_a_bar():
    """Every shot has to be one bar, and the pace of every other bar is enough for that."""
    paces = [f"pace {bar} {bar + 2} 0 2" for bar in BARS]
    lines = footage(3) + ["min-shot 2", *paces, "pin t0 3595 3597"]
    needed = ["min-shot 2", *paces[1:-1:2], "pin t0 3595 3597"]
    assert report(lines, "a pin") == [f"line {lines.index(line) + 1}: {line}" for line in needed]


if __name__ == "__main__":
    check_pin_across_a_bar()
