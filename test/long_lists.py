#!/usr/bin/env python3
"""Runs the built program on edits of many sizes, and checks that it warns just when it has written
an event number that doesn't fit in the three columns that CMX 3600 has for it. Warnings about a
lead come after that one."""
import random
import re
import sys

sys.dont_write_bytecode = True
from helpers import lead_warnings, read_events, run

FPS = 24


def song(rng, shot_count):
    """Two takes are best in turn, and cuts are free. Some of the beats fall inside a shot."""
    starts = [0]
    for _ in range(shot_count):
        starts.append(starts[-1] + rng.randrange(1, 4))
    length = starts.pop()
    lines = [f"fps {FPS}", f"length {length}f", "penalty cut 0", "penalty jump 0"]
    lines += [f"beats {frame}f" for frame in range(length)]
    for take in range(2):
        lines.append(f"take t{take}")
        for shot, start in enumerate(starts):
            rating = 10 if shot % 2 == take else 0
            lines.append(f"at {start}f rating {rating} framing wide subject 50 50")
    return lines


def check(rng, shot_count):
    lines = song(rng, shot_count)
    shown, listed, moved = run(lines), run(lines, "--edl"), run(lines, "--edl", "--lead", 12)
    for result in [shown, listed, moved]:
        assert result.exit_code == 0, result.stderr

    events = re.findall(r"^(\d+)  AX ", listed.stdout, re.MULTILINE)
    assert events == [f"{n + 1:03}" for n in range(shot_count)]
    assert len(listed.stdout.splitlines()) == 2 + 4 * shot_count
    warning = (
        f"roughcut: warning: the list has {shot_count:,} shots, "
        "and CMX 3600 allows 999, so a video editor may refuse it\n"
    )
    expected = warning if any(len(event) > 3 for event in events) else ""
    assert listed.stderr == expected, f"with {shot_count} shots, it said {listed.stderr!r}"
    assert shown.stderr == ""

    # These shots are shorter than the lead, and none of them may be lost to it.
    before, after = read_events(listed.stdout, FPS), read_events(moved.stdout, FPS)
    assert len(after) == shot_count and all(shot.start < shot.end for shot in after)
    warnings = lead_warnings([shot.start for shot in before], [shot.start for shot in after], 12)
    assert moved.stderr == expected + warnings


if __name__ == "__main__":
    rng = random.Random(1)
    for shot_count in [1, *range(997, 1003), *rng.sample(range(2, 3000), 12), 12_345]:
        check(rng, shot_count)
