#!/usr/bin/env python3
"""Runs the built program on edits of many sizes, and checks that it warns just when it has written
an event number that doesn't fit in the three columns that CMX 3600 has for it. Warnings about a
lead come after that one."""
import os
import random
import re
import subprocess
import sys

sys.dont_write_bytecode = True
from random_projects import lead_warnings


def song(rng, shot_count):
    """Two takes are best in turn, and cuts are free. Some of the beats fall inside a shot."""
    starts = [0]
    for _ in range(shot_count):
        starts.append(starts[-1] + rng.randrange(1, 4))
    length = starts.pop()
    lines = ["fps 24", f"length {length}f", "penalty cut 0", "penalty jump 0"]
    lines += [f"beats {frame}f" for frame in range(length)]
    for take in range(2):
        lines.append(f"take t{take}")
        for shot, start in enumerate(starts):
            rating = 10 if shot % 2 == take else 0
            lines.append(f"at {start}f rating {rating} framing wide subject 50 50")
    return "\n".join(lines)


def run(contents, *options):
    command = [os.environ["PROGRAM"], *options]
    result = subprocess.run(command, input=contents, capture_output=True, text=True)
    assert result.returncode == 0, result.stderr
    return result


def first_frames(listing):
    parts = re.findall(r" C +(\d+):(\d+):(\d+):(\d+) ", listing)
    return [((int(h) * 60 + int(m)) * 60 + int(s)) * 24 + int(f) for h, m, s, f in parts]


def check(rng, shot_count):
    contents = song(rng, shot_count)
    listed = run(contents, "--edl")
    events = re.findall(r"^(\d+)  AX ", listed.stdout, re.MULTILINE)
    assert events == [f"{n + 1:03}" for n in range(shot_count)]
    assert len(listed.stdout.splitlines()) == 2 + 4 * shot_count
    warning = (
        f"roughcut: warning: the list has {shot_count:,} shots, "
        "and CMX 3600 allows 999, so a video editor may refuse it\n"
    )
    expected = warning if any(len(event) > 3 for event in events) else ""
    assert listed.stderr == expected, f"with {shot_count} shots, it said {listed.stderr!r}"
    assert run(contents).stderr == ""

    # These shots are shorter than the lead, and none of them may be lost to it.
    moved = run(contents, "--edl", "--lead", "12")
    times = re.findall(r" C +(\S+) (\S+) ", moved.stdout)
    assert len(times) == shot_count and all(start < end for start, end in times)
    warnings = lead_warnings(first_frames(listed.stdout), first_frames(moved.stdout), 12)
    assert moved.stderr == expected + warnings


if __name__ == "__main__":
    rng = random.Random(1)
    for shot_count in [1, *range(997, 1003), *rng.sample(range(2, 3000), 12), 12_345]:
        check(rng, shot_count)
