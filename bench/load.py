#!/usr/bin/env python3
"""Times built programs on a big shoot that a director reruns as she works, and on one run of the
same shoot with 5,000 takes. The programs take turns, and have to print the same. With --paced, the
shoot has a longest shot and a dozen sections.

    python3 bench/load.py [--paced] tmp/old tmp/main
"""
import os
import random
import subprocess
import sys
import tempfile
import time

FRAMINGS = ["wide", "full", "medium", "close", "detail"]
SECONDS = 300
BEATS = 1200
PINS = 4
RERUNS = 200


def take_lines(rng, take):
    lines, start = [f"take take-{take}"], 0
    while start < SECONDS:
        picture = f"framing {rng.choice(FRAMINGS)} subject {rng.randrange(101)} {rng.randrange(101)}"
        lines.append(f"  at {start:.2f} rating {rng.randrange(11)} {picture}")
        start += rng.uniform(1.5, 2.5)
    # The first takes are left whole, so that a pin on one of them never clashes.
    for _ in range(rng.randrange(6) if take >= PINS else 0):
        start = rng.uniform(0, SECONDS - 5)
        lines.append(f"unusable take-{take} {start:.2f} {start + rng.uniform(0.5, 5):.2f}")
    return lines


def shoot(take_count):
    rng = random.Random(1)
    beats = [f"{n * SECONDS / BEATS + rng.uniform(-0.02, 0.02):.3f}" for n in range(1, BEATS)]
    lines = ["fps 23.976", f"length {SECONDS}", "min-shot 1"]
    lines += ["beats " + " ".join(beats[at : at + 16]) for at in range(0, len(beats), 16)]
    for take in range(take_count):
        lines += take_lines(rng, take)
    return "\n".join(lines) + "\n"


def pins(run):
    starts = [10 + run / 10] + [60 * take for take in range(1, PINS)]
    return "".join(f"pin take-{take} {at:.1f} {at + 3:.1f}\n" for take, at in enumerate(starts))


def sections():
    # No pin falls in a chorus, where it would be too long.
    lengths = ["1 2" if n in (3, 6, 9, 11) else "3 6" for n in range(12)]
    return "max-shot 8\n" + "".join(f"pace {25 * n} {25 * n + 25} {lengths[n]}\n" for n in range(12))


def blackout(take_count):
    return "".join(f"unusable take-{take} 280 280.5\n" for take in range(take_count))


def time_each(programs, path, contents, exit_code):
    with open(path, "w") as file:
        file.write(contents)
    seconds, outputs = [], set()
    for program in programs:
        start = time.perf_counter()
        result = subprocess.run([program, path], capture_output=True)
        seconds.append(time.perf_counter() - start)
        assert result.returncode == exit_code, result.stderr
        outputs.add((result.stdout, result.stderr))
    assert len(outputs) == 1, "the programs disagree"
    return seconds


def main(programs, pace):
    with tempfile.TemporaryDirectory() as folder:
        path, usual, reruns = os.path.join(folder, "shoot.txt"), shoot(300) + pace, []
        for run in range(RERUNS):
            is_conflict = run % 20 == 19
            contents = usual + pins(run) + (blackout(300) if is_conflict else "")
            reruns.append(time_each(programs, path, contents, exit_code=int(is_conflict)))
        enlarged = time_each(programs, path, shoot(5000) + pace + pins(0), exit_code=0)
    for program, runs, large in zip(programs, zip(*reruns), enlarged):
        print(f"{program}: {RERUNS} reruns in {sum(runs):.2f} s, 5,000 takes in {large:.3f} s")


if __name__ == "__main__":
    is_paced = sys.argv[1] == "--paced"
    main(sys.argv[1 + is_paced :], sections() if is_paced else "")
