#!/usr/bin/env python3
"""Times built programs on a big shoot that a director reruns as she works, and on one run of the
same shoot with 5,000 takes. The programs take turns, and have to print the same. With --paced, the
shoot has a longest shot and a dozen sections.

    python3 bench/load.py [--paced] tmp/old tmp/main
"""
import os
import subprocess
import sys
import tempfile
import time

sys.dont_write_bytecode = True
sys.path.insert(0, os.path.join(os.path.dirname(os.path.abspath(__file__)), "..", "test"))
from shoots import blackout, pins, sections, shoot

RERUNS = 200


def time_each(programs, path, contents, exit_code):
    with open(path, "w") as file:
        file.write(contents)
    seconds, outputs = [], set()
    for program in programs:
        start = time.perf_counter()
        result = subprocess.run([program, path], capture_output=True)
        seconds.append(time.perf_counter() - start)
        assert result.returncode == exit_code, result.stderr
        outputs.add((result.stdout, result.stderr))
    assert len(outputs) == 1, "the programs disagree"
    return seconds


def main(programs, pace):
    with tempfile.TemporaryDirectory() as folder:
        path, usual, reruns = os.path.join(folder, "shoot.txt"), shoot(300) + pace, []
        for run in range(RERUNS):
            is_conflict = run % 20 == 19
            contents = usual + pins(run) + (blackout(300) if is_conflict else "")
            reruns.append(time_each(programs, path, contents, exit_code=int(is_conflict)))
        enlarged = time_each(programs, path, shoot(5000) + pace + pins(0), exit_code=0)
    for program, runs, large in zip(programs, zip(*reruns), enlarged):
        print(f"{program}: {RERUNS} reruns in {sum(runs):.2f} s, 5,000 takes in {large:.3f} s")


if __name__ == "__main__":
    is_paced = sys.argv[1] == "--paced"
    main(sys.argv[1 + is_paced :], sections() if is_paced else "")
