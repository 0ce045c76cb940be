#!/usr/bin/env python3
"""Runs the built program on the shoot that bench/load.py times, with 300 takes and with 5,000. The
digests are of what was printed before the program was tuned, when it priced each cut in 16 bits."""
import hashlib
import sys

sys.dont_write_bytecode = True
import shoots
from helpers import run


def check(take_count, summary, digest):
    shoot = shoots.shoot(take_count) + shoots.pins(0)
    result = run(shoot)
    assert result.exit_code == 0, result.stderr
    assert result.stdout.splitlines()[-1] == summary
    assert hashlib.sha256(result.stdout.encode()).hexdigest().startswith(digest)

    # It takes a line about each take to explain a moment when none is usable.
    result = run(shoot + shoots.blackout(take_count))
    assert (result.exit_code, result.stdout) == (1, "")
    reported = [line.split() for line in result.stderr.splitlines()[1:]]
    spoiled = {words[3] for words in reported if words[2] == "unusable"}
    assert spoiled == {f"take-{take}" for take in range(take_count)}

    # So it does if every take has a minimum of its own that's too long.
    minimums = "".join(f"min-shot 400 take-{take}\n" for take in range(take_count))
    result = run(shoots.shoot(take_count) + minimums, timeout=30)
    assert (result.exit_code, result.stdout) == (1, "")
    reported = [line.split() for line in result.stderr.splitlines()[1:]]
    named = {words[3] if words[2] == "unusable" else words[4] for words in reported}
    assert named == {f"take-{take}" for take in range(take_count)}


if __name__ == "__main__":
    check(300, "94 shots, 7,193 frames, cost 6,186", "43233b38fceee60e")
    check(5000, "71 shots, 7,193 frames, cost 4,065", "bbf7b7d04dbb7610")
