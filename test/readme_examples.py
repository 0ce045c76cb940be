#!/usr/bin/env python3
"""Runs the commands in README.md, and checks that each prints what's shown, on the right stream and
with the right exit code. The project that they read may end in a comment with no newline, and a line
that's appended to it mustn't be lost."""
import re
import subprocess
import textwrap
from pathlib import Path

ROOT = Path(__file__).resolve().parent.parent
EXAMPLE = re.compile(r"^    \$ (.*examples/rooftop\.txt.*)\n((?:    [^$].*\n)+)", re.MULTILINE)


def check(command, shown, ending):
    Path("rooftop.txt").write_text((ROOT / "examples/rooftop.txt").read_text() + ending)
    script = command.replace("tmp/roughcut", '"$PROGRAM"').replace("examples/", "")
    result = subprocess.run(script, shell=True, capture_output=True, text=True)
    printed = (result.returncode, result.stdout, result.stderr)
    is_conflict = shown.startswith("roughcut: no edit")
    expected = (1, "", shown) if is_conflict else (0, shown, "")
    assert printed == expected, f"{command}, after {ending!r}, gave {printed}"


if __name__ == "__main__":
    examples = EXAMPLE.findall((ROOT / "README.md").read_text())
    assert len(examples) >= 4, examples
    for command, shown in examples:
        for ending in ["", "# a last comment"]:
            check(command, textwrap.dedent(shown), ending)
