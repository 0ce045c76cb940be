#!/usr/bin/env python3
"""Runs the commands in README.md, and checks that each prints what's shown, on the right stream and
with the right exit code. The rooftop project may end in a comment with no newline, and a line that's
appended to it mustn't be lost."""
import re
import shutil
import subprocess
import textwrap
from pathlib import Path

ROOT = Path(__file__).resolve().parent.parent
EXAMPLE = re.compile(r"^    \$ (.*examples/.*)\n((?:\n?    [^$].*\n)+)", re.MULTILINE)


def check(command, shown, ending):
    shutil.copytree(ROOT / "examples", "examples", dirs_exist_ok=True)
    with open("examples/rooftop.txt", "a") as rooftop:
        rooftop.write(ending)
    script = command.replace("tmp/roughcut", '"$PROGRAM"')
    result = subprocess.run(script, shell=True, capture_output=True, text=True)
    printed = (result.returncode, result.stdout, result.stderr)
    is_conflict = shown.startswith("roughcut: no edit")
    expected = (1, "", shown) if is_conflict else (0, shown, "")
    assert printed == expected, f"{command}, after {ending!r}, gave {printed}"


if __name__ == "__main__":
    examples = EXAMPLE.findall((ROOT / "README.md").read_text())
    assert len(examples) >= 7, examples
    for command, shown in examples:
        for ending in ["", "# a last comment"]:
            check(command, textwrap.dedent(shown), ending)
