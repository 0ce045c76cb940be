"""What the scripts in this folder share: running the built program, and reading its CMX list."""
import os
import re
import resource
import subprocess
from typing import NamedTuple

# The sizes of a picture, from the widest to the tightest.
FRAMINGS = ["wide", "full", "medium", "close", "detail"]


class Result(NamedTuple):
    exit_code: int
    stdout: str
    stderr: str
    seconds: float  # the program's own, on the processor, so a busy machine doesn't change it much


def run(project, *arguments, timeout=None):
    """Runs the built program on a project, which is a text or a list of lines."""
    contents = project if isinstance(project, str) else "\n".join(project)
    command = [os.environ["PROGRAM"], *map(str, arguments)]
    before = resource.getrusage(resource.RUSAGE_CHILDREN)
    ended = subprocess.run(command, input=contents.encode(), capture_output=True, timeout=timeout)
    after = resource.getrusage(resource.RUSAGE_CHILDREN)
    seconds = after.ru_utime + after.ru_stime - before.ru_utime - before.ru_stime
    return Result(ended.returncode, ended.stdout.decode(), ended.stderr.decode(), seconds)


class Event(NamedTuple):
    """One shot of a CMX list, with its times in frames."""

    start: int
    end: int
    comments: str


def read_events(listing, fps):
    """Returns the shots of a CMX list whose source and record times are the same."""

    def frame(timecode):
        hours, minutes, seconds, frames = map(int, timecode.split(":"))
        assert minutes < 60 and seconds < 60 and frames < fps, timecode
        return ((hours * 60 + minutes) * 60 + seconds) * fps + frames

    events = re.findall(r" C +(\S+) (\S+) \1 \2\n(.*\n.*)", listing)
    return [Event(frame(start), frame(end), comments) for start, end, comments in events]


def lead_warnings(on_beats, moved, lead):
    """Returns the warnings to expect, given the first frame of each shot before the lead and after it."""
    return "".join(
        f"roughcut: warning: the cut into shot {number} got {beat - cut}f of its {lead}f lead\n"
        for number, (beat, cut) in enumerate(zip(on_beats[1:], moved[1:]), start=2)
        if cut != beat - lead
    )
