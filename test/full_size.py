#!/usr/bin/env python3
"""Runs the built program on a hundred takes of a four-minute song, checks what it prints a frame at
a time, and compares its cost with that of a plain search. Then it does so again with a pace. The
CMX list of each edit is checked with the longest lead."""
import random
import re
import sys

sys.dont_write_bytecode = True
from helpers import FRAMINGS, lead_warnings, read_events, run

FPS = 25
MIN_SHOT = 30
NEVER = float("inf")


class Shoot:
    """A made-up project. Its lists hold a value for each take at each frame."""

    def __init__(self, take_count, seconds):
        rng = random.Random(1)
        self.length = seconds * FPS
        beats = [n * 12 + rng.randrange(2) for n in range(1, self.length // 12)]
        self.boundaries = [0] + beats + [self.length]
        self.lines = [f"fps {FPS}", f"length {seconds}", f"min-shot {MIN_SHOT / FPS}"]
        self.lines.append("beats " + " ".join(str(beat / FPS) for beat in beats))
        self.looks, self.costs, self.allowed = [], [], []
        # The longest shot of each take, and the sections, in frames.
        self.longest, self.sections = [self.length] * take_count, []
        for _ in range(take_count):
            self.add_take(rng)
        for start in range(100, self.length - 100, 1000):
            self.add_pin(rng, start, start + 40)

    def add_take(self, rng):
        name = f"t{len(self.looks)}"
        self.lines.append(f"take {name}")
        looks, costs, allowed = [], [], [True] * self.length
        while len(looks) < self.length:
            framing, x, y = rng.randrange(5), rng.randrange(20, 81), rng.randrange(20, 81)
            rating, frames = rng.randrange(11), rng.randrange(10, 100)
            details = f"rating {rating} framing {FRAMINGS[framing]} subject {x} {y}"
            self.lines.append(f"at {len(looks) / FPS} {details}")
            looks += [(framing, x, y)] * frames
            costs += [10 - rating] * frames
        for _ in range(10):
            start, frames = rng.randrange(self.length - 150), rng.randrange(1, 150)
            self.lines.append(f"unusable {name} {start / FPS} {(start + frames) / FPS}")
            allowed[start : start + frames] = [False] * frames
        self.looks.append(looks)
        self.costs.append(costs)
        self.allowed.append(allowed)

    def add_pin(self, rng, start, end):
        takes = range(len(self.allowed))
        pinned = rng.choice([t for t in takes if all(self.allowed[t][start - 15 : end + 15])])
        self.lines.append(f"pin t{pinned} {start}f {end}f")
        for take in takes:
            if take != pinned:
                self.allowed[take][start:end] = [False] * (end - start)

    def set_pace(self):
        self.longest = [50 if take % 10 == 1 else 125 for take in range(len(self.looks))]
        self.lines.append("max-shot 5")
        self.lines += [f"max-shot 2 t{take}" for take in range(1, len(self.looks), 10)]
        for n, start in enumerate(range(0, self.length - 500, 480)):
            self.sections.append((start, start + 500, *[(75, 150), (25, 80)][n % 2]))
            self.lines.append("pace {}f {}f {}f {}f".format(*self.sections[-1]))

    def keeps_pace(self, start, end):
        return all(
            (end - start <= longest or end <= first or last <= start)
            and (end - start >= shortest or not first <= start < end <= last)
            for first, last, shortest, longest in self.sections
        )

    def fits(self, take, start, end):
        return MIN_SHOT <= end - start <= self.longest[take] and self.keeps_pace(start, end)

    def cut_cost(self, frame, outgoing, incoming):
        (a, ax, ay), (b, bx, by) = self.looks[outgoing][frame - 1], self.looks[incoming][frame]
        moved = abs(ax - bx) + abs(ay - by)
        return 20 + moved + [200 if moved <= 20 else 0, 0, 0, 60, 120][abs(a - b)]

    def footage_cost(self, take, start, end):
        return sum(self.costs[take][start:end]) if all(self.allowed[take][start:end]) else NEVER

    def price(self, shots):
        total = 0
        for n, (take, start, end) in enumerate(shots):
            total += self.footage_cost(take, start, end) if self.fits(take, start, end) else NEVER
            if n > 0:
                total += self.cut_cost(start, shots[n - 1][0], take)
        return total

    def lowest_cost(self):
        frames, takes = self.boundaries, range(len(self.looks))
        intervals = list(zip(frames, frames[1:]))
        # `ending` has the cheapest edit whose last shot ends at each boundary, for each take.
        ending = [[NEVER for _ in takes] for _ in frames]
        footage = [[self.footage_cost(take, *span) for span in intervals] for take in takes]
        for start, frame in enumerate(frames[:-1]):
            for take in takes:
                cost = 0 if start == 0 else min(
                    ending[start][other] + self.cut_cost(frame, other, take)
                    for other in takes
                    if other != take
                )
                for end in range(start + 1, len(frames)):
                    cost += footage[take][end - 1]
                    if cost == NEVER or frames[end] - frame > self.longest[take]:
                        break
                    if self.fits(take, frame, frames[end]):
                        ending[end][take] = min(ending[end][take], cost)
        return min(ending[-1])


def check_edit(shoot):
    result = run(shoot.lines)
    assert result.exit_code == 0, result.stderr
    _, *rows, summary = [line.replace(",", "").split() for line in result.stdout.splitlines()]
    shots = [(int(row[4][1:]), int(row[2]), int(row[3])) for row in rows]
    cost = int(summary[-1])

    assert [f for _, start, end in shots for f in range(start, end)] == list(range(shoot.length))
    assert all(start in shoot.boundaries for _, start, _ in shots)
    assert all(a[0] != b[0] for a, b in zip(shots, shots[1:]))
    assert cost == shoot.price(shots) == sum(int(row[5]) + int(row[6]) for row in rows)
    assert cost == shoot.lowest_cost()

    for n, row in enumerate(rows):
        options = row[7:]
        assert options == ["(pinned)"] or len(options) == 6, row
        for name, extra in zip(options[::2], options[1::2]):
            swapped = shots[:n] + [(int(name[1:]), *shots[n][1:])] + shots[n + 1 :]
            assert shoot.price(swapped) == cost + int(extra), row


def read_list(shoot, lead):
    """Returns the shots in the CMX list, and the warnings."""
    result = run(shoot.lines, "--edl", "--lead", lead)
    assert result.exit_code == 0, result.stderr
    return read_events(result.stdout, FPS), result.stderr


def check_lead(shoot):
    (on_beats, no_warnings), (moved, warnings) = read_list(shoot, 0), read_list(shoot, 12)
    assert no_warnings == ""
    assert warnings == lead_warnings([shot.start for shot in on_beats], [shot.start for shot in moved], 12)
    assert [f for start, end, _ in moved for f in range(start, end)] == list(range(shoot.length))
    assert [comments for _, _, comments in moved] == [comments for _, _, comments in on_beats]

    # Most cuts get the whole lead, and the rules hold some back.
    leads = [before.start - after.start for before, after in zip(on_beats[1:], moved[1:])]
    assert all(0 <= lead <= 12 for lead in leads) and len(leads) / 2 < leads.count(12) < len(leads)

    for start, end, comments in moved:
        for take in map(int, re.findall(r" t(\d+)", comments)):
            assert shoot.fits(take, start, end) and all(shoot.allowed[take][start:end]), comments


def check_conflict(shoot):
    """Spoils every take at one frame, which takes a line for each of them to explain."""
    blackout = [f"unusable t{take} 5800f 5801f" for take in range(len(shoot.looks))]
    result = run([line for line in shoot.lines if not line.startswith("unusable")] + blackout)
    assert (result.exit_code, result.stdout) == (1, "")
    reported = [line.split(": ")[1] for line in result.stderr.splitlines()[1:]]
    assert reported == [f"{line} (5800f to 5801f)" for line in blackout]


if __name__ == "__main__":
    full_size = Shoot(take_count=100, seconds=240)
    check_edit(full_size)
    check_lead(full_size)
    check_conflict(full_size)
    full_size.set_pace()
    check_edit(full_size)
    check_lead(full_size)
