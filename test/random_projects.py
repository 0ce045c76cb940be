#!/usr/bin/env python3
"""Writes project files of many kinds, and compares all that the built program prints with what a
plain model does. The model follows README.md and NOTES.md, and shares nothing with the program.

This covers what the proofs stop short of: reading the file, following the edit back from its cost,
settling ties, and printing. To try more, give the first seed and a count."""
import functools
import math
import random
import re
import sys
from collections import Counter
from fractions import Fraction

sys.dont_write_bytecode = True
from helpers import FRAMINGS, lead_warnings, run

RATES = {
    "1": 1,
    "24": 24,
    "25": 25,
    "23.976": Fraction(24000, 1001),
    "29.97": Fraction(30000, 1001),
    "59.94": Fraction(60000, 1001),
    "25/2": Fraction(25, 2),
    "49/4": Fraction(49, 4),
    "3001/100": Fraction(3001, 100),
}
USUAL_PENALTIES = {"cut": 20, "jump": 200, "leap": 60, "shift": 1}


def nearest(frames):
    return math.floor(frames + Fraction(1, 2))


class Project:
    """A made-up project, as the lines of its file and as what they mean."""

    def __init__(self, rng, is_capped):
        self.rng = rng
        name = rng.choice(list(RATES))
        self.rate, self.lines = Fraction(RATES[name]), [f"fps {name}"]
        # Frames from beat to beat. Long gaps put takes far behind, and make marks long.
        self.gap = rng.choice([2, 4, 12, 40, 300, 3000, 20_000])
        take_count = rng.choice([1, 2, 3, 3, 5, 5, 8, 17, 33, 66])
        beat_count = 1 + rng.randrange(12 if take_count < 17 else 5)
        word, self.exact_length = self.time(self.gap * (beat_count + 1), Fraction)
        self.length = math.ceil(self.exact_length)
        self.lines.append(f"length {word}")
        beats = [self.time(rng.randrange(self.length), self.as_beat) for _ in range(beat_count)]
        beats += [self.time_near_end(self.as_beat) for _ in range(rng.randrange(3))]
        beats = [(word, frame) for word, frame in beats if frame <= self.length]
        self.lines.append("beats " + " ".join(word for word, _ in beats))
        self.boundaries = sorted({0, self.length, *(frame for _, frame in beats)})
        self.add_penalties()
        # With few values to choose from, there are many ties.
        self.ratings = rng.choice([range(11), range(11), [9, 10], [10]])
        self.positions = rng.choice([range(101), range(40, 61), [0, 100], [50]])
        self.takes, self.rules = [], []
        for _ in range(take_count):
            self.add_take()
        for _ in range(rng.randrange(min(2 * take_count, 30) + 4)):
            if is_capped and rng.random() < 0.25:
                self.add_limit()
            else:
                self.add_rule()
        if is_capped:
            self.add_limit()

    def time(self, frame, rounding):
        """Returns a time within this frame, and the frame that it rounds to."""
        rng = self.rng
        unit = 10 ** rng.choice([0, 1, 2, 3, 4, 4, 5, 9])
        ticks = math.ceil((frame + Fraction(rng.randrange(4), 4)) / self.rate * unit)
        exact = Fraction(ticks, unit) * self.rate
        if exact >= frame + 1 or rng.random() < 0.2:
            return f"{frame}f", frame
        return self.spell(ticks, unit), rounding(exact)

    def time_near_end(self, rounding):
        """Returns the song's length, or a time just beside it, and the frame that it rounds to."""
        rng = self.rng
        if rng.random() < 0.2:
            return rng.choice([("end", self.length), (f"{self.length - 1}f", self.length - 1)])
        unit = 10 ** rng.choice([2, 4, 9, 25])
        ticks = math.floor(self.exact_length / self.rate * unit) + rng.choice([-1, 0, 0, 1])
        return self.spell(ticks, unit), rounding(Fraction(ticks, unit) * self.rate)

    def spell(self, ticks, unit):
        seconds, part = divmod(ticks, unit)
        word = f"{seconds // 60}:{seconds % 60:02}" if self.rng.random() < 0.3 else f"{seconds}"
        return word + ("." + str(unit + part)[1:] if unit > 1 else "")

    def as_beat(self, exact):
        """Rounds a beat, or either end of a pin. The program refuses one that's beyond the end."""
        means_end = exact >= self.exact_length and nearest(exact) <= self.length
        return self.length if means_end else nearest(exact)

    def add_penalties(self):
        rng = self.rng
        chosen = rng.choice([
            {},
            dict(cut=0, jump=0, leap=0, shift=0),
            dict(cut=rng.choice([0, 5000]), jump=5000, leap=5000, shift=50),
            dict(cut=rng.randrange(4), jump=rng.randrange(20), leap=3, shift=rng.randrange(3)),
            dict(cut=0, jump=rng.choice([59, 60, 254, 255]), leap=rng.choice([0, 127, 128, 256])),
        ])
        if chosen and rng.random() < 0.2:
            self.lines.append("penalty jump 77  # The later line counts.")
        self.lines += [f"penalty {kind} {points}" for kind, points in chosen.items()]
        self.penalties = {**USUAL_PENALTIES, **chosen}

    def add_take(self):
        rng, marks, mark = self.rng, [], {}
        self.lines.append(f"take t{len(self.takes)}")
        spacing = max(self.length // rng.choice([1, 4, 10, 50 if len(self.takes) < 2 else 2]), 1)
        word, start = rng.choice(["0", "0f", "0:00.0"]), 0
        while start <= self.length:
            parts = {
                "rating": [rng.choice(self.ratings)],
                "framing": [rng.choice(FRAMINGS)],
                "subject": [rng.choice(self.positions), rng.choice(self.positions)],
            }
            named = rng.sample(list(parts), rng.choice([1, 2, 3, 3]) if marks else 3)
            mark = {**mark, **{part: parts[part] for part in named}}
            marks.append((start, mark))
            details = " ".join(str(word) for part in named for word in [part, *parts[part]])
            ending = rng.choice(["", "", "", "\r", " # note"])
            self.lines.append(f"{rng.choice(['', '  '])}at {word} {details}{ending}")
            word, start = self.time(start + 1 + rng.randrange(2 * spacing), nearest)
        self.takes.append(marks)

    def add_rule(self):
        rng = self.rng
        source = rng.randrange(len(self.takes))
        weights = [len(self.takes), 1, 2 + source // 4]
        [kind] = rng.choices(["unusable", "pin", "min-shot"], weights)
        if kind == "min-shot":
            source = None if rng.random() < 0.3 else source
            word, length = self.time(rng.randrange(3 * self.gap), math.ceil)
            line = f"min-shot {word}" + ("" if source is None else f" t{source}")
            frames, shown = length, f"{length}f"
        else:
            is_pin = kind == "pin"
            first = rng.choice([rng.randrange(self.length), rng.choice(self.boundaries[:-1])])
            is_late = rng.random() < 0.15
            start_word, exact = self.time_near_end(Fraction) if is_late else self.time(first, Fraction)
            start = self.as_beat(exact) if is_pin else math.floor(exact)
            last = start + 1 + rng.randrange(self.gap)
            rounding = self.as_beat if is_pin else math.ceil
            is_late = last >= self.length and rng.random() < 0.5
            end_word, exact_end = self.time_near_end(Fraction) if is_late else self.time(last, Fraction)
            if exact_end < exact and end_word != "end":
                return  # It would be refused.
            end = rounding(exact_end)
            if is_pin and end > self.length:
                end_word, end = "end", self.length
            line = f"{kind} t{source} {start_word} {end_word}"
            if not is_pin and exact >= self.exact_length and (start < end or end_word == "end"):
                self.lines.append(line)  # It's accepted, and keeps nothing out.
                return
            if start >= end:
                return
            frames, shown = (start, end), f"{start}f to {end}f"
        self.lines.append(line)
        self.rules.append((kind, source, frames, f"  line {len(self.lines)}: {line} ({shown})\n"))

    def add_limit(self):
        """Adds a `max-shot` or a `pace` line, unless it would be refused."""
        rng = self.rng
        long_word, longest = self.time(1 + rng.randrange(8 * self.gap), math.ceil)
        if rng.random() < 0.1:
            long_word, longest = "end", self.length
        if rng.random() < 0.4:
            kind, source = "max-shot", rng.choice([None, rng.randrange(len(self.takes))])
            line = f"max-shot {long_word}" + ("" if source is None else f" t{source}")
            frames, shown = longest, f"{longest}f"
        else:
            kind, source = "pace", None
            short_word, shortest = self.time(rng.randrange(min(longest, 3 * self.gap) + 1), math.ceil)
            edges = [self.section_edge(), self.section_edge()]
            (start_word, start), (end_word, end) = sorted(edges, key=lambda edge: edge[1])
            if not start < end <= self.length or shortest > longest:
                return
            line = f"pace {start_word} {end_word} {short_word} {long_word}"
            frames = (start, end, shortest, longest)
            shown = f"{start}f to {end}f, shots of {shortest}f to {longest}f"
        self.lines.append(line)
        self.rules.append((kind, source, frames, f"  line {len(self.lines)}: {line} ({shown})\n"))

    def section_edge(self):
        rng = self.rng
        if rng.random() < 0.2:
            return self.time_near_end(self.as_beat)
        frame = rng.choice([rng.randrange(self.length), rng.choice(self.boundaries)])
        return self.time(frame, self.as_beat)

    @functools.cache
    def mark_at(self, source, frame):
        return [mark for start, mark in self.takes[source] if start <= frame][-1]

    def cut_price(self, frame, outgoing, incoming):
        before, after = self.mark_at(outgoing, frame - 1), self.mark_at(incoming, frame)
        moved = sum(abs(a - b) for a, b in zip(before["subject"], after["subject"]))
        steps = abs(FRAMINGS.index(before["framing"][0]) - FRAMINGS.index(after["framing"][0]))
        jump = self.penalties["jump"] if steps == 0 and moved <= 20 else 0
        leap = self.penalties["leap"] * max(steps - 2, 0)
        return self.penalties["cut"] + jump + leap + self.penalties["shift"] * moved

    def footage_price(self, source, start, end):
        marks = self.takes[source]
        ends = [first for first, _ in marks[1:]] + [end]
        return sum(
            (10 - mark["rating"][0]) * max(min(last, end) - max(first, start), 0)
            for (first, mark), last in zip(marks, ends)
        )

    def prices(self, shots):
        """Returns the price of the cut into each shot, and that of its frames."""
        cuts = [self.cut_price(start, a[0], b) for a, (b, start, _) in zip(shots, shots[1:])]
        return [(cut, self.footage_price(*shot)) for cut, shot in zip([0] + cuts, shots)]

    def cost(self, shots):
        return sum(map(sum, self.prices(shots)))


def breaks(rule, source, start, end):
    kind, named, frames, _ = rule
    if kind == "min-shot":
        return named in (None, source) and end - start < frames
    if kind == "max-shot":
        return named in (None, source) and end - start > frames
    if kind == "pace":
        first, last, shortest, longest = frames
        shown = min(end, last) - max(start, first)
        return (shown > 0 and end - start > longest) or (shown == end - start and shown < shortest)
    return max(start, frames[0]) < min(end, frames[1]) and (named == source) == (kind == "unusable")


def keeps(rules, shot):
    return not any(breaks(rule, *shot) for rule in rules)


def can_keep(project, rules):
    # The takes that a shot may be of, from each frame. A cut has to change the take.
    sources = set(range(len(project.takes)))
    may_start = {0: sources}
    for end in project.boundaries[1:]:
        ending = {
            source
            for source in sources
            if any(
                source in allowed and keeps(rules, (source, start, end))
                for start, allowed in reversed(may_start.items())
            )
        }
        may_start[end] = {source for source in sources if ending - {source}}
    return bool(ending)


def conflict_report(project):
    clashing = project.rules
    for spared in reversed(project.rules):
        others = [rule for rule in clashing if rule is not spared]
        clashing = clashing if can_keep(project, others) else others
    subject = "this line" if len(clashing) == 1 else "all of these lines"
    lines = "".join(rule[3] for rule in clashing)
    return f"roughcut: no edit that cuts on the beats can keep {subject}:\n{lines}"


def cheapest_edit(project):
    """Working back from the last shot, ties go to the first take, and then to the longer shot."""
    sources = range(len(project.takes))
    begins = {(0, source): (0, []) for source in sources}
    for end in project.boundaries[1:]:
        ends = {}
        for (start, source), (cost, shots) in begins.items():
            shot = (source, start, end)
            if keeps(project.rules, shot):
                total = cost + project.footage_price(*shot)
                if source not in ends or total < ends[source][0]:
                    ends[source] = (total, shots + [shot])
        if end == project.length:
            return ends[min(sorted(ends), key=lambda source: ends[source][0])][1]
        for source in sources:
            for other in sorted(ends.keys() - {source}):
                total = ends[other][0] + project.cut_price(end, other, source)
                if (end, source) not in begins or total < begins[end, source][0]:
                    begins[end, source] = (total, ends[other][1])


def alternatives(project, shots, index, limit):
    _, start, end = shots[index]
    pins = [frames for kind, _, frames, _ in project.rules if kind == "pin"]
    if any(max(start, first) < min(end, last) for first, last in pins):
        return "(pinned)"
    nearby = [source for source, _, _ in shots[max(index - 1, 0) : index + 2]]
    swaps = sorted(
        (project.cost(shots[:index] + [(source, start, end)] + shots[index + 1 :]), source)
        for source in range(len(project.takes))
        if source not in nearby and keeps(project.rules, (source, start, end))
    )
    cost = project.cost(shots)
    return ", ".join(f"t{source} +{total - cost}" for total, source in swaps[:limit]) or "-"


def with_lead(project, shots, options, lead):
    """Of all the ways to move the cuts that keep the rules, returns the one that moves them most."""
    ways = {0: []}  # The best way for the shots so far to end at each frame.
    for (source, _, beat), listed in zip(shots, options):
        takes = [source, *map(int, re.findall(r"t(\d+) ", listed))]
        longer = {}
        for end in [beat] if beat == project.length else range(beat - lead, beat + 1):
            fitting = [
                way + [(source, start, end)]
                for start, way in ways.items()
                if start < end and all(keeps(project.rules, (take, start, end)) for take in takes)
            ]
            if fitting:
                longer[end] = min(fitting, key=lambda way: sum(start for _, start, _ in way))
        ways = longer
    return ways[project.length]


def table(project, shots, options):
    """The columns' widths are left to src/main.tests."""
    rows = ["shot time in out take cut footage alternatives"]
    for index, (cut, footage) in enumerate(project.prices(shots)):
        source, start, end = shots[index]
        ms = nearest(start * 1000 / project.rate)
        clock = f"{ms // 60_000}:{ms // 1000 % 60:02}.{ms % 1000:03}"
        rows.append(f"{index + 1} {clock} {start} {end} t{source} {cut} {footage} {options[index]}")
    count = "1 shot" if len(shots) == 1 else f"{len(shots)} shots"
    return rows + [f"{count}, {project.length:,} frames, cost {project.cost(shots):,}"]


def decision_list(project, shots, options):
    def timecode(frame):
        seconds, frames = divmod(frame, nearest(project.rate))
        return f"{seconds // 3600:02}:{seconds // 60 % 60:02}:{seconds % 60:02}:{frames:02}"

    rows = ["TITLE: ROUGH CUT", "FCM: NON-DROP FRAME"]
    for index, (source, start, end) in enumerate(shots):
        times = f"{timecode(start)} {timecode(end)}"
        rows += ["", f"{index + 1:03} AX V C {times} {times}"]
        rows += [f"* FROM CLIP NAME: t{source}", f"* ALTERNATIVES: {options[index]}"]
    return rows


def check(seed, is_capped):
    """Runs a project without a lead and with one. Returns what kinds of case it was."""
    rng = random.Random(seed)
    project = Project(rng, is_capped)
    limit, is_edl = rng.choice([0, 1, 2, 3, 100]), rng.random() < 0.25
    contents = "\n".join(project.lines) + rng.choice(["", "\n"])
    lead = rng.randrange(13)
    if can_keep(project, project.rules):
        shots = cheapest_edit(project)
        options = [alternatives(project, shots, index, limit) for index in range(len(shots))]
        expected = (0, (decision_list if is_edl else table)(project, shots, options), "")
        moved = with_lead(project, shots, options, lead)
        warnings = lead_warnings([shot[1] for shot in shots], [shot[1] for shot in moved], lead)
        expected_with_lead = (0, decision_list(project, moved, options), warnings)
        kinds = ["several cuts" if len(shots) >= 3 else "few cuts"]
        if warnings:
            kinds.append("a cut held back")
    else:
        expected = expected_with_lead = (1, [], conflict_report(project))
        kinds = ["conflict"]
    runs = [(["--edl"] * is_edl, expected), (["--edl", "--lead", lead], expected_with_lead)]
    for arguments, wanted in runs:
        result = run(contents, "-a", limit, *arguments)
        rows = [" ".join(row.split()) for row in result.stdout.splitlines()]
        actual = (result.exit_code, rows, result.stderr)
        case = f"seed {seed}, with {arguments}:\n{contents}"
        assert actual == wanted, f"{case}\nexpected {wanted}\nbut got {actual}"
    return kinds


if __name__ == "__main__":
    first, count = map(int, sys.argv[1:] or [0, 1000])
    for is_capped in [False, True]:
        seeds = range(first, first + count)
        kinds = Counter(kind for seed in seeds for kind in check(seed, is_capped))
        assert kinds.pop("a cut held back") >= count // 20, kinds
        assert len(kinds) == 3 and min(kinds.values()) >= count // 10, kinds
