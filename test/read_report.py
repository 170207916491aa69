#!/usr/bin/env python3
"""Reads the built program's report as a song leader would, and checks it against the tune.

The proofs stop at the parser and at the report's wording. This goes from text to text, with a
model that's written from README.md and NOTES.md, in every meter and with sharps and flats.
"""
import collections
import itertools
import os
import random
import re
import subprocess
from fractions import Fraction

KEYS = {"G3": 55, "Bb3": 58, "Cb4": 59, "C4": 60, "C#4": 61, "D4": 62, "Eb4": 63, "E4": 64,
        "F4": 65, "F#4": 66, "A4": 69, "B#4": 72, "D5": 74, "r": None}
CLASHES = {1: ("minor second", 3), 2: ("major second", 2), 6: ("tritone", 2),
           10: ("minor seventh", 1), 11: ("major seventh", 3)}

Tick = collections.namedtuple("Tick", "note name bar beat weight")


def ticks_of(notes, per_bar, pickup):
    ticks = []
    for index, (name, length) in enumerate(notes):
        for _ in range(length):
            bar, into = divmod(len(ticks) - pickup, 24 * per_bar)
            strong = range(0, per_bar, 3) if per_bar % 3 == 0 else [per_bar / 2] * (per_bar >= 4)
            weight = 1 if into % 24 >= 12 else 4 if into < 24 else 3 if into // 24 in strong else 2
            ticks.append(Tick(index, name, bar + 1, 1 + Fraction(into, 24), weight))
    return ticks


def meetings(ticks, groups, spacing):
    """Follows each pair of groups through one turn of the earlier group."""
    for earlier, later in itertools.combinations(range(1, groups + 1), 2):
        for at, ahead in enumerate(ticks):
            behind_at = at - (later - earlier) * spacing * 24
            behind = ticks[behind_at]
            if "r" not in (ahead.name, behind.name):
                apart = abs(KEYS[ahead.name] - KEYS[behind.name]) % 12
                points = CLASHES.get(apart, ("", 0))[1] * max(ahead.weight, behind.weight)
                yield (earlier, later), at, ahead, behind, apart, points, behind_at < 0


def beats(number):
    whole, part = divmod(number, 1)
    return " ".join(str(piece) for piece in (whole, part) if piece)


def place(tick):
    return f"{f'bar {tick.bar}' if tick.bar else 'pickup'} beat {beats(tick.beat)}"


def is_doubled(ticks, groups, spacing):
    """Whether two groups sing the same notes, octaves aside, and rest at the same times."""
    notes = [None if tick.name == "r" else KEYS[tick.name] % 12 for tick in ticks]
    parts = {tuple(notes[(now - group * spacing * 24) % len(notes)] for now in range(len(notes))) for group in range(groups)}
    return len(parts) < groups


def rating(ticks, groups, spacing):
    met = [(apart, points) for *_, apart, points, _ in meetings(ticks, groups, spacing)]
    if not met:
        return ["0", "-", "-", "the groups never sing together"]
    clashing, unison = sum(points > 0 for _, points in met), sum(apart == 0 for apart, _ in met)
    shares = ["<1%" if 0 < 100 * n < len(met) else f"{100 * n // len(met)}%" for n in (clashing, unison)]
    remark = ["mostly unison"] * (2 * unison >= len(met)) or ["two groups always in unison"] * is_doubled(ticks, groups, spacing)
    return [str(sum(points for _, points in met))] + shares + remark


def clashes(ticks, groups, spacing):
    """A row for each pair of groups, and each stretch for which the same two notes clash."""
    heard = [meeting for meeting in meetings(ticks, groups, spacing) if meeting[5]]
    runs = itertools.groupby(enumerate(heard), lambda m: (m[1][0], m[1][1] - m[0], m[1][2].note, m[1][3].note))
    for _, run in runs:
        run = [meeting for _, meeting in run]
        pair, _, ahead, behind, apart, _, is_wrap = run[0]
        length = f"{beats(Fraction(len(run), 24))} {'beats' if len(run) > 24 else 'beat'}"
        yield (pair, sum(meeting[5] for meeting in run), f"{ahead.name}, {place(ahead)}",
               f"{behind.name}, {place(behind)}", f"{CLASHES[apart][0]} for {length}", *["(wrap)"] * is_wrap)


def verdict(ticks, groups, spacing):
    met = [(apart, points) for *_, apart, points, _ in meetings(ticks, groups, spacing)]
    clashing = sum(points > 0 for _, points in met)
    if not met:
        return "it isn't a round"
    if 2 * sum(apart == 0 for apart, _ in met) >= len(met):
        return "it's hardly a round: the groups are mostly in unison."
    if is_doubled(ticks, groups, spacing):
        return "it's hardly a round: two groups are always in unison."
    if not clashing:
        return "it makes a round, with no clashes"
    return "it makes a rough round:" if 100 * clashing > 15 * len(met) else "it makes a round:"


def table(report, heading):
    rows = report.partition(heading)[2].splitlines()[1:]
    return [re.split("  +", row.strip()) for row in itertools.takewhile(lambda row: row.startswith("  "), rows)]


def listed_clashes(report):
    for points, who, *rest in table(report, "Group behind"):
        pairs = [(int(a), int(b)) for a, b in re.findall(r"(\d+)\+(\d+)", who)]
        if " to " in who:
            (first, its_partner), (last, last_partner) = pairs
            assert its_partner - first == last_partner - last, who
            pairs = [(group, group + its_partner - first) for group in range(first, last + 1)]
        yield from ((pair, Fraction(int(points), len(pairs)), *rest) for pair in pairs)


def with_phrases(chooser, count):
    """Lays out `count` notes as pieces: a template, and the written notes that it sings."""
    pieces, phrases, at = [], {}, 0
    while at < count:
        size = min(chooser.randint(0, 3), count - at)
        name = "abcdefghij"[len(phrases)]
        if size:
            phrases[name] = list(range(at, at + size))
        for index in range(at, at + max(size, 1)):
            pieces.append((f"[{name} " * (size > 0 and index == at) + "{}" + "]" * (index == at + size - 1), [index]))
        at += max(size, 1)
        if phrases and chooser.random() < 0.5:
            name = chooser.choice(list(phrases))
            pieces.append((f"={name}", phrases[name]))
    return pieces


def printed(pieces, notes, locks, per_bar, pickup):
    text, sung, bars = "", 0, 0
    for template, indexes in pieces:
        name, length = notes[indexes[0]]
        text += template.format(name + f":{Fraction(length, 24)}" * (length != 24) + locks[indexes[0]]) + " "
        sung += sum(notes[index][1] for index in indexes)
        if (sung - pickup) % (24 * per_bar) == 0:
            bars += sung > pickup
            text += "|\n" if sung > pickup and bars % 4 == 0 else "| "
    return text.strip()


def check(chooser, has_phrases, has_two_verses=False):
    per_bar, groups = chooser.randint(1, 12), chooser.randint(2, 6)
    pitches = chooser.sample(list(KEYS), 6)
    notes = [(chooser.choice(pitches), chooser.choice([1, 8, 12, 24, 24, 36, 60])) for _ in range(9)]
    notes.append(("C4", 24 * groups))
    if has_two_verses:
        notes = [(chooser.choice(pitches), 24) for _ in range(groups)] + [("C4", 24)] * chooser.randint(0, 1)
        notes = notes * 2 + [("C4", 24)] * all(name == "r" for name, _ in notes)
        if chooser.random() < 0.5:
            notes[0] = ("D4", 24)
    pickup = notes[0][1] if notes[0][1] < 24 * per_bar and chooser.random() < 0.5 else 0
    locks = [chooser.choice(["", "", "!"]) for _ in notes]
    pieces = with_phrases(chooser, len(notes)) if has_phrases else [("{}", [at]) for at in range(len(notes))]
    order = [index for _, indexes in pieces for index in indexes]
    words = [template.format(f"{notes[at][0]}:{notes[at][1]}/24{locks[at]}") for template, (at, *_) in pieces]
    tune = f"beats: {per_bar}\ntempo: 1000\n{words[0]} {'|' * bool(pickup)} {' '.join(words[1:])}"
    command = [os.environ["PROGRAM"], "-", "-g", str(groups), "-o", "/dev/null"]
    report = subprocess.run(command, input=tune, text=True, stdout=subprocess.PIPE, check=True).stdout
    context = f"{groups} groups:\n{tune}\n\n{report}"

    ticks = ticks_of([notes[at] for at in order], per_bar, pickup)
    rated = {s: rating(ticks, groups, s) for s in range(1, len(ticks)) if (groups - 1) * s * 24 < len(ticks)}
    assert {int(name.split()[0]): rest for name, *rest in table(report, "Unison")} == rated, context
    spacing = int(re.search(r"Best: a new group every (\d+)", report)[1])
    in_harmony = {s: int(row[0]) for s, row in rated.items() if len(row) == 3}
    assert not in_harmony or in_harmony[spacing] == min(in_harmony.values()), context
    whole_bars = {s: points for s, points in in_harmony.items() if s % per_bar == 0}
    easier = re.search(r"the best of those is (\d+)", report)
    assert bool(easier) == bool(whole_bars and spacing % per_bar), context
    assert not easier or whole_bars[int(easier[1])] == min(whole_bars.values()), context

    # Make each change at the place that the report gives.
    changes = table(report, "  Where")
    verdicts = [verdict(ticks, groups, spacing)]
    for where, change, scores, *also in changes:
        index = order[next(tick.note for tick in ticks if place(tick) == where)]
        starts = [next(run) for note, run in itertools.groupby(ticks, lambda tick: tick.note) if order[note] == index]
        first, *copies = map(place, starts)
        assert where == first and also == ["also " + ", ".join(copies)] * bool(copies), context
        before = int(rating(ticks, groups, spacing)[0])
        old, new = change.split(" to ")
        assert notes[index][0] == old and not locks[index], context
        notes[index] = (new, notes[index][1])
        ticks = ticks_of([notes[at] for at in order], per_bar, pickup)
        after = int(rating(ticks, groups, spacing)[0])
        assert scores == f"{before} to {after}" and after < before, context
        verdicts.append(verdict(ticks, groups, spacing))
        assert "hardly" in verdicts[-2] or "hardly" not in verdicts[-1], context

    openings = [f"As written, {verdicts[0]}", f"With the changes, {verdicts[-1]}"] if changes else [verdicts[0].capitalize()]
    said = report.split("\n\n")[-1].splitlines()[:-1]
    assert len(said) == len(openings) and all(map(str.startswith, said, openings)), context

    if changes:
        written = report.split("with those changes:\n")[1].split("\n\n")[0]
        assert written == f"beats: {per_bar}\ntempo: 1000\n{printed(pieces, notes, locks, per_bar, pickup)}", context

    listed = sorted(listed_clashes(report))
    assert listed == sorted(clashes(ticks, groups, spacing)), context
    return changes, listed, report


plain = [check(random.Random(seed), False) for seed in range(150)]
assert sum(1 for changes, listed, _ in plain if changes and listed) > 50, "too few tunes had clashes"
phrased = [check(random.Random(seed), True) for seed in range(150)]
assert sum(any(len(row) == 4 for row in changes) for changes, *_ in phrased) > 50, "too few copies were changed"
verses = [check(random.Random(seed), False, True) for seed in range(150)]
assert sum("always in unison" in report for *_, report in verses) > 10, "too few parts were doubled"
