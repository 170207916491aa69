#!/usr/bin/env python3
"""Reads the built program's report as a song leader would, and checks it against the tune.

The proofs stop at the parser and at the report's wording. This goes from text to text, with a
model that's written from README.md and NOTES.md, in every meter and with sharps and flats.
"""
import collections
import itertools
import os
import random
import re
import subprocess
from fractions import Fraction

KEYS = {"G3": 55, "Bb3": 58, "Cb4": 59, "C4": 60, "C#4": 61, "D4": 62, "Eb4": 63, "E4": 64,
        "F4": 65, "F#4": 66, "A4": 69, "B#4": 72, "D5": 74, "r": None}
Interval = collections.namedtuple("Interval", "title harshness")
CLASHES = {1: Interval("minor second", 3), 2: Interval("major second", 2), 6: Interval("tritone", 2),
           10: Interval("minor seventh", 1), 11: Interval("major seventh", 3)}

# The reasons for no real harmony, as a spacing's row gives them, and the verdict for each.
NEVER_TOGETHER = "the groups never sing together"
MOSTLY_UNISON = "mostly unison"
TWO_IN_UNISON = "two groups always in unison"
VERDICTS = {NEVER_TOGETHER: "it isn't a round",
            MOSTLY_UNISON: "it's hardly a round: the groups are mostly in unison.",
            TWO_IN_UNISON: "it's hardly a round: two groups are always in unison."}


# The model: what the groups sing, and what the report should say about it.

# A 24th of a beat. `note` is an index into the tune written out in full.
Tick = collections.namedtuple("Tick", "note name bar beat weight")

# A pair of groups that both sing at one tick. `at` is the place of the group ahead.
Meeting = collections.namedtuple("Meeting", "pair at ahead behind semitones points is_wrap")

# The three times are in ticks, added up over the pairs of groups.
Rating = collections.namedtuple("Rating", "score together clashing unison why_no_harmony")


def is_strong(beat, per_bar):
    """Whether a beat has a weight of 3. The first beat of the bar is 0."""
    if per_bar % 3 == 0:
        return beat % 3 == 0
    return per_bar >= 4 and 2 * beat == per_bar


def weight(ticks_into_bar, per_bar):
    beat, ticks_into_beat = divmod(ticks_into_bar, 24)
    if ticks_into_beat >= 12:
        return 1
    if beat == 0:
        return 4
    if is_strong(beat, per_bar):
        return 3
    return 2


def ticks_of(notes, per_bar, pickup):
    ticks = []
    for index, (name, length) in enumerate(notes):
        for _ in range(length):
            bar, into = divmod(len(ticks) - pickup, 24 * per_bar)
            ticks.append(Tick(index, name, bar + 1, 1 + Fraction(into, 24), weight(into, per_bar)))
    return ticks


def meetings(ticks, groups, spacing):
    """Follows each pair of groups through one turn of the earlier group."""
    for pair in itertools.combinations(range(1, groups + 1), 2):
        earlier, later = pair
        lag = (later - earlier) * spacing * 24
        for at, ahead in enumerate(ticks):
            behind = ticks[at - lag]
            if ahead.name == "r" or behind.name == "r":
                continue
            semitones = abs(KEYS[ahead.name] - KEYS[behind.name]) % 12
            points = 0
            if semitones in CLASHES:
                points = CLASHES[semitones].harshness * max(ahead.weight, behind.weight)
            yield Meeting(pair, at, ahead, behind, semitones, points, at < lag)


def has_two_always_in_unison(ticks, groups, spacing):
    """Whether two groups sing the same notes, octaves aside, and rest at the same times."""
    notes = [None if tick.name == "r" else KEYS[tick.name] % 12 for tick in ticks]
    entries = [group * spacing * 24 for group in range(groups)]
    parts = [notes[-entry:] + notes[:-entry] for entry in entries]
    return any(one == other for one, other in itertools.combinations(parts, 2))


def rate(ticks, groups, spacing):
    score = together = clashing = unison = 0
    for meeting in meetings(ticks, groups, spacing):
        score += meeting.points
        together += 1
        if meeting.points > 0:
            clashing += 1
        if meeting.semitones == 0:
            unison += 1

    if together == 0:
        why_no_harmony = NEVER_TOGETHER
    elif 2 * unison >= together:
        why_no_harmony = MOSTLY_UNISON
    elif has_two_always_in_unison(ticks, groups, spacing):
        why_no_harmony = TWO_IN_UNISON
    else:
        why_no_harmony = None
    return Rating(score, together, clashing, unison, why_no_harmony)


def percent(part, whole):
    if whole == 0:
        return "-"
    if 0 < 100 * part < whole:
        return "<1%"
    return f"{100 * part // whole}%"


def rating_row(rating):
    row = [str(rating.score), percent(rating.clashing, rating.together), percent(rating.unison, rating.together)]
    if rating.why_no_harmony:
        row.append(rating.why_no_harmony)
    return row


def verdict(rating):
    """How the verdict begins."""
    if rating.why_no_harmony:
        return VERDICTS[rating.why_no_harmony]
    if rating.clashing == 0:
        return "it makes a round, with no clashes"
    if 100 * rating.clashing <= 15 * rating.together:
        return "it makes a round:"
    return "it makes a rough round:"


def beats(number):
    whole, part = divmod(number, 1)
    return " ".join(str(piece) for piece in (whole, part) if piece)


def place(tick):
    bar = f"bar {tick.bar}" if tick.bar else "pickup"
    return f"{bar} beat {beats(tick.beat)}"


def continues(earlier, later):
    """Whether the same groups are on the same two notes, one tick later."""
    return (later.pair == earlier.pair and later.at == earlier.at + 1
            and later.ahead.note == earlier.ahead.note and later.behind.note == earlier.behind.note)


def clashes(ticks, groups, spacing):
    """A row for each pair of groups, and each stretch for which the same two notes clash."""
    stretches = []
    for meeting in meetings(ticks, groups, spacing):
        if meeting.points == 0:
            continue
        if stretches and continues(stretches[-1][-1], meeting):
            stretches[-1].append(meeting)
        else:
            stretches.append([meeting])

    for stretch in stretches:
        first = stretch[0]
        length = f"{beats(Fraction(len(stretch), 24))} {'beats' if len(stretch) > 24 else 'beat'}"
        row = [first.pair,
               sum(meeting.points for meeting in stretch),
               f"{first.ahead.name}, {place(first.ahead)}",
               f"{first.behind.name}, {place(first.behind)}",
               f"{CLASHES[first.semitones].title} for {length}"]
        if first.is_wrap:
            row.append("(wrap)")
        yield tuple(row)


def table(report, heading):
    rows = report.partition(heading)[2].splitlines()[1:]
    return [re.split("  +", row.strip()) for row in itertools.takewhile(lambda row: row.startswith("  "), rows)]


def listed_clashes(report):
    for points, who, *rest in table(report, "Group behind"):
        pairs = [(int(a), int(b)) for a, b in re.findall(r"(\d+)\+(\d+)", who)]
        if " to " in who:
            (first, its_partner), (last, last_partner) = pairs
            assert its_partner - first == last_partner - last, who
            pairs = [(group, group + its_partner - first) for group in range(first, last + 1)]
        yield from ((pair, Fraction(int(points), len(pairs)), *rest) for pair in pairs)


def with_phrases(chooser, count):
    """Lays out `count` notes as pieces: a template, and the written notes that it sings."""
    pieces, phrases, at = [], {}, 0
    while at < count:
        size = min(chooser.randint(0, 3), count - at)
        name = "abcdefghij"[len(phrases)]
        if size:
            phrases[name] = list(range(at, at + size))
        for index in range(at, at + max(size, 1)):
            pieces.append((f"[{name} " * (size > 0 and index == at) + "{}" + "]" * (index == at + size - 1), [index]))
        at += max(size, 1)
        if phrases and chooser.random() < 0.5:
            name = chooser.choice(list(phrases))
            pieces.append((f"={name}", phrases[name]))
    return pieces


def printed(pieces, notes, locks, per_bar, pickup):
    text, sung, bars = "", 0, 0
    for template, indexes in pieces:
        name, length = notes[indexes[0]]
        text += template.format(name + f":{Fraction(length, 24)}" * (length != 24) + locks[indexes[0]]) + " "
        sung += sum(notes[index][1] for index in indexes)
        if (sung - pickup) % (24 * per_bar) == 0:
            bars += sung > pickup
            text += "|\n" if sung > pickup and bars % 4 == 0 else "| "
    return text.strip()


def check(chooser, has_phrases, has_two_verses=False):
    per_bar, groups = chooser.randint(1, 12), chooser.randint(2, 6)
    pitches = chooser.sample(list(KEYS), 6)
    notes = [(chooser.choice(pitches), chooser.choice([1, 8, 12, 24, 24, 36, 60])) for _ in range(9)]
    notes.append(("C4", 24 * groups))
    if has_two_verses:
        notes = [(chooser.choice(pitches), 24) for _ in range(groups)] + [("C4", 24)] * chooser.randint(0, 1)
        notes = notes * 2 + [("C4", 24)] * all(name == "r" for name, _ in notes)
        if chooser.random() < 0.5:
            notes[0] = ("D4", 24)
    pickup = notes[0][1] if notes[0][1] < 24 * per_bar and chooser.random() < 0.5 else 0
    locks = [chooser.choice(["", "", "!"]) for _ in notes]
    pieces = with_phrases(chooser, len(notes)) if has_phrases else [("{}", [at]) for at in range(len(notes))]
    order = [index for _, indexes in pieces for index in indexes]
    words = [template.format(f"{notes[at][0]}:{notes[at][1]}/24{locks[at]}") for template, (at, *_) in pieces]
    tune = f"beats: {per_bar}\ntempo: 1000\n{words[0]} {'|' * bool(pickup)} {' '.join(words[1:])}"
    command = [os.environ["PROGRAM"], "-", "-g", str(groups), "-o", "/dev/null"]
    report = subprocess.run(command, input=tune, text=True, stdout=subprocess.PIPE, check=True).stdout
    context = f"{groups} groups:\n{tune}\n\n{report}"

    ticks = ticks_of([notes[at] for at in order], per_bar, pickup)
    rated = {s: rating_row(rate(ticks, groups, s)) for s in range(1, len(ticks)) if (groups - 1) * s * 24 < len(ticks)}
    assert {int(name.split()[0]): rest for name, *rest in table(report, "Unison")} == rated, context
    spacing = int(re.search(r"Best: a new group every (\d+)", report)[1])
    in_harmony = {s: int(row[0]) for s, row in rated.items() if len(row) == 3}
    assert not in_harmony or in_harmony[spacing] == min(in_harmony.values()), context
    whole_bars = {s: points for s, points in in_harmony.items() if s % per_bar == 0}
    easier = re.search(r"the best of those is (\d+)", report)
    assert bool(easier) == bool(whole_bars and spacing % per_bar), context
    assert not easier or whole_bars[int(easier[1])] == min(whole_bars.values()), context

    # Make each change at the place that the report gives.
    changes = table(report, "  Where")
    verdicts = [verdict(rate(ticks, groups, spacing))]
    for where, change, scores, *also in changes:
        index = order[next(tick.note for tick in ticks if place(tick) == where)]
        starts = [next(run) for note, run in itertools.groupby(ticks, lambda tick: tick.note) if order[note] == index]
        first, *copies = map(place, starts)
        assert where == first and also == ["also " + ", ".join(copies)] * bool(copies), context
        before = rate(ticks, groups, spacing).score
        old, new = change.split(" to ")
        assert notes[index][0] == old and not locks[index], context
        notes[index] = (new, notes[index][1])
        ticks = ticks_of([notes[at] for at in order], per_bar, pickup)
        after = rate(ticks, groups, spacing).score
        assert scores == f"{before} to {after}" and after < before, context
        verdicts.append(verdict(rate(ticks, groups, spacing)))
        assert "hardly" in verdicts[-2] or "hardly" not in verdicts[-1], context

    openings = [f"As written, {verdicts[0]}", f"With the changes, {verdicts[-1]}"] if changes else [verdicts[0].capitalize()]
    said = report.split("\n\n")[-1].splitlines()[:-1]
    assert len(said) == len(openings) and all(map(str.startswith, said, openings)), context

    if changes:
        written = report.split("with those changes:\n")[1].split("\n\n")[0]
        assert written == f"beats: {per_bar}\ntempo: 1000\n{printed(pieces, notes, locks, per_bar, pickup)}", context

    listed = sorted(listed_clashes(report))
    assert listed == sorted(clashes(ticks, groups, spacing)), context
    return changes, listed, report


plain = [check(random.Random(seed), False) for seed in range(150)]
assert sum(1 for changes, listed, _ in plain if changes and listed) > 50, "too few tunes had clashes"
phrased = [check(random.Random(seed), True) for seed in range(150)]
assert sum(any(len(row) == 4 for row in changes) for changes, *_ in phrased) > 50, "too few copies were changed"
verses = [check(random.Random(seed), False, True) for seed in range(150)]
assert sum("always in unison" in report for *_, report in verses) > 10, "too few parts were doubled"
