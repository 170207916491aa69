#!/usr/bin/env python3
"""Reads the built program's report as a song leader would, and checks it against the tune.

The proofs stop at the parser and at the report's wording. This goes from text to text, with a
model that's written from README.md and NOTES.md, in every meter and with sharps and flats.
"""
import collections
import dataclasses
import itertools
import os
import random
import re
import subprocess
from fractions import Fraction

KEYS = {"G3": 55, "Bb3": 58, "Cb4": 59, "C4": 60, "C#4": 61, "D4": 62, "Eb4": 63, "E4": 64,
        "F4": 65, "F#4": 66, "A4": 69, "B#4": 72, "D5": 74, "r": None}
Interval = collections.namedtuple("Interval", "title harshness")
CLASHES = {1: Interval("minor second", 3), 2: Interval("major second", 2), 6: Interval("tritone", 2),
           10: Interval("minor seventh", 1), 11: Interval("major seventh", 3)}

# The reasons for no real harmony, as a spacing's row gives them, and the verdict for each.
NEVER_TOGETHER = "the groups never sing together"
MOSTLY_UNISON = "mostly unison"
TWO_IN_UNISON = "two groups always in unison"
VERDICTS = {NEVER_TOGETHER: "it isn't a round",
            MOSTLY_UNISON: "it's hardly a round: the groups are mostly in unison.",
            TWO_IN_UNISON: "it's hardly a round: two groups are always in unison."}


# Tunes, and how they're drawn.

# `lock` is "!" or "".
Note = collections.namedtuple("Note", "name ticks lock")

# A note with any brackets around it, or a copy. `sings` has an index for each written note in it.
Piece = collections.namedtuple("Piece", "template sings")


@dataclasses.dataclass
class Tune:
    per_bar: int
    pickup: int  # in ticks
    notes: list  # as written, so without the copies
    pieces: list

    def sung(self):
        """For each note of the tune written out in full, its index among the written notes."""
        return [index for piece in self.pieces for index in piece.sings]

    def with_pitch(self, index, name):
        notes = list(self.notes)
        notes[index] = notes[index]._replace(name=name)
        return dataclasses.replace(self, notes=notes)


def one_verse(chooser, pitches, groups):
    """Names and lengths. The last note is long enough for every group to come in."""
    notes = [(chooser.choice(pitches), chooser.choice([1, 8, 12, 24, 24, 36, 60])) for _ in range(9)]
    return notes + [("C4", 24 * groups)]


def two_verses(chooser, pitches, groups):
    """A short verse that's sung twice, perhaps with another first note."""
    one_verse(chooser, pitches, groups)  # Without these draws, each seed would give another tune.
    verse = [chooser.choice(pitches) for _ in range(groups)]
    if chooser.randint(0, 1) == 1:
        verse.append("C4")
    names = verse + verse
    if all(name == "r" for name in names):
        names.append("C4")
    if chooser.random() < 0.5:
        names[0] = "D4"
    return [(name, 24) for name in names]


def without_phrases(_chooser, count):
    return [Piece("{}", [index]) for index in range(count)]


def with_phrases(chooser, count):
    pieces, phrases, at = [], {}, 0
    while at < count:
        size = min(chooser.randint(0, 3), count - at)
        if size == 0:
            pieces.append(Piece("{}", [at]))
            at += 1
        else:
            name = "abcdefghij"[len(phrases)]
            phrases[name] = list(range(at, at + size))
            templates = ["{}"] * size
            templates[0] = f"[{name} " + templates[0]
            templates[-1] += "]"
            pieces += [Piece(template, [index]) for template, index in zip(templates, phrases[name])]
            at += size
        if phrases and chooser.random() < 0.5:
            name = chooser.choice(list(phrases))
            pieces.append(Piece(f"={name}", phrases[name]))
    return pieces


def draw(seed, draw_notes, lay_out):
    """A tune, and a number of groups to sing it."""
    chooser = random.Random(seed)
    per_bar, groups = chooser.randint(1, 12), chooser.randint(2, 6)
    drawn = draw_notes(chooser, chooser.sample(list(KEYS), 6), groups)
    _, first_ticks = drawn[0]
    pickup = first_ticks if first_ticks < 24 * per_bar and chooser.random() < 0.5 else 0
    notes = [Note(name, ticks, chooser.choice(["", "", "!"])) for name, ticks in drawn]
    return Tune(per_bar, pickup, notes, lay_out(chooser, len(notes))), groups


def typed(tune):
    """The text that the program is given. Its only bar line is the pickup's."""
    words = []
    for piece in tune.pieces:
        note = tune.notes[piece.sings[0]]
        words.append(piece.template.format(f"{note.name}:{note.ticks}/24{note.lock}"))
    bar_line = "|" if tune.pickup else ""
    return f"beats: {tune.per_bar}\ntempo: 1000\n{words[0]} {bar_line} {' '.join(words[1:])}"


# The model: what the groups sing, and what the report should say about it.

# A 24th of a beat. `note` is an index into the tune written out in full.
Tick = collections.namedtuple("Tick", "note name bar beat weight")

# A pair of groups that both sing at one tick. `at` is the place of the group ahead.
Meeting = collections.namedtuple("Meeting", "pair at ahead behind semitones points is_wrap")

# The three times are in ticks, added up over the pairs of groups.
Rating = collections.namedtuple("Rating", "score together clashing unison why_no_harmony")


def is_strong(beat, per_bar):
    """Whether a beat has a weight of 3. The first beat of the bar is 0."""
    if per_bar % 3 == 0:
        return beat % 3 == 0
    return per_bar >= 4 and 2 * beat == per_bar


def weight(ticks_into_bar, per_bar):
    beat, ticks_into_beat = divmod(ticks_into_bar, 24)
    if ticks_into_beat >= 12:
        return 1
    if beat == 0:
        return 4
    if is_strong(beat, per_bar):
        return 3
    return 2


def ticks_of(tune):
    ticks = []
    for index, written in enumerate(tune.sung()):
        note = tune.notes[written]
        for _ in range(note.ticks):
            bar, into = divmod(len(ticks) - tune.pickup, 24 * tune.per_bar)
            ticks.append(Tick(index, note.name, bar + 1, 1 + Fraction(into, 24), weight(into, tune.per_bar)))
    return ticks


def meetings(ticks, groups, spacing):
    """Follows each pair of groups through one turn of the earlier group."""
    for pair in itertools.combinations(range(1, groups + 1), 2):
        earlier, later = pair
        lag = (later - earlier) * spacing * 24
        for at, ahead in enumerate(ticks):
            behind = ticks[at - lag]
            if ahead.name == "r" or behind.name == "r":
                continue
            semitones = abs(KEYS[ahead.name] - KEYS[behind.name]) % 12
            points = 0
            if semitones in CLASHES:
                points = CLASHES[semitones].harshness * max(ahead.weight, behind.weight)
            yield Meeting(pair, at, ahead, behind, semitones, points, at < lag)


def has_two_always_in_unison(ticks, groups, spacing):
    """Whether two groups sing the same notes, octaves aside, and rest at the same times."""
    notes = [None if tick.name == "r" else KEYS[tick.name] % 12 for tick in ticks]
    entries = [group * spacing * 24 for group in range(groups)]
    parts = [notes[-entry:] + notes[:-entry] for entry in entries]
    return any(one == other for one, other in itertools.combinations(parts, 2))


def rate(ticks, groups, spacing):
    score = together = clashing = unison = 0
    for meeting in meetings(ticks, groups, spacing):
        score += meeting.points
        together += 1
        if meeting.points > 0:
            clashing += 1
        if meeting.semitones == 0:
            unison += 1

    if together == 0:
        why_no_harmony = NEVER_TOGETHER
    elif 2 * unison >= together:
        why_no_harmony = MOSTLY_UNISON
    elif has_two_always_in_unison(ticks, groups, spacing):
        why_no_harmony = TWO_IN_UNISON
    else:
        why_no_harmony = None
    return Rating(score, together, clashing, unison, why_no_harmony)


def percent(part, whole):
    if whole == 0:
        return "-"
    if 0 < 100 * part < whole:
        return "<1%"
    return f"{100 * part // whole}%"


def rating_row(rating):
    row = [str(rating.score), percent(rating.clashing, rating.together), percent(rating.unison, rating.together)]
    if rating.why_no_harmony:
        row.append(rating.why_no_harmony)
    return row


def verdict(rating):
    """How the verdict begins."""
    if rating.why_no_harmony:
        return VERDICTS[rating.why_no_harmony]
    if rating.clashing == 0:
        return "it makes a round, with no clashes"
    if 100 * rating.clashing <= 15 * rating.together:
        return "it makes a round:"
    return "it makes a rough round:"


def beats(number):
    whole, part = divmod(number, 1)
    return " ".join(str(piece) for piece in (whole, part) if piece)


def place(tick):
    bar = f"bar {tick.bar}" if tick.bar else "pickup"
    return f"{bar} beat {beats(tick.beat)}"


def continues(earlier, later):
    """Whether the same groups are on the same two notes, one tick later."""
    return (later.pair == earlier.pair and later.at == earlier.at + 1
            and later.ahead.note == earlier.ahead.note and later.behind.note == earlier.behind.note)


def clashes(ticks, groups, spacing):
    """A row for each pair of groups, and each stretch for which the same two notes clash."""
    stretches = []
    for meeting in meetings(ticks, groups, spacing):
        if meeting.points == 0:
            continue
        if stretches and continues(stretches[-1][-1], meeting):
            stretches[-1].append(meeting)
        else:
            stretches.append([meeting])

    for stretch in stretches:
        first = stretch[0]
        length = f"{beats(Fraction(len(stretch), 24))} {'beats' if len(stretch) > 24 else 'beat'}"
        row = [first.pair,
               sum(meeting.points for meeting in stretch),
               f"{first.ahead.name}, {place(first.ahead)}",
               f"{first.behind.name}, {place(first.behind)}",
               f"{CLASHES[first.semitones].title} for {length}"]
        if first.is_wrap:
            row.append("(wrap)")
        yield tuple(row)


def places_sung(tune):
    """For each written note, the place where it's first sung, and then those of its copies."""
    places, sung = [[] for _ in tune.notes], tune.sung()
    for index, ticks in itertools.groupby(ticks_of(tune), lambda tick: tick.note):
        places[sung[index]].append(place(next(ticks)))
    return places


def printed(tune):
    text, ticks, bars = "", 0, 0
    for piece in tune.pieces:
        note = tune.notes[piece.sings[0]]
        length = "" if note.ticks == 24 else f":{Fraction(note.ticks, 24)}"
        text += piece.template.format(note.name + length + note.lock) + " "
        ticks += sum(tune.notes[index].ticks for index in piece.sings)
        if ticks == tune.pickup:
            text += "| "
        elif (ticks - tune.pickup) % (24 * tune.per_bar) == 0:
            bars += 1
            text += "|\n" if bars % 4 == 0 else "| "
    return f"beats: {tune.per_bar}\ntempo: 1000\n{text.strip()}"


# Reading the report.

# `also` is a list with the cell about copies, or else is empty.
Change = collections.namedtuple("Change", "where old new scores also")


def table(report, heading):
    rows = report.partition(heading)[2].splitlines()[1:]
    return [re.split("  +", row.strip()) for row in itertools.takewhile(lambda row: row.startswith("  "), rows)]


def listed_changes(report):
    return [Change(where, *change.split(" to "), scores, also)
            for where, change, scores, *also in table(report, "  Where")]


def listed_clashes(report):
    for points, who, *rest in table(report, "Group behind"):
        pairs = [(int(a), int(b)) for a, b in re.findall(r"(\d+)\+(\d+)", who)]
        if " to " in who:
            (first, its_partner), (last, last_partner) = pairs
            assert its_partner - first == last_partner - last, who
            pairs = [(group, group + its_partner - first) for group in range(first, last + 1)]
        yield from ((pair, Fraction(int(points), len(pairs)), *rest) for pair in pairs)


# A check for each section of the report.

def check_ranking(report, tune, groups):
    """Returns the spacing that's said to be best."""
    ticks = ticks_of(tune)
    spacings = [spacing for spacing in range(1, len(ticks)) if (groups - 1) * spacing * 24 < len(ticks)]
    ratings = {spacing: rate(ticks, groups, spacing) for spacing in spacings}
    rows = {int(name.split()[0]): rest for name, *rest in table(report, "Unison")}
    assert rows == {spacing: rating_row(rating) for spacing, rating in ratings.items()}

    best = int(re.search(r"Best: a new group every (\d+)", report)[1])
    in_harmony = {spacing: rating.score for spacing, rating in ratings.items() if not rating.why_no_harmony}
    if in_harmony:
        assert in_harmony[best] == min(in_harmony.values())

    whole_bars = {spacing: score for spacing, score in in_harmony.items() if spacing % tune.per_bar == 0}
    hint = re.search(r"the best of those is (\d+)", report)
    if whole_bars and best % tune.per_bar != 0:
        assert hint and whole_bars[int(hint[1])] == min(whole_bars.values())
    else:
        assert not hint
    return best


def check_changes(report, tune, groups, spacing):
    """Makes each change at the place that the report gives, and returns the tune with them all."""
    changes = listed_changes(report)
    places = places_sung(tune)
    first_places = [first for first, *_ in places]
    before = rate(ticks_of(tune), groups, spacing)
    for change in changes:
        index = first_places.index(change.where)
        copies = places[index][1:]
        assert change.also == (["also " + ", ".join(copies)] if copies else [])
        assert tune.notes[index].name == change.old and not tune.notes[index].lock

        tune = tune.with_pitch(index, change.new)
        after = rate(ticks_of(tune), groups, spacing)
        assert change.scores == f"{before.score} to {after.score}" and after.score < before.score
        if not before.why_no_harmony:
            assert not after.why_no_harmony
        before = after

    if changes:
        assert report.split("with those changes:\n")[1].split("\n\n")[0] == printed(tune)
    return tune


def check_clashes(report, repaired, groups, spacing):
    assert sorted(listed_clashes(report)) == sorted(clashes(ticks_of(repaired), groups, spacing))


def check_verdicts(report, tune, repaired, groups, spacing):
    as_written = verdict(rate(ticks_of(tune), groups, spacing))
    if listed_changes(report):
        with_changes = verdict(rate(ticks_of(repaired), groups, spacing))
        openings = [f"As written, {as_written}", f"With the changes, {with_changes}"]
    else:
        openings = [as_written.capitalize()]
    *said, _saved = report.split("\n\n")[-1].splitlines()
    assert len(said) == len(openings)
    assert all(line.startswith(opening) for line, opening in zip(said, openings))


def run(tune, groups):
    command = [os.environ["PROGRAM"], "-", "-g", str(groups), "-o", "/dev/null"]
    return subprocess.run(command, input=typed(tune), text=True, stdout=subprocess.PIPE, check=True).stdout


def checked_report(tune, groups):
    report = run(tune, groups)
    try:
        spacing = check_ranking(report, tune, groups)
        repaired = check_changes(report, tune, groups, spacing)
        check_clashes(report, repaired, groups, spacing)
        check_verdicts(report, tune, repaired, groups, spacing)
    except Exception as error:
        raise AssertionError(f"{groups} groups:\n{typed(tune)}\n\n{report}") from error
    return report


def checked_reports(draw_notes, lay_out):
    return [checked_report(*draw(seed, draw_notes, lay_out)) for seed in range(150)]


# Each kind of tune has to reach the part of the report that it's drawn for.
plain = checked_reports(one_verse, without_phrases)
with_clashes = [report for report in plain if listed_changes(report) and list(listed_clashes(report))]
assert len(with_clashes) > 50, "too few tunes had clashes"

phrased = checked_reports(one_verse, with_phrases)
with_copies = [report for report in phrased if any(change.also for change in listed_changes(report))]
assert len(with_copies) > 50, "too few copies were changed"

verses = checked_reports(two_verses, without_phrases)
in_unison = [report for report in verses if "always in unison" in report]
assert len(in_unison) > 10, "too few tunes had two groups always in unison"
