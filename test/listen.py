#!/usr/bin/env python3
"""Listens to the built program's WAV, and runs a tune far longer than any camp song."""
import array
import cmath
import os
import random
import re
import subprocess
import wave

KEYS = {"C4": 60, "D4": 62, "E4": 64, "F4": 65, "G4": 67, "A4": 69, "B4": 71}


def run(tune, *options):
    command = [os.environ["PROGRAM"], "-", *options]
    return subprocess.run(command, input=tune, text=True, stdout=subprocess.PIPE, check=True).stdout


def repaired_notes(report):
    written = report.split("The tune with those changes:\n")[1].split("\n\n")[0]
    return [word for line in written.splitlines()[2:] for word in line.split() if word != "|"]


def loudest_note(samples):
    def strength(name):
        step = -2j * cmath.pi * 440 * 2 ** ((KEYS[name] - 69) / 12) / 44100
        return abs(sum(sample * cmath.exp(step * at) for at, sample in enumerate(samples)))

    return max(KEYS, key=strength)


def check_each_side_sings_the_printed_tune():
    report = run("tempo: 150\nC4 D4 E4 F4 | G4 A4 G4 B4", "-g", "2", "-s", "2")
    notes = repaired_notes(report)
    with wave.open("round.wav") as sound:
        assert (sound.getnchannels(), sound.getsampwidth(), sound.getframerate()) == (2, 2, 44100)
        samples = array.array("h", sound.readframes(sound.getnframes()))

    beat = 44100 * 60 // 150
    assert len(samples) == 2 * beat * (2 + 2 * 8)
    for side, entry in [(0, 0), (1, 2)]:
        channel = samples[side::2]
        middles = [(entry + index) * beat + beat // 3 for index in range(16)]
        heard = [loudest_note(channel[at : at + 4000]) for at in middles]
        assert heard == notes + notes, (side, heard, notes)


def check_a_long_tune():
    chooser = random.Random(1)
    notes = [chooser.choice(list(KEYS)) + ("!" if index % 2 else "") for index in range(1000)]
    report = run("tempo: 600\n" + " ".join(notes), "-g", "4")
    changed = [before for before, after in zip(notes, repaired_notes(report)) if before != after]
    assert len(repaired_notes(report)) == 1000 and len(changed) == 3
    assert not any(note.endswith("!") for note in changed)

    steps = [(int(a), int(b)) for a, b in re.findall(r"(\d+) to (\d+)$", report, re.M)]
    assert len(steps) == 3 and all(after < before for before, after in steps)
    assert f"remain, for a score of {steps[-1][1]}:" in report


check_each_side_sings_the_printed_tune()
check_a_long_tune()
