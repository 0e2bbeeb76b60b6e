#!/usr/bin/env python3
"""Runs the longest, the busiest and the shortest rows, and reads the files as other programs do."""
import array
import itertools
import math
import os
import re
import subprocess
import wave
from xml.etree import ElementTree

from ear import RATE, strength


def silences(sound):
    """How long each silence lasts, with the longest first."""
    runs = itertools.groupby(sound, bool)
    return sorted((len(list(run)) for sounding, run in runs if not sounding), reverse=True)


def check(row, scale, sleep, home_hertz, *options):
    command = [os.environ["PROGRAM"], row, "--scale", scale, "--sleep", sleep, "--picture", "dance.svg"]
    story = subprocess.check_output([*command, *options], text=True)
    ElementTree.parse("dance.svg")
    with wave.open("dance.wav") as file:
        assert file.getparams()[:3] == (2, 2, RATE)
        samples = array.array("h", file.readframes(file.getnframes()))
    left = samples[::2]

    def told(words):
        minutes, seconds = re.search(r"(\d+):(\d\d)  " + words, story).groups()
        return (60 * int(minutes) + int(seconds)) * RATE

    assert len(left) // RATE * RATE == told("He sleeps on")
    assert max(max(samples), -min(samples)) == 29200

    # The held breath is silent, and so is the end.
    sigh = told("He sighs")
    assert not any(samples[2 * (sigh - 2 * RATE):2 * sigh])
    assert not any(samples[-RATE:])

    # The piper's rests may be longer while he plays alone. The story's times are rounded down.
    held, next_longest, *_ = silences(left[told("Enter the drone") + RATE:])
    assert round(held / RATE, 2) == 3.41  # The sigh's wind takes 10 ms to begin.
    assert held > 4 * next_longest

    # The last chord's home note is within 5 cents of true.
    chord = left[-4 * RATE:-7 * RATE // 2]
    flat, true, sharp = (strength(chord, home_hertz * 2 ** (cents / 1200)) for cents in (-10, 0, 10))
    assert flat < true > sharp

    # All twelve of its pitches are heard. The piper's is an octave above the home note.
    third = 1.2 if scale == "ember" else 1.25
    right = samples[1::2][-4 * RATE:-7 * RATE // 2]
    for side in chord, right, [a + b for a, b in zip(chord, right)]:
        lowest = strength(side, home_hertz / 4)
        for ratio in 0.375, 0.5, third / 2, 0.75, 1, third, 1.5, 2, 2 * third, 3, 4:
            weaker_db = 20 * math.log10(lowest / strength(side, home_hertz * ratio))
            assert weaker_db <= (6 if ratio == 2 else 12), f"{row}: {home_hertz * ratio:.0f} Hz is {weaker_db:.0f} dB down"


check("1" + "." * 31, "ember", "deep", 329.63)
check("12345678" * 4, "rye", "deep", 392.00)
check("8", "barley", "light", 293.66)

# The largest tunes have four strains of 32 steps.
check("/".join(pipe + "." * 31 for pipe in "1357"), "ember", "deep", 329.63)
check("/".join(["12345678" * 4, "1" + "." * 31, "8" + "-" * 31, "87654321" * 4]), "rye", "deep", 392.00)

# With every pipe retuned as high or as low as it goes, the dance still ends at home.
for scale, home_hertz, note in ("moon", 261.63, "B5"), ("rye", 392.00, "C4"):
    retuning = ",".join(f"{pipe}={note}" for pipe in "12345678")
    check("/".join(["12345678" * 4, "87654321" * 4] * 2), scale, "deep", home_hertz, "--retune", retuning)
