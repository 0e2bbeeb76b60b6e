#!/usr/bin/env python3
"""Writes down the first call and its answer from the saved WAV alone, and compares them with the row."""
import array
import os
import subprocess
import wave

from ear import RATE, strength

PER_MS = RATE // 1000
SNORING_MS = 6150
LETTERS = "C C# D D# E F F# G G# A A# B".split()


def between(sound, from_ms, until_ms):
    return sound[round(from_ms * PER_MS):round(until_ms * PER_MS)]


def hertz(midi):
    return 440 * 2 ** ((midi - 69) / 12)


def step_ms_of(breath, steps):
    """Finds the pace at which the breath turns after this many steps: it's still, and then sounds."""
    for step_ms in range(300, 200, -1):
        turn = steps * step_ms
        if not any(between(breath, turn - step_ms // 3, turn)) and any(between(breath, turn, turn + 3)):
            return step_ms
    raise AssertionError(f"the breath doesn't turn after {steps} steps")


def pitch(sound, faint):
    """The lowest strong pitch, since the others are its overtones. It's None if all are faint."""
    heard = {midi: strength(sound, hertz(midi)) for midi in range(55, 86)}
    loudest = max(heard.values())
    if loudest < faint:
        return None
    return next(midi for midi in heard if heard[midi] > max(loudest / 2, heard[midi + 1]))


def transcribe(breath, steps, step_ms):
    def part(from_step, until_step):
        return between(breath, from_step * step_ms, until_step * step_ms)

    # A row starts with a pipe, which shows how loud one is.
    faint = strength(part(0.3, 0.65), hertz(pitch(part(0.3, 0.65), 0))) / 2
    signs = []
    for step in range(steps):
        midi = pitch(part(step + 0.3, step + 0.65), faint)
        if midi is None:
            signs.append(".")
        elif step > 0 and midi == before and strength(part(step - 0.1, step), hertz(midi)) > faint:
            signs.append("-")
        else:
            signs.append(f"{LETTERS[midi % 12]}{midi // 12 - 1}")
        before = midi
    return signs


def check(arguments, call, answer):
    subprocess.run([os.environ["PROGRAM"], *arguments.split()], check=True, stdout=subprocess.DEVNULL)
    with wave.open("dance.wav") as file:
        file.setpos(SNORING_MS * PER_MS)
        left = array.array("h", file.readframes(20_000 * PER_MS))[::2]

    for expected in call.split(), answer.split():
        step_ms = step_ms_of(left, len(expected))
        heard = transcribe(left, len(expected), step_ms)
        assert heard == expected, f"{arguments}: heard {heard}, and not {expected}"
        left = left[len(expected) * step_ms * PER_MS:]


check("1346-54.",
      "D4  F#4 A4 D5  - B4  A4 .",
      "C#5 A4  E4 C#4 - F#4 E4 .")

# All eight pipes, a pipe that speaks twice, and a hold after a rest, in a jig.
check("876 55- .-4 321 --scale rye",
      "B5 A5 G5 F5 F5 - . . D5 B4 A4 G4",
      "A5 D5 F5 G5 G5 - . . C5 F4 G4 A4")

# Five steps get a sixth as a hold, and are then repeated.
check("2.7-8 --scale moon --sleep light",
      "D4 . D5 - E5 - " * 2,
      "B4 . B3 - A3 - " * 2)

# One step gets a hold too.
check("3 --scale ember --sleep deep", "G4 - " * 4, "B4 - " * 4)

# The longest row is heard to its last step.
check("1" + "-" * 15 + "." * 15 + "5 --scale ember",
      "E4 " + "- " * 15 + ". " * 15 + "C5",
      "D#5 " + "- " * 15 + ". " * 15 + "A4")

# The order says which strain is heard first.
check("1346-54. / 8767 6-4. --order BA",
      "F#5 E5 D5  E5 D5  - A4 .",
      "A3  B3 C#4 B3 C#4 - E4 .")

# A retuned pipe has a new call, and its old answer.
check("1346-54. --retune 5=C5",
      "D4  F#4 A4 D5  - C5  A4 .",
      "C#5 A4  E4 C#4 - F#4 E4 .")

check("12345678 --scale moon --retune 8=C4,7=C#4,6=D#4,5=F4,4=G#4,3=A#4,2=F#5,1=B5",
      "B5 F#5 A#4 G#4 F4 D#4 C#4 C4",
      "A4 B4  C5  E4  D4 C4  B3  A3")
