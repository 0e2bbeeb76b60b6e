#!/usr/bin/env python3
"""Runs everything that prints against each standard output that can't take it."""
import os
import signal
import subprocess
from pathlib import Path

PROGRAM = os.environ["PROGRAM"]
DANCE = ["1", "--sleep", "light"]

# The arguments, the files that they save, and how many things go wrong if nothing can be printed.
RUNS = [
    (DANCE, ["dance.wav"], 1),
    (DANCE + ["--picture", "a.svg"], ["dance.wav", "a.svg"], 1),
    (DANCE + ["--picture", "nowhere/a.svg"], ["dance.wav"], 2),
    (DANCE + ["-o", "-"], [], 1),
    (["--help"], [], 1),
]


def run(arguments, redirection="", stdout=subprocess.DEVNULL, **options):
    """Returns the exit code, the lines on standard error, and the files that were saved."""
    done = subprocess.run(
        ["sh", "-c", f'exec "$@" {redirection}', "sh", PROGRAM, *arguments],
        stdout=stdout, stderr=subprocess.PIPE, text=True, **options)
    saved = {name: Path(name).read_bytes() for name in ("dance.wav", "a.svg") if Path(name).exists()}
    for name in saved:
        os.remove(name)
    return done.returncode, done.stderr.splitlines(), saved


_, _, WHOLE = run(DANCE + ["--picture", "a.svg"])
for arguments, names, faults in RUNS:
    files = {name: WHOLE[name] for name in names}

    # It's full, closed, or open only for reading.
    for redirection in "> /dev/full", ">&-", "1< /dev/null":
        code, complaints, saved = run(arguments, redirection)
        case = f"{' '.join(arguments)} {redirection}: it exited with {code}, and said {complaints}"
        assert code == 1 and len(complaints) == faults, case
        assert all(line.startswith("reeds: ") for line in complaints), case
        assert sum("standard output" in line for line in complaints) == 1, case
        assert saved == files, case

    # A reader that has left its pipe ends the run quietly, as it does any other command's.
    reading, writing = os.pipe()
    os.close(reading)
    code, complaints, saved = run(arguments, stdout=writing)
    os.close(writing)
    assert (code, complaints) == (-signal.SIGPIPE, []), f"{' '.join(arguments)}: {code}, {complaints}"
    assert saved == files

# It's just as quiet if SIGPIPE is ignored, as Python has it.
reading, writing = os.pipe()
os.close(reading)
assert run(DANCE, stdout=writing, restore_signals=False) == (141, [], {"dance.wav": WHOLE["dance.wav"]})
