#!/usr/bin/env python3
"""Sends the sound and the picture everywhere that they can go, and checks that nothing is mixed."""
import itertools
import os
import subprocess
from pathlib import Path

COMMAND = [os.environ["PROGRAM"], "1", "--sleep", "light"]
REFUSAL = b"reeds: the picture would overwrite the sound, so it wasn't saved\n"

# The file that each name leads to. Standard output goes to `out`, and standard error to `err`.
FILES = {"-": "out", "/dev/stdout": "out", "out": "out", "link": "out", "/dev/stderr": "err", "a": "a", "b": "b"}


def run(arguments):
    """Returns the exit code, and what's in each file."""
    for name in FILES.values():
        Path(name).write_bytes(b"")
    with open("out", "ab") as out, open("err", "ab") as err:
        code = subprocess.run(COMMAND + arguments, stdout=out, stderr=err).returncode
    return code, {name: Path(name).read_bytes() for name in FILES.values()}


def check(sound_name, picture_name):
    expected = dict.fromkeys(FILES.values(), b"")
    expected[FILES[sound_name]] = SOUND
    is_refused = FILES.get(picture_name) == FILES[sound_name]
    if picture_name and not is_refused:
        expected[FILES[picture_name]] = PICTURE
    if free := [stream for stream in ("out", "err") if not expected[stream]]:
        expected[free[0]] = STORY
    if is_refused:
        expected["err"] += REFUSAL

    arguments = ["-o", sound_name] + (["--picture", picture_name] if picture_name else [])
    code, files = run(arguments)
    wrong = [name for name in files if files[name] != expected[name]]
    assert not wrong, f"{' '.join(arguments)}: the wrong bytes are in {wrong}"
    assert code == (1 if is_refused else 0), f"{' '.join(arguments)}: it exited with {code}"


os.symlink("out", "link")
_, apart = run(["-o", "a", "--picture", "b"])
SOUND, PICTURE, STORY = apart["a"], apart["b"], apart["out"]
assert SOUND.startswith(b"RIFF") and PICTURE.startswith(b"<svg") and STORY.startswith(b"A harvest")

for names in itertools.product(
        ["a", "-", "/dev/stdout", "link", "/dev/stderr"],
        [None, "a", "/dev/stdout", "out", "/dev/stderr"]):
    check(*names)
