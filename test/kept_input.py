#!/usr/bin/env python3
# Runs the built program, $PROGRAM, with each way to give it a file, and each way to send what it
# writes back to that file. The simulated machine has no redirections.
import itertools
import os
import subprocess

from helpers import contents, fabric

ART = b"# headings\n1 2 1 2\n1 2 1 2\n"

# What's typed for the input, how standard input is opened, and how much of it is read first.
INPUTS = [("art-2", "rb", 0), ("link", "rb", 0), ("/dev/stdin", "rb", 0)] + list(
    itertools.product(["-"], ["rb", "r+b", "a+b"], [0, 1, 11, 19]))

# The command, and the stream that goes to a file. In each, `{}` is the name of the file that's written.
OUTPUTS = [
    ("build -c 8 -o {}-2", None),
    ("build -c 8 -o {} --screens", None),
    ("recover -o {}-2", None),
    *itertools.product(["build -c 8", "recover", "spacings -c 8"], ["stdout", "stderr"]),
    ("build -c 8 -o /dev/stdout", "stdout"),
]


def run(source, command, stream, target):
    """Returns the exit code, and the files that have changed."""
    typed, mode, offset = source
    for name in os.listdir():
        os.remove(name)
    for name in ["art-2", "other-2"]:
        with open(name, "wb") as file:
            file.write(ART)
    os.symlink("art-2", "link")
    before = contents()
    with open("art-2", mode, buffering=0) as stdin, open(f"{target}-2" if stream else os.devnull, "ab") as file:
        stdin.seek(offset)
        streams = {name: file if name == stream else subprocess.DEVNULL for name in ["stdout", "stderr"]}
        code = fabric(f"{command.format(target)} {typed}", stdin=stdin, **streams).code
    return code, {name for name, _ in before.items() ^ contents().items()}


harmed = []
for source, (command, stream) in itertools.product(INPUTS, OUTPUTS):
    # After just the #, the headings are no comment, so that run is refused whatever it writes.
    code, changed = run(source, command, stream, "other")
    assert code == (2 if source[2] == 1 else 0) and changed <= {"other-1", "other-2"}, (source, command, stream)
    if run(source, command, stream, "art") != (2, set()):
        harmed.append((source, command, stream))
assert not harmed, f"{len(harmed)} runs weren't refused, from {harmed[0]} to {harmed[-1]}"

# A terminal is both read and written, and holds nothing to lose.
keyboard, terminal = os.openpty()
os.write(keyboard, b"1 2\n" + b"\4" * 4)
assert fabric("build - -c 4", stdin=terminal, stdout=terminal, stderr=terminal).code == 0

# There's no telling where a pipe comes from.
assert fabric("build - -c 4 -o art-2", input=ART).code == 0
assert contents()["art-2"] == b"1 2 1 2\n1 2 1 2\n"
