#!/usr/bin/env python3
# Runs the built program, $PROGRAM, with each way to give it a file, and each way to send what it
# writes back to that file. The simulated machine has no redirections.
import itertools
import os
import pathlib
import subprocess

from helpers import contents, fabric, read

ART = b"# headings\n1 2 1 2\n1 2 1 2\n"

# What's typed for the input, how standard input is opened, and how much of it is read first.
INPUTS = [("art-2", "rb", 0), ("soft-2", "rb", 0), ("/dev/stdin", "rb", 0),
          *itertools.product(["-"], ["rb", "r+b", "a+b"], [0, 1, 11, 19])]

PRINTING = ["build -c 8", "recover", "spacings -c 8"]

# The command, the stream that goes to a file, and the complaint if that file is the input. The file
# that's written is `{}-2`.
OUTPUTS = [
    ("build -c 8 -o {}-2", None, "--out names the input file"),
    ("build -c 8 -o {} --screens", None, "the screen {}-2 would replace the input file"),
    ("recover -o {}-2", None, "--out names the input file"),
    ("build -c 8 -o /dev/stdout", "stdout", "--out names the input file"),
    *[(command, "stdout", "standard output goes to the input file") for command in PRINTING],
    *[(command, "stderr", None) for command in PRINTING],
]

# With -2 after it, each of these is the input.
ALIASES = ["art", "hard", "soft", "job/soft"]


def reset_files():
    for name in contents():
        os.remove(name)
    os.makedirs("job", exist_ok=True)
    for name in ["art-2", "other-2"]:
        pathlib.Path(name).write_bytes(ART)
    os.link("art-2", "hard-2")
    os.symlink("art-2", "soft-2")
    os.symlink("../art-2", "job/soft-2")


def run(source, command, stream, target):
    """Returns the exit code, the messages, and the files that have changed."""
    typed, mode, offset = source
    reset_files()
    before = contents()
    with open("art-2", mode, buffering=0) as stdin, open(f"{target}-2" if stream else os.devnull, "ab") as file:
        stdin.seek(offset)
        streams = {"stdout": subprocess.DEVNULL} | ({stream: file} if stream else {})
        code, _, messages = fabric(f"{command.format(target)} {typed}", stdin=stdin, **streams)
    return code, messages, {name for name, _ in before.items() ^ contents().items()}


for source, (command, stream, complaint) in itertools.product(INPUTS, OUTPUTS):
    # After just the #, the headings are no comment, so that run is refused whatever it writes.
    is_damaged = source[2] == 1
    code, _, changed = run(source, command, stream, "other")
    assert code == (2 if is_damaged else 0) and changed <= {"other-1", "other-2"}, (source, command, stream)
    for alias in ALIASES:
        code, messages, changed = run(source, command, stream, alias)
        assert (code, changed) == (2, set()), (source, command, stream, alias)
        if complaint and not is_damaged:
            assert messages == [f"fabric: {complaint.format(alias)}"], (source, command, stream, alias)

# Any other file is really replaced.
assert run(("-", "rb", 0), "build -c 8 -o {}-2", None, "other")[0] == 0
assert read("other-2") == b"1 2 1 2 1 2 1 2\n" * 2

# The shell may have read past headings that the program would refuse.
pathlib.Path("art.csv").write_bytes(b"a,b,c,d\n1,2,1,2\n1,2,1,2\n")
before = contents()
with open("art.csv", "rb", buffering=0) as stdin:
    stdin.readline()
    assert fabric("recover - -o art.csv", stdin=stdin) == (2, b"", ["fabric: --out names the input file"])
assert contents() == before

# An input isn't cleared for having a draft's name, even if it's read by another.
for draft, options in [(".fabric-saving~0", "--screens"), (".x.txt.ab8af240ffd029a1.saving~", "")]:
    reset_files()
    pathlib.Path(draft).write_bytes(ART)
    os.symlink(draft, "link")
    for typed in [draft, "link", "-"]:
        with open("link", "rb") as stdin:
            code, _, messages = fabric(f"build {typed} -c 8 -o x.txt {options}", stdin=stdin)
        assert code == 2 and "the name of a hidden draft" in messages[0] and read(draft) == ART, (draft, typed)

# A terminal is both read and written, and holds nothing to lose.
keyboard, terminal = os.openpty()
os.write(keyboard, b"1 2\n" + b"\4" * 4)
assert fabric("build - -c 4", stdin=terminal, stdout=terminal, stderr=terminal).code == 0

# There's no telling where a pipe comes from.
assert fabric("build - -c 4 -o art-2", input=ART).code == 0
assert read("art-2") == b"1 2 1 2\n1 2 1 2\n"
