#!/usr/bin/env python3
# Runs the built program, $PROGRAM, on screens of a real size, and on a disk that fills up.
import os
import resource

from helpers import contents, fabric, save

# A diamond in two inks, which nests. Its screens go outside the working folder.
widths = [2 + 2 * (min(y, 1899 - y) * 1500 // 1900) for y in range(1900)]
os.mkdir("work")
os.chdir("work")
rows = [(b"\1" * (width // 2) + b"\14" * (width // 2)).center(1500, b"\0") for width in widths]
save("diamond.pgm", 1500, b"".join(rows))
build = "build diamond.pgm -c 12800 --height 32000 -a half-drop -s -1400..0 -o ../rose.pgm"
assert fabric(build + " --screens", timeout=50) == (0, b"", [
    "half-drop, 16 columns, spacing -700, row spacing 0, 12800 x 32000 pixels",
    "color 1: ../rose-1.pgm",
    "color 12: ../rose-12.pgm",
])
assert sorted(os.listdir("..")) == ["rose-1.pgm", "rose-12.pgm", "work"]

# Each screen has 400 MB of pixels, and this counts in kilobytes.
assert resource.getrusage(resource.RUSAGE_CHILDREN).ru_maxrss < 100_000

assert fabric(build, timeout=50)[:2] == (0, b"")
for ink in [1, 12]:
    film = bytes(0 if color == ink else 255 for color in range(256))
    with open("../rose.pgm", "rb") as cloth, open(f"../rose-{ink}.pgm", "rb") as screen:
        assert screen.read(19) == cloth.read(19)
        while piece := cloth.read(1 << 20):
            assert screen.read(len(piece)) == piece.translate(film)
        assert screen.read() == b""

# A motif can have 255 inks.
os.mkdir("all")
save("all.pgm", 256, bytes(range(256)))
code, output, report = fabric("build all.pgm -c 256 --ground 7 -o all/ink.pgm --screens", timeout=50)
inks = [color for color in range(256) if color != 7]
assert (code, output, report[1:]) == (0, b"", [f"color {ink}: all/ink-{ink}.pgm" for ink in inks])
assert contents("all") == {f"ink-{ink}.pgm": b"P5\n256 1\n255\n" + (b"\xff" * ink + b"\0").ljust(256, b"\xff") for ink in inks}

# As text, the first ink's screen is mostly 0 and fits. The second is mostly 255, and doesn't.
os.mkdir("job")
save("dot.pgm", 100, b"\1" * 99 + b"\2")
assert fabric("build dot.pgm -c 100 -o job/dot --screens")[:2] == (0, b"")
before = contents("job")
run = fabric("build dot.pgm -c 10000 -o job/dot --screens",
             preexec_fn=lambda: resource.setrlimit(resource.RLIMIT_FSIZE, (30_000, 30_000)))
assert run == (3, b"", ["fabric: job/dot-2: it's too large"])
assert contents("job") == before
