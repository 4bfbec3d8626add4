#!/usr/bin/env python3
"""Times builds of fabric on a mill's collection, and checks that they all write the same.

usage: collection.py SCRATCH_FOLDER PROGRAM...
"""
import collections
import math
import os
import random
import subprocess
import sys
import time
import zlib

CIRCUMFERENCE, HEIGHT = 12_800, 32_000

# The arrangement, the motif's size, the format, and what else is recovered.
DESIGNS = [
    ("straight", 3000, 3000, "pgm", "strays"),
    ("half-drop", 1500, 2100, "pgm", "swatch"),
    ("third-drop", 700, 900, "pgm", None),
    ("quarter-drop", 2900, 2400, "pgm", None),
    ("brick", 600, 450, "txt", None),
    ("mirror", 200, 260, "pgm", None),
    ("mirror-rows", 2400, 1800, "pgm", None),
    ("half-turn", 1200, 1600, "txt", None),
    ("half-drop-mirror", 380, 520, "pgm", "strays"),
    ("half-drop-turn", 1000, 1300, "pgm", None),
    ("mirror-both", 760, 1100, "pgm", "swatch"),
    ("quarter-turn", 2800, 3000, "pgm", None),
]


def draw_motif(name, width, height, rng):
    """Saves ovals, diamonds and boxes in eleven colors on a plain ground."""
    pixels = bytearray(width * height)
    outlines = [lambda t: math.sqrt(1 - t * t), lambda t: 1 - abs(t), lambda t: 1]
    for _ in range(60):
        rx, ry = (rng.randint(side // 40, side // 7) for side in (width, height))
        cx, cy = rng.randint(rx, width - rx), rng.randint(ry, height - ry)
        color, outline = bytes([rng.randint(1, 11)]), rng.choice(outlines)
        for y in range(cy - ry, cy + ry):
            half = int(rx * outline((y - cy) / ry))
            pixels[y * width + cx - half:y * width + cx + half] = color * (2 * half)
    with open(name, "wb") as file:
        if name.endswith("pgm"):
            file.write(b"P5\n%d %d\n255\n" % (width, height) + pixels)
        else:
            for y in range(height):
                file.write(" ".join(map(str, pixels[y * width:(y + 1) * width])).encode() + b"\n")


def cut_swatch(circumference):
    left, top, width, height = 517, 333, 9_001, 11_003
    with open("cloth.pgm", "rb") as cloth, open("swatch.pgm", "wb") as swatch:
        swatch.write(b"P5\n%d %d\n255\n" % (width, height))
        for y in range(top, top + height):
            cloth.seek((y - HEIGHT) * circumference + left, os.SEEK_END)
            swatch.write(cloth.read(width))
        os.fsync(swatch)


def add_strays(circumference, rng):
    with open("cloth.pgm", "r+b") as cloth:
        for _ in range(5):
            cloth.seek(-rng.randint(1, circumference * HEIGHT), os.SEEK_END)
            cloth.write(b"\x0c")


def checksum(name):
    total = 0
    with open(name, "rb") as file:
        while piece := file.read(1 << 20):
            total = zlib.crc32(piece, total)
    return total


def run(job, design, *arguments, out=None):
    line, answers = f"{job:14}{design:18}", set()
    for program in programs:
        if out and os.path.exists(out):
            os.remove(out)
            os.sync()
        start = time.perf_counter()
        child = subprocess.Popen([program, *arguments, *(["-o", out] if out else [])],
                                 stdout=subprocess.PIPE, stderr=subprocess.STDOUT)
        printed = child.stdout.read()
        _, status, usage = os.wait4(child.pid, 0)
        seconds = time.perf_counter() - start
        answers.add((status, printed, out and checksum(out)))
        for key in (job, "all"):
            totals[key][program] += seconds
        # The peak is never less than this script's own, which the child starts as a copy of.
        line += f"{seconds:9.3f} s{usage.ru_maxrss / 1024:6.0f} MB"
    print(line, flush=True)
    assert len(answers) == 1, answers


programs = [os.path.abspath(program) for program in sys.argv[2:]]
totals = collections.defaultdict(collections.Counter)
os.chdir(sys.argv[1])
for design, width, height, kind, extra in DESIGNS:
    rng = random.Random(design)
    motif, cloth = f"{design}.{kind}", f"cloth.{kind}"
    if not os.path.exists(motif):
        draw_motif(motif, width, height, rng)
    run("spacings", design, "spacings", motif, "-c", str(CIRCUMFERENCE), "-a", design)

    # Three columns never close around 12,800, so that design takes the nearest cylinder.
    circumference = CIRCUMFERENCE + (design == "third-drop")
    run(f"build {kind}", design, "build", motif, "-c", str(circumference), "--height", str(HEIGHT),
        "-a", design, "-s", "0..4000", out=cloth)
    run(f"recover {kind}", design, "recover", cloth, out=f"found.{kind}")
    if extra == "swatch":
        cut_swatch(circumference)
        run("swatch", design, "recover", "swatch.pgm", "--swatch", out="found.pgm")
    if extra == "strays":
        add_strays(circumference, rng)
        run("strays", design, "recover", cloth, out="found.pgm")
    os.remove(cloth)

for job in sorted(totals, key=lambda job: job == "all"):
    print(f"{job:32}" + "".join(f"{totals[job][program]:9.3f} s{'':9}" for program in programs))
