#!/usr/bin/env python3
# Runs the built program, $PROGRAM, on cylinders of a real size, and on artwork that's slow to search.
import os
import random
import subprocess

random.seed(1)


def fabric(*arguments):
    run = subprocess.run([os.environ["PROGRAM"], *arguments], capture_output=True, text=True, timeout=50)
    assert run.returncode == 0, run.stderr
    return run.stderr


def save(name, width, height, pixels):
    with open(name, "wb") as file:
        file.write(b"P5\n%d %d\n255\n" % (width, height) + pixels)


def read(name):
    with open(name, "rb") as file:
        return file.read()


def recover(artwork):
    """Recovers found.pgm, checks that it rebuilds the artwork, and returns the summary."""
    summary, command = fabric("recover", artwork, "-o", "found.pgm").splitlines()
    fabric("build", "found.pgm", *command.split("MOTIF")[1].split(), "-o", "rebuilt" + artwork[-4:])
    assert read("rebuilt" + artwork[-4:]) == read(artwork), summary
    return summary


def one_dot_in_each_line(columns):
    side = len(columns)
    pixels = bytearray(side * side)
    for y, x in enumerate(columns):
        pixels[y * side + x] = 1
    save("dots.pgm", side, side, pixels)
    return "dots.pgm"


# A cylinder that's 64 cm around and 160 cm long, at 10 pixels to the millimeter.
side = 791
motif = random.randbytes(side * side)
save("motif.pgm", side, side, motif)
for name in ["half-drop", "mirror-both", "quarter-turn"]:
    fabric("build", "motif.pgm", "-c", "6400", "--height", "16000", "-s", "0..20", "-a", name, "-o", "cloth.pgm")
    assert recover("cloth.pgm").startswith(f"{name}, motif {side} x {side},")
    assert read("found.pgm") == read("motif.pgm")

# The optimized kernels give the pixels that Python does: the second copy is turned clockwise.
cloth = read("cloth.pgm")[-6400 * 16000:]
for y in range(side):
    assert cloth[y * 6400 + 800:y * 6400 + 800 + side] == motif[y::side][::-1]

fabric("build", "motif.pgm", "-c", "6400", "--height", "2000", "-s", "9", "-a", "brick", "-o", "cloth.txt")
assert recover("cloth.txt") == f"brick, motif {side} x {side}, repeat 800 x 1600"

# Flat shapes are kept as runs. This cloth is drawn here, so it doesn't depend on how they're packed.
wedge = [(b"\1" * (y + 1) + b"\13" * (y // 3 + 5)).ljust(1599, b"\0") + b"\2" for y in range(1000)]
cloth = bytearray(b"".join((row + row[::-1]) * 4 for row in wedge) * 8)
save("flat.pgm", 12800, 8000, cloth)
assert recover("flat.pgm") == "mirror, motif 1600 x 1000, repeat 3200 x 1000"
piped = subprocess.run([os.environ["PROGRAM"], "recover", "-", "--format", "pgm"],
                       input=read("flat.pgm"), capture_output=True, timeout=50)
assert piped.stdout == read("found.pgm")

fabric("build", "flat.pgm", "-c", "12800", "--height", "1000", "-o", "flat.txt")
for y, line in enumerate(read("flat.txt").splitlines()):
    assert line == " ".join(map(str, cloth[y * 12800:(y + 1) * 12800])).encode()
assert recover("flat.txt") == "mirror, motif 1600 x 1000, repeat 3200 x 1000"

cloth[5] = cloth[4000 * 12800 + 7000] = cloth[-9] = 12
save("strays.pgm", 12800, 8000, cloth)
assert recover("strays.pgm").endswith("repeat 12800 x 8000")

# These are the widest row that can be kept as runs, and the narrowest that's too wide.
for width in [2**24 - 1, 2**24]:
    save("wide.pgm", width, 1, bytes(width - 1) + b"\7")
    fabric("build", "wide.pgm", "-c", str(width), "-o", "cloth.pgm")
    assert read("cloth.pgm") == read("wide.pgm")

save("noise.pgm", 6400, 4000, random.randbytes(6400 * 4000))
assert recover("noise.pgm") == "straight, motif 6400 x 4000, repeat 6400 x 4000"

# In these, every row and column has the same signature, so any pixel might be a center of symmetry.
assert recover(one_dot_in_each_line(random.sample(range(3000), 3000))).startswith("straight,")
flawed_twill = [*range(700), 701, 700, *range(702, 3000)]
assert "turn," in recover(one_dot_in_each_line(flawed_twill))
