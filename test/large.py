#!/usr/bin/env python3
# Runs the built program, $PROGRAM, on cylinders of a real size, and on artwork that's slow to search.
import os
import random
import subprocess

random.seed(1)


def fabric(*arguments):
    run = subprocess.run([os.environ["PROGRAM"], *arguments], capture_output=True, text=True, timeout=50)
    assert run.returncode == 0, run.stderr
    return run.stderr


def save(name, width, height, pixels):
    with open(name, "wb") as file:
        file.write(b"P5\n%d %d\n255\n" % (width, height) + pixels)


def read(name):
    with open(name, "rb") as file:
        return file.read()


def recover(artwork):
    """Recovers found.pgm, checks that it rebuilds the artwork, and returns the summary."""
    summary, command = fabric("recover", artwork, "-o", "found.pgm").splitlines()
    fabric("build", "found.pgm", *command.split("MOTIF")[1].split(), "-o", "rebuilt" + artwork[-4:])
    assert read("rebuilt" + artwork[-4:]) == read(artwork), summary
    return summary


def one_dot_in_each_line(columns):
    side = len(columns)
    pixels = bytearray(side * side)
    for y, x in enumerate(columns):
        pixels[y * side + x] = 1
    save("dots.pgm", side, side, pixels)
    return "dots.pgm"


# A cylinder that's 64 cm around and 160 cm long, at 10 pixels to the millimeter.
side = 791
motif = random.randbytes(side * side)
save("motif.pgm", side, side, motif)
for name in ["half-drop", "mirror-both", "quarter-turn"]:
    fabric("build", "motif.pgm", "-c", "6400", "--height", "16000", "-s", "0..20", "-a", name, "-o", "cloth.pgm")
    assert recover("cloth.pgm").startswith(f"{name}, motif {side} x {side},")
    assert read("found.pgm") == read("motif.pgm")

# The optimized kernels give the pixels that Python does: the second copy is turned clockwise.
cloth = read("cloth.pgm")[-6400 * 16000:]
for y in range(side):
    assert cloth[y * 6400 + 800:y * 6400 + 800 + side] == motif[y::side][::-1]

fabric("build", "motif.pgm", "-c", "6400", "--height", "2000", "-s", "9", "-a", "brick", "-o", "cloth.txt")
assert recover("cloth.txt") == f"brick, motif {side} x {side}, repeat 800 x 1600"

save("noise.pgm", 6400, 4000, random.randbytes(6400 * 4000))
assert recover("noise.pgm") == "straight, motif 6400 x 4000, repeat 6400 x 4000"

# In these, every row and column has the same signature, so any pixel might be a center of symmetry.
assert recover(one_dot_in_each_line(random.sample(range(3000), 3000))).startswith("straight,")
flawed_twill = [*range(700), 701, 700, *range(702, 3000)]
assert "turn," in recover(one_dot_in_each_line(flawed_twill))
