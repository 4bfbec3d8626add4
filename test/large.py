#!/usr/bin/env python3
# Runs the built program, $PROGRAM, on cylinders of a real size, and on artwork that's slow to search.
import random

from helpers import fabric, read, save

random.seed(1)


def succeed(command, **options):
    run = fabric(command, timeout=50, **options)
    assert run.code == 0, run.messages
    return run


def recover(artwork):
    """Recovers found.pgm, checks that it rebuilds the artwork, and returns the summary."""
    summary, command = succeed(f"recover {artwork} -o found.pgm").messages
    succeed(f"build found.pgm {command.split('MOTIF')[1]} -o rebuilt{artwork[-4:]}")
    assert read("rebuilt" + artwork[-4:]) == read(artwork), summary
    return summary


def one_dot_in_each_line(columns):
    side = len(columns)
    pixels = bytearray(side * side)
    for y, x in enumerate(columns):
        pixels[y * side + x] = 1
    save("dots.pgm", side, pixels)
    return "dots.pgm"


# A cylinder that's 64 cm around and 160 cm long, at 10 pixels to the millimeter.
side = 791
motif = random.randbytes(side * side)
save("motif.pgm", side, motif)
for name in ["half-drop", "mirror-both", "quarter-turn"]:
    succeed(f"build motif.pgm -c 6400 --height 16000 -s 0..20 -a {name} -o cloth.pgm")
    assert recover("cloth.pgm").startswith(f"{name}, motif {side} x {side},")
    assert read("found.pgm") == read("motif.pgm")

# The optimized kernels give the pixels that Python does: the second copy is turned clockwise.
cloth = read("cloth.pgm")[-6400 * 16000:]
for y in range(side):
    assert cloth[y * 6400 + 800:y * 6400 + 800 + side] == motif[y::side][::-1]

succeed("build motif.pgm -c 6400 --height 2000 -s 9 -a brick -o cloth.txt")
assert recover("cloth.txt") == f"brick, motif {side} x {side}, repeat 800 x 1600"

# Flat shapes are kept as runs. This cloth is drawn here, so it doesn't depend on how they're packed.
wedge = [(b"\1" * (y + 1) + b"\13" * (y // 3 + 5)).ljust(1599, b"\0") + b"\2" for y in range(1000)]
cloth = bytearray(b"".join((row + row[::-1]) * 4 for row in wedge) * 8)
save("flat.pgm", 12800, cloth)
assert recover("flat.pgm") == "mirror, motif 1600 x 1000, repeat 3200 x 1000"
assert succeed("recover - --format pgm", input=read("flat.pgm")).output == read("found.pgm")

succeed("build flat.pgm -c 12800 --height 1000 -o flat.txt")
for y, line in enumerate(read("flat.txt").splitlines()):
    assert line == " ".join(map(str, cloth[y * 12800:(y + 1) * 12800])).encode()
assert recover("flat.txt") == "mirror, motif 1600 x 1000, repeat 3200 x 1000"

cloth[5] = cloth[4000 * 12800 + 7000] = cloth[-9] = 12
save("strays.pgm", 12800, cloth)
assert recover("strays.pgm").endswith("repeat 12800 x 8000")

# These are the widest row that can be kept as runs, and the narrowest that's too wide.
for width in [2**24 - 1, 2**24]:
    save("wide.pgm", width, bytes(width - 1) + b"\7")
    succeed(f"build wide.pgm -c {width} -o cloth.pgm")
    assert read("cloth.pgm") == read("wide.pgm")

save("noise.pgm", 6400, random.randbytes(6400 * 4000))
assert recover("noise.pgm") == "straight, motif 6400 x 4000, repeat 6400 x 4000"

# In these, every row and column has the same signature, so any pixel might be a center of symmetry.
assert recover(one_dot_in_each_line(random.sample(range(3000), 3000))).startswith("straight,")
flawed_twill = [*range(700), 701, 700, *range(702, 3000)]
assert "turn," in recover(one_dot_in_each_line(flawed_twill))
