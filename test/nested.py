#!/usr/bin/env python3
# Runs the built program, $PROGRAM, on nested cloth of a real size, and on the widest ranges.
import resource

from helpers import fabric, save

WIDTH, HEIGHT = 1500, 1900
WIDEST = "-s -1000000000..1000000000"


def bar(width, color):
    return (bytes([color]) * width).center(WIDTH, b"\0")


widths = [2 + 2 * (min(y, HEIGHT - 1 - y) * WIDTH // HEIGHT) for y in range(HEIGHT)]
diamond = [bar(width, 1 + y % 5) for y, width in enumerate(widths)]
save("diamond.pgm", WIDTH, b"".join(diamond))
assert fabric("build diamond.pgm -c 12800 --height 32000 -a half-drop -s -1400..0 -o cloth.pgm") == (
    0, b"", ["half-drop, 16 columns, spacing -700, row spacing 0, 12800 x 32000 pixels"])

# The cloth has 400 MB of pixels, and this counts in kilobytes.
assert resource.getrusage(resource.RUSAGE_CHILDREN).ru_maxrss < 100_000

# Each row has a diamond's line from every column, and the last one's overhang is at the join.
with open("cloth.pgm", "rb") as cloth:
    assert cloth.read(19) == b"P5\n12800 32000\n255\n"
    for y in range(32000):
        even = diamond[y % HEIGHT].ljust(1600, b"\0")
        odd = diamond[(y - HEIGHT // 2) % HEIGHT].ljust(1600, b"\0")
        repeat = int.from_bytes(even, "big") + int.from_bytes(odd[800:] + odd[:800], "big")
        assert cloth.read(12800) == repeat.to_bytes(1600, "big") * 8, y
    assert cloth.read() == b""

# Only the last line of this one meets anything, so each spacing is slow to rule out.
save("tee.pgm", WIDTH, bar(20, 1) * (HEIGHT - 1) + bar(WIDTH, 2))
assert fabric("build tee.pgm -c 12800 --height 32000 -a mirror-both -s -1400..0") == (1, b"", [
    "fabric: mirror-both closes around 12800 pixels with spacing -220, but ink meets at x 0, y 1899 of the motif",
    "nearest smaller circumference: 12000, with spacing 0",
    "nearest larger circumference: 15000, with spacing 0",
])

# Rows that nest may work at wide spacings, or at none at all.
code, table, _ = fabric(f"spacings diamond.pgm -c 12800 -a brick {WIDEST} --row-spacing -900")
spacings = [line.split()[0] for line in table.decode().splitlines()[1:]]
assert (code, spacings) == (0, ["100", "1060", "1700", "4900", "11300"])
assert fabric(f"spacings diamond.pgm -c 12800 {WIDEST} --row-spacing -900") == (1, b"", [
    "fabric: straight closes around 12800 pixels with spacing 11300, but ink meets at x 749, y 0 of the motif",
    "nearest smaller circumference: none",
    "nearest larger circumference: none",
])
