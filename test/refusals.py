#!/usr/bin/env python3
# Runs the built program, $PROGRAM, on large motifs that nest, and that have to be refused promptly.
from helpers import fabric, save


def refusal(command):
    run = fabric(f"{command} motif.pgm")
    assert (run.code, run.output) == (1, b""), command
    reason, smaller, larger = run.messages
    return [reason.removeprefix("fabric: "), smaller.removeprefix("nearest smaller circumference: "),
            larger.removeprefix("nearest larger circumference: ")]


def line(width, height):
    rows = ((b"\0" * (y * (width - 10) // (height - 1)) + b"\1" * 10).ljust(width, b"\0") for y in range(height))
    save("motif.pgm", width, b"".join(rows))


# Nearly every spacing is clear, and it takes a look at every row to be sure of one.
line(2200, 8000)
options = "-c 12800 -a third-drop --row-spacing -7949"
assert refusal(f"spacings {options}") == [
    "third-drop doesn't close around 12800 pixels with spacing 0..1000000000",
    "12798, with spacing 2066", "12801, with spacing 2067"]
assert refusal(f"build {options} -s 0..400") == [
    "third-drop doesn't close around 12800 pixels with spacing 0..400", "7800, with spacing 400", "13200, with spacing 0"]
line(3300, 8000)
assert refusal("spacings -c 12801 -a mirror --row-spacing -7950") == [
    "mirror doesn't close around 12801 pixels with spacing 0..1000000000",
    "12800, with spacing 3100", "12802, with spacing 3101"]


def disc(width, height, dots, rows):
    """Saves a disc that's filled with `dots`, slanting by half their period. `rows` take the place of its own."""
    def row(y):
        half = int(max(0, (width // 2 - 10) ** 2 - (y - height // 2) ** 2) ** 0.5)
        shift = (y * (len(dots) // 2) - half) % len(dots)
        return rows.get(y) or (dots * (width // len(dots) + 2))[shift:][:2 * half].center(width, b"\0")
    save("motif.pgm", width, b"".join(map(row, range(height))))


# At every odd step the dots fit between each other, and only the base meets.
SOLID = b"\1" * 6000
meets = "straight closes around 12800 pixels with spacing -2800, but ink meets at x 1399, y 1475 of the motif"
disc(6000, 8000, b"\1\0", {y: SOLID for y in range(7900, 8000)})
for low in [-5600, -2800]:
    assert refusal(f"build -c 12800 -s {low}..0") == [meets, "12000, with spacing 0", "18000, with spacing 0"]
disc(6000, 8000, b"\1\0", {})
assert refusal("build -c 12800 -s -5600..0") == [meets, "12796, with spacing -2801", "12801, with spacing -1733"]


def specks(places):
    row = bytearray(6000)
    for x in places:
        row[x] = 1
    return bytes(row)


# So it goes for any texture, wherever the rows are that meet: in one place, in two that take turns
# from one step to the next, or in one that moves with the step. Combs and a wedge only stop the odd
# steps, so the dots have to stop the rest.
TEXTURES = [b"\1\0", b"\1\0\0\0", b"\1\1\0\0\0\0", b"\1" * 4 + b"\0" * 16]
combs = {0: specks([0, *range(1, 6000, 4)]), 7999: specks([0, *range(3, 6000, 4)])}
wedge = {5000 + y: specks([0, 2 * y + 1]) for y in range(3000)}
bars = [(dots, {y: SOLID}) for dots in TEXTURES for y in [5000, 7999]]
for dots, rows in bars + [(b"\1\0", combs), (b"\1\0", wedge)]:
    disc(6000, 8000, dots, rows)
    assert refusal("spacings -c 12803 -s -5600..-100")[1:] == ["none", "none"], (dots, min(rows))
