#!/usr/bin/env python3
# Runs the built program, $PROGRAM, on large motifs that nest, and that have to be refused promptly.
import os
import subprocess


def save(width, height, row):
    with open("motif.pgm", "wb") as file:
        file.write(b"P5\n%d %d\n255\n" % (width, height) + b"".join(map(row, range(height))))


def refusal(command):
    run = subprocess.run([os.environ["PROGRAM"], *command.split(), "motif.pgm"], capture_output=True, text=True,
                         timeout=20)
    assert (run.returncode, run.stdout) == (1, ""), command
    reason, smaller, larger = run.stderr.splitlines()
    return [reason.removeprefix("fabric: "), smaller.removeprefix("nearest smaller circumference: "),
            larger.removeprefix("nearest larger circumference: ")]


def line(width, height):
    save(width, height, lambda y: (b"\0" * (y * (width - 10) // (height - 1)) + b"\1" * 10).ljust(width, b"\0"))


# Nearly every spacing is clear, and it takes a look at every row to be sure of one.
line(2200, 8000)
options = "-c 12800 -a third-drop --row-spacing -7949"
assert refusal(f"spacings {options}") == [
    "third-drop doesn't close around 12800 pixels with spacing 0..1000000000",
    "12798, with spacing 2066", "12801, with spacing 2067"]
assert refusal(f"build {options} -s 0..400") == [
    "third-drop doesn't close around 12800 pixels with spacing 0..400", "7800, with spacing 400", "13200, with spacing 0"]
line(3300, 8000)
assert refusal("spacings -c 12801 -a mirror --row-spacing -7950") == [
    "mirror doesn't close around 12801 pixels with spacing 0..1000000000",
    "12800, with spacing 3100", "12802, with spacing 3101"]
