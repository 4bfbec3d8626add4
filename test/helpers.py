# What the scripts share. Each script starts in an empty folder, with the built program in $PROGRAM.
import collections
import os
import pathlib
import subprocess

Run = collections.namedtuple("Run", ["code", "output", "messages"])


def fabric(command, timeout=20, **options):
    """Returns the exit code, standard output's bytes and standard error's lines. `options` are subprocess.run's."""
    streams = {"stdout": subprocess.PIPE, "stderr": subprocess.PIPE}
    run = subprocess.run([os.environ["PROGRAM"], *command.split()], timeout=timeout, **(streams | options))
    return Run(run.returncode, run.stdout, (run.stderr or b"").decode().splitlines())


def save(name, width, pixels):
    """Saves these pixels, which go row by row, as a PGM."""
    with open(name, "wb") as file:
        file.write(b"P5\n%d %d\n255\n" % (width, len(pixels) // width) + pixels)


def read(name):
    return pathlib.Path(name).read_bytes()


def contents(folder="."):
    """Returns the bytes of each file in or below the folder, by its path from there."""
    paths = pathlib.Path(folder).rglob("*")
    return {str(path.relative_to(folder)): read(path) for path in paths if not path.is_dir()}
