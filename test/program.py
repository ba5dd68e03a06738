"""Runs the built program, and reads the lists in examples/."""
import os
import pathlib
import subprocess


def run(lines, *options):
    """Runs it on a list of patches that it has to accept."""
    listing = "".join(f"{line}\n" for line in lines).encode()
    done = subprocess.run([os.environ["PROGRAM"], "-", *options], input=listing, capture_output=True)
    assert done.returncode == 0, done.stderr
    return done


def example(file):
    lines = (pathlib.Path(__file__).parent.parent / "examples" / file).read_text().splitlines()
    return [sides for sides in (tuple(line.partition("#")[0].split()) for line in lines) if sides]
