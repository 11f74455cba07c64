#!/usr/bin/env python3
"""Checks that a few frames with a fine grid are answered quickly, however far apart they are."""
import os
import subprocess

WIDTH, HEIGHT = 64, 36


def check(frames):
    """Each frame is a number, and how much its light is turned up."""
    listing = f"shot a 0-{frames[-1][0]}\n"
    for number, light in frames:
        rows = [[60 + (7 * x + 3 * y) % 50 + light for x in range(WIDTH)] for y in range(HEIGHT)]
        grid = "/".join(",".join(map(str, row)) for row in rows)
        listing += f"frame a {number} ash 1 2027-01-08T01:00:00Z {grid}\n"
    print(frames)
    done = subprocess.run(
        [os.environ["PROGRAM"]], input=listing, capture_output=True, text=True, timeout=20
    )
    assert done.returncode in (0, 1) and done.stderr == "", (done.returncode, done.stderr)


check([(41 * at, light) for at, light in enumerate([0, 100, 101, 0, 100, 130, 0, 1, 100])])
