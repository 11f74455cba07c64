#!/usr/bin/env python3
"""Checks that a few frames with a fine grid are answered quickly, however far apart they are."""
import os
import random
import subprocess

WIDTH, HEIGHT = 64, 36


def check(frames):
    """Each frame is a number, how much its light is turned up, and the same for one corner."""
    listing = f"shot a 0-{frames[-1][0]}\n"
    for number, light, corner in frames:
        rows = [[60 + (7 * x + 3 * y) % 50 + light for x in range(WIDTH)] for y in range(HEIGHT)]
        rows[-1][-1] += corner
        grid = "/".join(",".join(map(str, row)) for row in rows)
        listing += f"frame a {number} ash 1 2027-01-08T01:00:00Z {grid}\n"
    print(frames)
    done = subprocess.run(
        [os.environ["PROGRAM"]], input=listing, capture_output=True, text=True, timeout=20
    )
    assert done.returncode in (0, 1) and done.stderr == "", (done.returncode, done.stderr)


check([(41 * at, light, 0) for at, light in enumerate([0, 100, 101, 0, 100, 130, 0, 1, 100])])

# The frames between two pictures are missing, or else they repeat the first.
rng = random.Random(1)
for _ in range(40):
    frames, number, is_repeated = [], 0, rng.random() < 0.3
    for _ in range(8):
        look = rng.choice([0, 1, 30, 60, 100, 101]), rng.choice([0, 0, 40])
        length = rng.choice([1, 3, 5, 20, 40])
        frames += [(number + at, *look) for at in range(length if is_repeated else 1)]
        number += length
    check(frames)
