#!/usr/bin/env python3
"""Runs the built program on a film's worth of chunks, before and after the crew has marked them."""
import os
import random
import subprocess

SHOTS, CHUNK, CHUNKS, MACHINES, WIDTH, HEIGHT = 1000, 30, 5, 41, 16, 9
LENGTH = CHUNK * CHUNKS
rng = random.Random(1)
night, marks, dark, doubted = [], [], [], []

for shot in range(SHOTS):
    # A slow pan over a textured set. Machine 7 is a quarter too dark, and machine 20 looks fine.
    scenery = [[rng.randint(90, 100) for _ in range(WIDTH + LENGTH)] for _ in range(HEIGHT)]
    looks = [[[str(value * light // 4) for value in row] for row in scenery] for light in (4, 3)]
    night.append(f"shot s{shot} 0-{LENGTH - 1}\n")
    for chunk in range(CHUNKS):
        machine = (shot * CHUNKS + chunk) % MACHINES
        first, last = chunk * CHUNK, (chunk + 1) * CHUNK - 1
        if machine in (7, 20):
            (dark if machine == 7 else doubted).append(f"s{shot} {first}-{last}")
        for frame in range(first, last + 1):
            grid = "/".join(",".join(row[frame:frame + WIDTH]) for row in looks[machine == 7])
            night.append(f"frame s{shot} {frame} node{machine} 1 2027-01-08T01:00:00Z {grid}\n")
            if machine != 20:
                marks.append(f"approve s{shot} {frame} 2027-01-08T09:00:00Z\n")
    marks.append(f"distrust node{shot} 2027-01-07T00:00:00Z 2027-01-07T23:00:00Z\n")
marks.append("distrust node20 2027-01-08T00:00:00Z 2027-01-08T02:00:00Z\n")


def ranges(lines):
    done = subprocess.run(
        [os.environ["PROGRAM"], "--ranges"], input="".join(lines), capture_output=True, text=True
    )
    assert (done.returncode, done.stderr) == (1, ""), (done.returncode, done.stderr)
    return done.stdout.splitlines()


assert ranges(night) == dark
assert ranges(night + marks) == doubted
