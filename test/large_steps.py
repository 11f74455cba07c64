#!/usr/bin/env python3
"""Runs the built program on a film's worth of shots with steps, and checks its whole answer."""
import os
import random
import subprocess

SHOTS, LENGTH, WIDTH, HEIGHT, HIGHEST = 1000, 150, 16, 9, 2147483647
rng = random.Random(1)
night, expected = [], []

for shot in range(SHOTS):
    # A slow pan, with one wanted frame missing and one black. A newer full run left the skipped
    # frames, and they're all black.
    step = (2, 10)[shot % 2]
    scenery = [[str(rng.randint(90, 100)) for _ in range(WIDTH + LENGTH)] for _ in range(HEIGHT)]
    dark = "/".join([",".join("0" * WIDTH)] * HEIGHT)
    missing, black = 3 * step, 7 * step
    night.append(f"shot s{shot} 0-{LENGTH - 1} step {step}\n")
    for frame in range(LENGTH):
        grid = "/".join(",".join(row[frame:frame + WIDTH]) for row in scenery)
        if frame % step:
            night.append(f"frame s{shot} {frame} elm 2 2027-01-08T00:00:00Z {dark}\n")
        elif frame != missing:
            shown = dark if frame == black else grid
            night.append(f"frame s{shot} {frame} ash 1 2027-01-08T01:00:00Z {shown}\n")
    expected.append(f"s{shot} {missing},{black}")

# Skipped frames cost nothing, however many there are.
for step in (4096, HIGHEST):
    night.append(f"shot by{step} 0-{HIGHEST} step {step}\n")
    expected.append(f"by{step} " + ",".join(map(str, range(0, HIGHEST + 1, step))))


def run(*options):
    done = subprocess.run(
        [os.environ["PROGRAM"], *options], input="".join(night), capture_output=True, text=True
    )
    assert (done.returncode, done.stderr) == (1, ""), (done.returncode, done.stderr)
    return done.stdout.splitlines()


assert run("--ranges") == expected
report = run()
assert report[0] == "Redo 526,290 of 569,290 frames:", report[0]
assert len(report) == 1 + 526_290, len(report)
