#!/usr/bin/env python3
"""Runs the built program on a feature film's worth of frames, and checks its whole answer."""
import os
import random
import subprocess

SHOTS, LENGTH, MACHINES, WIDTH, HEIGHT = 1000, 150, 200, 16, 9
rng = random.Random(1)
expected = []

with open("night", "w") as night:
    for shot in range(SHOTS):
        # A slow pan over a textured set. Only the frames of machine 7 have a black tile.
        scenery = [[str(rng.randint(90, 100)) for _ in range(WIDTH + LENGTH)] for _ in range(HEIGHT)]
        night.write(f"shot s{shot} 0-{LENGTH - 1}\n")
        faulty = []
        for frame in range(LENGTH):
            machine = (shot * LENGTH + frame) % MACHINES
            rows = [row[frame:frame + WIDTH] for row in scenery]
            if machine == 7:
                rows[4][5] = "0"
                faulty.append(str(frame))
            grid = "/".join(",".join(row) for row in rows)
            night.write(f"frame s{shot} {frame} node{machine} 1 2027-01-08T01:00:00Z {grid}\n")
        if faulty:
            expected.append(f"s{shot} {','.join(faulty)}")

    # A range costs nothing, however long it is.
    night.write("shot endless 0-2147483647\n")
    expected.append("endless 0-2147483647")


def run(*options):
    done = subprocess.run([os.environ["PROGRAM"], *options, "night"], capture_output=True, text=True)
    assert (done.returncode, done.stderr) == (1, ""), (done.returncode, done.stderr)
    return done.stdout


assert run("--ranges").splitlines() == expected
suspects = run().split("Suspect machines:\n")[1]
assert suspects == (
    "  node7  750 of 750 faulty, against 0 of 111,750 by the others on 750 shared shots\n"
), suspects
