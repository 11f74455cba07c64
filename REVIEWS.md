# Reviews

## 2027-01-09, at 704ab98

Four bugs, all in the picture checks. The listings below come from this Python:

    def shot(grids, machine=lambda n: "ash", extra=""):
        print(f"shot s 1-{len(grids)}\n{extra}")
        for n, grid in enumerate(grids, 1):
            print("frame s", n, machine(n), 1, "2027-01-08T01:00:00Z", grid)

    def row(values): return ",".join(map(str, values))

### 1. A good machine is blamed, and the bad one's frames pass

A car enters a still set just as elm takes over. Oak, which comes next, renders the far corner at 40
and not 100.

    def grid(n):
        car = [170 if 0 <= n - 8 - x < 3 else 100 for x in range(8)]
        return "/".join(map(row, [car, [100] * 8, [100] * 8, [100] * 7 + [40 if n > 16 else 100]]))
    shot([grid(n) for n in range(1, 25)], lambda n: ["ash", "elm", "oak"][(n - 1) // 8])

- **Right:** `s 17-24`, with oak as the suspect. The car is steady motion, so the only sudden change
  is at oak's only handover, and it's in another tile (NOTES.md's rules 1, 2, 4 and 19). Without the
  car, or with one machine's name on every frame, the program says 17-24. Without the bad corner, it
  redoes nothing.
- **Got:** `s 9-16 flicker`, and `elm 8 of 8 faulty`. Oak's frames pass, with nothing worth a look.

In a slow pan where the last of three machines had a black tile, the good one before it also had all
its frames redone, and both were named (1 of 25 drawn shots).

### 2. A flash of four frames passes if its middle two are equal

    shot([f"{v},{v}/{v},{v}" for v in [100, 101] * 3 + [200, 201, 201, 200] + [100, 101] * 3])

- **Right:** `s 7-10 flicker`, which it prints if frame 9 is 202. A still picture doubles in
  brightness for four frames. NOTES.md spares a change that's made in reverse around a turn, but
  rule 14 says that this ships no flash, beyond those in README.md's limits. This isn't among them.
- **Got:** `Checked 16 frames. Nothing to redo.`, and exit code 0. So does a drop to 20, 21, 21, 20.

On twos, with a `hold`, equal pairs are the norm: a flash of 70 for 4 or 5 frames passed in 31 of
200 still scenes with noise of 1. A flash of 90 for 4 or 6 frames, centered on a real swing's turn,
passes too. A machine that made just those frames is caught.

### 3. A steady pan on twos is redone in full

The picture moves one tile every second frame, which is half of `--speed`.

    wall = [130, 197, 171, 89, 63]
    shot([row(wall[(x + t // 2) % 5] for x in range(16)) for t in range(24)], extra="hold s 1-24")

- **Right:** nothing to redo. It's steady motion, declared as README.md says (rules 2 and 4). The
  same 12 pictures pass if each is shown once, at twice the speed.
- **Got:** `s 1-24 flicker`. Rendering it again would give the same answer.

Of 200 clean, drawn pans at half a tile a frame, none had frames redone on ones, 35 did on twos, and
33 on threes.

### 4. On twos, a freeze passes and gets the good frames after it redone

An even brightening on twos sticks at frame 30's picture for frames 31-36, and then catches up.

    values = [40 + 8 * ((29 if 30 <= t < 36 else t) // 2) for t in range(48)]
    shot([f"{v},{v}/{v},{v}" for v in values], extra="hold s 1-48")

- **Right:** 37-48 aren't redone, since a frozen frame gets no other frame redone (rule 10). They
  pass without the freeze. On ones, just 31-36 are redone. Whether a hold may excuse those is the
  first question below.
- **Got:** `s 37-48 flicker`, and 31-36 pass.

### For the owner to decide

Each of these was tried, and follows from README.md or NOTES.md, but could hurt.

- **Should "on twos" have its own line?** `hold` also means "stands still", so on twos no freeze is
  ever found. If all 48 frames of a held shot are black, it prints `Nothing to redo`.
- **Should "Worth a look" change the exit code?** These exit with 0, and `--ranges` prints nothing:
  a shot that's one frozen picture throughout, and one whose second half is half as bright, whether
  one of two machines made that half or two of four.
- **Should black at the edge be trusted?** With the bottom half black in frames 9-48 of 48, those
  pass, and the good 1-8 are redone.
- **Should a report say how little a step lets it see?** In 40 slow pans, a flash of 70 passed in 17
  at `step 2`, and in all at `step 4`. At `step 10`, an all-black frame passes in a still scene at
  brightness 20, and passed in 18 of 40 dim pans, though README.md speaks of steps in the hundreds.
  One clean pan in 40 was redone in full.
- **Should a time in the future be refused?** An `approve` dated 2072 for 2027 passes a later black
  render. A `frame` line with that date hides every later render of its frame.
- **Should lines that match nothing get a warning?** `distrust Ash` for `ash`, or a `reject` of only
  skipped frames, silently does nothing.
- **Should one frame set the default version?** One at 11 among seven at 1 gets the seven redone.
- **Should a shot with a step have a size limit?** `shot s 1-20000000 step 2`, with nothing
  rendered, takes 1.7 GB.

### What else was tried

- 80,000 random damaged shots, with steps, cuts, holds, marks, thin grids and extreme options: no
  panic, and none slow.
- Black, flashing and frozen frames in eight kinds of scene, on ones, on twos and with steps, and a
  bad machine in chunks of 1 to 16. Most other misjudgments were of kinds that README.md lists. Not
  every one was traced.
- A byte-order mark, CR LF, tabs, odd spaces, bad UTF-8, extreme times and frame numbers, repeated
  lines and listings, a last line cut short, and the report piped back in: all right.
- Grids of 64 by 36 at `--speed 8`, and single shots of 100,000 frames with many holds, cuts or
  machines, took under 3 seconds. With a mark for each frame, it was 8.

## 2027-01-09, at 18878a5

A second look at the same code, so the four bugs above still stand. This one tried faults that
differ from frame to frame, and sets that aren't plain. It found five more, all in the picture
checks. The listings use `shot` and `row` from above, and this:

    import math, random

    def rows(tiles): return "/".join(row(tiles[at:at + 8]) for at in range(0, len(tiles), 8))

    def pan(n):
        return rows([round(110 + 35 * math.sin(0.7 * (t % 8 + n / 4) + t // 8)) for t in range(32)])

    def elm_makes(first, last):
        return lambda n: "ash" if n < first else "elm" if n <= last else "oak"

### 5. A chunk of pure noise passes in the middle of a slow pan

The camera pans a quarter of a tile a frame, and elm's 20 frames are random numbers.

    def noise(n): return rows(random.Random(n).choices(range(20, 256), k=32))
    shot([noise(n) if 41 <= n <= 60 else pan(n) for n in range(1, 101)], elm_makes(41, 60))

- **Right:** `s 41-60`, with elm as the suspect (rules 1 and 19). No tile of the pan changes by more
  than 7 in a frame, and the noise changes them by up to 235. README.md only lets garbled frames
  pass at a clip's end. Five such frames are found.
- **Got:** `Checked 100 frames. Nothing to redo.`, and exit code 0, with nothing worth a look.

Of 60 drawn slow pans with 10 frames of noise, 42 had nothing redone, and with 20 frames, 57 had.
With a machine of its own for the noise, that was 33 and 37. In a still scene 20 frames are nearly
always found, but 60 passed, between 40 good ones from ash and 40 from oak.

### 6. Uneven flicker passes, and a good machine is blamed for it

A still picture at 100 has three frames from elm that are too bright, each by its own amount.

    values = [100, 101] * 15 + [140, 180, 220] + [100, 101] * 15
    shot([f"{v},{v}/{v},{v}" for v in values], elm_makes(31, 33))

- **Right:** `s 31-33 flicker`, as it is for 140, 180, 141. Even if three rising steps count as
  motion, frames 34-63 look just like 1-30, and a brief fault never makes a good machine odd (rules
  2, 4 and 19).
- **Got:** `s 34-63 flicker`, and `oak 30 of 30 faulty`. Elm's frames pass. With one machine and 10
  good frames on each side, the last 10 are redone and the flash passes.

It needn't be a ramp. In 60 drawn still scenes, each frame of a run was made 30 to 100 brighter, at
random. Some of the run passed in 12 scenes if it was 3 frames long, in 47 if it was 10, and in all
60 if it was 20.

### 7. Two half-finished frames pass, and the good ones before them are redone

In a still, letterboxed scene, frames 20 and 21 stop early, and are black from there on. They have 4
and 12 of the picture's 24 tiles.

    def grid(n):
        done = {20: 4, 21: 12}.get(n, 24)
        return rows([0] * 8 + [100 + n % 2] * done + [0] * (32 - done))
    shot([grid(n) for n in range(1, 101)])

- **Right:** `s 20-21 black` (rules 1, 2 and 4). Nothing moves, half the picture or more drops from
  100 to 0, and 98 frames show it lit. Each of the two is found if the other is whole.
- **Got:** `s 1-19 flicker`. Frames 20 and 21 pass, with nothing worth a look. If the shot ends at
  frame 40, all 40 are redone.

Of the 576 pairs of places to stop, 23 go wrong. Without the letterbox, 4 do: with 16 and then 4
tiles done, frame 20 passes. It's rarer in a grid of 16 by 9, at 2 of 600 drawn pairs.

### 8. A clean shot of a car that passes a dark post is redone

The car is three tiles long, moves one tile a frame, and is in the middle of both the picture and
the clip.

    wall = [150] * 4 + [60] + [150] * 5
    def grid(n):
        car = [200 if 0 <= n - 13 - x < 3 else value for x, value in enumerate(wall)]
        return "/".join(map(row, [wall, car, wall]))
    shot([grid(n) for n in range(1, 37)], lambda n: ["ash", "elm", "oak"][(n - 1) // 4 % 3])

- **Right:** nothing to redo, as without the post. It's steady motion within `--speed` (rules 2 and
  4). README.md's limits are for things that are small or briefly in view, or near a clip's end or a
  freeze.
- **Got:** `s 17-19 flicker`, and elm is a suspect. `--speed 3` doesn't help, and rendering them
  again would give the same frames.

Of 200 clean drives past a wall with random tiles from 70 to 150, 11 had frames redone if the car
was at 200, and 96 if it was at 120. With tiles from 40 to 200, that was 89 and 140. With tiles from
90 to 110, it was none.

### 9. All-white frames in a pan pass, and the good ones before them are redone

    shot([rows([255] * 32) if 11 <= n <= 30 else pan(n) for n in range(1, 101)])

- **Right:** `s 11-30`. It's a sudden change in a minority of the frames, and within the 49 that
  flicker may last. The same run at 41-60 is redone, and so is this one if an odd machine made it.
- **Got:** `s 1-10 flicker`. The white frames aren't in the ranges, and are only worth a look: "is
  it a hold?". If they're frames 1-20, nothing is redone, and the exit code is 0.

### For the owner to decide

These follow from README.md, but could hurt.

- **Should a shot that's all noise pass?** Thirty frames of random tiles get `Nothing to redo`, with
  nothing worth a look. README.md only says that garbled frames at a clip's end can pass.
- **Should holes in a still scene excuse each other?** With one random tile black in each of 20
  frames in a row, some of them passed in 10 of 60 shots, though nothing else moved.
- **Should a white speck at the edge pass for motion?** In a still scene at 100, a tile of the top
  row is 255 for one frame, and the tile beside it for the next. Nothing is redone.
- **Should a frame that shows an earlier frame's picture be found?** Only a repeat of the frame just
  before is looked for. An exact copy of the frame two before passed in 56 of 60 turning shots. In
  60 wipes it passed in 43, and a good frame was redone in 33.

### What else was tried

- Runs of 1 to 20 black, evenly dark or half-black frames, and of one black tile, in still scenes,
  letterboxes, fades and slow pans, from one machine or their own: all right, in 11,520 shots.
- Dissolves, wipes, zooms, turns, tilts, irises, credits, pulsing lights, and dips to black or
  white. Of 600 clean ones, 2 had frames redone. A black frame or a flash in them was always found.
  Some freezes passed, as did holes in the credits. Those weren't traced, and may have been planted
  where nothing moved or nothing was lit.
- A folder or a missing file as the listing, closed input, a full disk, and odd spellings of a time:
  all right.
- Grids of 64 by 36 at `--speed 32`, 3,000 shots with many faults, 12,500 faulty machines on one
  shot, and 20,000 `distrust` lines each took under 7 seconds.
