# Reviews

## 2027-01-09, at 704ab98

Four bugs, all in the picture checks. The listings below come from this Python:

    def shot(grids, machine=lambda n: "ash", extra=""):
        print(f"shot s 1-{len(grids)}\n{extra}")
        for n, grid in enumerate(grids, 1):
            print("frame s", n, machine(n), 1, "2027-01-08T01:00:00Z", grid)

    def row(values): return ",".join(map(str, values))

### 1. A good machine is blamed, and the bad one's frames pass

A car enters a still set just as elm takes over. Oak, which comes next, renders the far corner at 40
and not 100.

    def grid(n):
        car = [170 if 0 <= n - 8 - x < 3 else 100 for x in range(8)]
        return "/".join(map(row, [car, [100] * 8, [100] * 8, [100] * 7 + [40 if n > 16 else 100]]))
    shot([grid(n) for n in range(1, 25)], lambda n: ["ash", "elm", "oak"][(n - 1) // 8])

- **Right:** `s 17-24`, with oak as the suspect. The car is steady motion, so the only sudden change
  is at oak's only handover, and it's in another tile (NOTES.md's rules 1, 2, 4 and 19). Without the
  car, or with one machine's name on every frame, the program says 17-24. Without the bad corner, it
  redoes nothing.
- **Got:** `s 9-16 flicker`, and `elm 8 of 8 faulty`. Oak's frames pass, with nothing worth a look.

In a slow pan where the last of three machines had a black tile, the good one before it also had all
its frames redone, and both were named (1 of 25 drawn shots).

### 2. A flash of four frames passes if its middle two are equal

    shot([f"{v},{v}/{v},{v}" for v in [100, 101] * 3 + [200, 201, 201, 200] + [100, 101] * 3])

- **Right:** `s 7-10 flicker`, which it prints if frame 9 is 202. A still picture doubles in
  brightness for four frames. NOTES.md spares a change that's made in reverse around a turn, but
  rule 14 says that this ships no flash, beyond those in README.md's limits. This isn't among them.
- **Got:** `Checked 16 frames. Nothing to redo.`, and exit code 0. So does a drop to 20, 21, 21, 20.

On twos, with a `hold`, equal pairs are the norm: a flash of 70 for 4 or 5 frames passed in 31 of
200 still scenes with noise of 1. A flash of 90 for 4 or 6 frames, centered on a real swing's turn,
passes too. A machine that made just those frames is caught.

### 3. A steady pan on twos is redone in full

The picture moves one tile every second frame, which is half of `--speed`.

    wall = [130, 197, 171, 89, 63]
    shot([row(wall[(x + t // 2) % 5] for x in range(16)) for t in range(24)], extra="hold s 1-24")

- **Right:** nothing to redo. It's steady motion, declared as README.md says (rules 2 and 4). The
  same 12 pictures pass if each is shown once, at twice the speed.
- **Got:** `s 1-24 flicker`. Rendering it again would give the same answer.

Of 200 clean, drawn pans at half a tile a frame, none had frames redone on ones, 35 did on twos, and
33 on threes.

### 4. On twos, a freeze passes and gets the good frames after it redone

An even brightening on twos sticks at frame 30's picture for frames 31-36, and then catches up.

    values = [40 + 8 * ((29 if 30 <= t < 36 else t) // 2) for t in range(48)]
    shot([f"{v},{v}/{v},{v}" for v in values], extra="hold s 1-48")

- **Right:** 37-48 aren't redone, since a frozen frame gets no other frame redone (rule 10). They
  pass without the freeze. On ones, just 31-36 are redone. Whether a hold may excuse those is the
  first question below.
- **Got:** `s 37-48 flicker`, and 31-36 pass.

### For the owner to decide

Each of these was tried, and follows from README.md or NOTES.md, but could hurt.

- **Should "on twos" have its own line?** `hold` also means "stands still", so on twos no freeze is
  ever found. If all 48 frames of a held shot are black, it prints `Nothing to redo`.
- **Should "Worth a look" change the exit code?** These exit with 0, and `--ranges` prints nothing:
  a shot that's one frozen picture throughout, and one whose second half is half as bright, whether
  one of two machines made that half or two of four.
- **Should black at the edge be trusted?** With the bottom half black in frames 9-48 of 48, those
  pass, and the good 1-8 are redone.
- **Should a report say how little a step lets it see?** In 40 slow pans, a flash of 70 passed in 17
  at `step 2`, and in all at `step 4`. At `step 10`, an all-black frame passes in a still scene at
  brightness 20, and passed in 18 of 40 dim pans, though README.md speaks of steps in the hundreds.
  One clean pan in 40 was redone in full.
- **Should a time in the future be refused?** An `approve` dated 2072 for 2027 passes a later black
  render. A `frame` line with that date hides every later render of its frame.
- **Should lines that match nothing get a warning?** `distrust Ash` for `ash`, or a `reject` of only
  skipped frames, silently does nothing.
- **Should one frame set the default version?** One at 11 among seven at 1 gets the seven redone.
- **Should a shot with a step have a size limit?** `shot s 1-20000000 step 2`, with nothing
  rendered, takes 1.7 GB.

### What else was tried

- 80,000 random damaged shots, with steps, cuts, holds, marks, thin grids and extreme options: no
  panic, and none slow.
- Black, flashing and frozen frames in eight kinds of scene, on ones, on twos and with steps, and a
  bad machine in chunks of 1 to 16. Most other misjudgments were of kinds that README.md lists. Not
  every one was traced.
- A byte-order mark, CR LF, tabs, odd spaces, bad UTF-8, extreme times and frame numbers, repeated
  lines and listings, a last line cut short, and the report piped back in: all right.
- Grids of 64 by 36 at `--speed 8`, and single shots of 100,000 frames with many holds, cuts or
  machines, took under 3 seconds. With a mark for each frame, it was 8.
