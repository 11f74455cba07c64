# Bad Frames Overnight

`badframes` tells a rendering crew which of the night's frames have to be made again. It reads a
listing that gives each frame's machine, scene version, finish time and a small grid of brightness
values, which are called tiles. It prints the ranges to redo, and any machine that the faults
follow.

Its bookkeeping is proved: which render counts, what the crew's marks decide, and which frames are
in the ranges. Reading the listing's lines and judging the pictures are only tested.
[What's proved, and what's tested](#whats-proved-and-whats-tested) says more.

## Running it

Build the program once, with `stet release -o out/badframes`. Then these commands write a small
listing, and check it:

    cat > night.txt <<'END'
    # A car passes, and then there's a cut to its driver.
    shot dock 101-116 version 7
    cut dock 113
    frame dock 101 ash 7 2027-01-08T01:00:00Z 160,60,60,60/90,90,90,90
    frame dock 102 elm 7 2027-01-08T01:00:00Z 135,85,60,60/90,90,0,90
    frame dock 103 oak 7 2027-01-08T01:00:00Z 110,110,60,60/90,90,90,90
    frame dock 104 ash 7 2027-01-08T01:20:00Z 85,135,60,60/90,90,90,90
    frame dock 105 elm 7 2027-01-08T01:20:00Z 85,135,60,60/90,90,90,90
    frame dock 106 oak 7 2027-01-08T01:20:00Z 60,135,85,60/90,90,90,90
    frame dock 107 ash 7 2027-01-08T01:40:00Z 60,110,110,60/90,90,90,90
    frame dock 108 elm 6 2027-01-08T01:40:00Z 60,85,135,60/90,90,90,90
    frame dock 111 ash 7 2027-01-08T02:00:00Z 60,60,110,110/90,90,90,90
    frame dock 112 oak 7 2027-01-08T02:00:00Z 60,60,85,135/90,90,90,90
    frame dock 113 ash 7 2027-01-08T02:20:00Z 30,200,200,30/30,140,140,30
    frame dock 114 elm 7 2027-01-08T02:20:00Z 30,250,250,30/30,190,190,30
    frame dock 115 oak 7 2027-01-08T02:20:00Z 30,201,199,30/30,140,141,30
    frame dock 116 ash 7 2027-01-08T02:40:00Z 30,202,198,30/30,141,141,30
    END
    out/badframes night.txt

That prints:

    Redo 6 of 16 frames:
      dock  102      black
      dock  105      frozen
      dock  108-110  2 missing, 1 stale
      dock  114      flicker

    Suspect machines:
      elm  4 of 4 faulty, against 0 of 10 by the others on 1 shared shot

With no file, it reads standard input. It exits with 0 if there's nothing to redo, 1 if there is, 2
if it can't use the listing or the options, and 3 if its output was lost, or 141 if that's because
its reader went away.

| Option | What it does |
|-|-|
| `--explain` | It also lists each faulty frame's machine, time and fault, and each suspect's shots. |
| `--ranges` | It prints only lines such as `dock 102,105,108-110,114`, for a render queue. |
| `--tolerance N` | A tile may always change by this much from frame to frame (12). |
| `--black N` | A tile is black up to this brightness (4). |
| `--speed N` | Things cross at most this many tiles in a frame (1). |

## A morning's round

1. **Run** `out/badframes night.txt`, as above.
2. **Look** at what it lists, and at whatever else you doubt, since the picture checks have
   [limits](#limits). Say that frame 114 is a flash of lightning, that 107 has a wrong texture, and
   that elm had the wrong setup all night.
3. **Mark** what you saw, by adding lines to night.txt with the time that you looked:

       approve dock 114 2027-01-08T09:00:00Z
       reject dock 107 2027-01-08T09:00:00Z
       distrust elm 2027-01-08T00:00:00Z 2027-01-08T08:00:00Z

4. **Render again** what `out/badframes --ranges night.txt` now prints, which is
   `dock 102,105,107-110`. Add the new `frame` lines to the listing.
5. **Run** it again. The three lines can stay, since they don't cover renders that finished later.
   The new frames are checked like any others.

## Reading the report

Each range has its reasons beside it:
- A **missing** frame is one that its shot wants, and that isn't listed.
- A **stale** frame has another version than its shot's, or finished before the shot's `since` time.
- A **clashing** frame has two different renders that finished last, at the same time.
- A **rejected** or **distrusted** frame is one that the crew has said to redo.
- In a **black** frame, the picture or a tile drops to black, with no fade, dark object or uncovered
  ground to explain it.
- A **frozen** frame repeats the one before exactly, while the scene is moving and isn't just
  turning back.
- A frame with **flicker** changes suddenly in some tile, and is in the minority among the frames
  around it. Flicker lasts at most 49 frames inside a clip, and 24 at its end. All the frames of an
  [odd machine](#odd-machines) count as flicker too, unless they have another fault.

**Suspect machines** lists each machine that has at least 3 faults on the shots that it shared, and
twice as many as the others' rate would give it, if luck is unlikely to explain that on a farm of
this size.

**Worth a look** lists each sudden change that lasts too long for flicker, and each picture that may
be meant to stand still. Those frames aren't redone, and don't change the exit code.

A few words have an exact meaning on this page:
- A *clip* is a shot's frames between two cuts.
- A tile is *black* up to `--black`, and is *lit* if it isn't black.
- A tile is *bright* if it's at 50 or more.
- A frame is *visible* if some tile is above `--black` plus `--tolerance`.
- A *hole* is a tile that's black in one frame, and bright in the frames on both sides.
- A *patch* is a frame's black tiles that touch, by sides or corners.
- A *chunk* is some frames in a row that one machine made. At a *handover*, the next one takes over.

[DETAILS.md](DETAILS.md) gives the exact rules of the picture checks.

## The listing

Lines end with LF or CR LF, and a word that begins with `#` starts a comment. A shot's own line
comes before its other lines, marks included, which may be in any order. `distrust` may stand
anywhere. If any line is wrong, such as a frame outside its shot's range, the listing is refused
with that line's number.

| Line | What it says |
|-|-|
| `shot NAME FIRST-LAST [version N] [since TIME] [step N]` | The frames that should exist. The settings may come in any order. `since` is when the job was sent. The version defaults to the highest among the shot's wanted frames that didn't finish before then. |
| `cut SHOT FRAME` | This frame is the first after a cut. Use it for any sudden change that's meant. |
| `hold SHOT FIRST-LAST` | These frames are meant to stand still, or are animated on twos. |
| `frame SHOT FRAME MACHINE VERSION TIME GRID` | A finished frame. If it's listed again, the one that finished last counts. |
| `approve SHOT FIRST-LAST TIME` | A mark: we looked at these frames at TIME, and they're good, whatever their pictures. |
| `reject SHOT FIRST-LAST TIME` | A mark: we looked at these frames at TIME, and they have to be redone. |
| `distrust MACHINE FROM TO` | Redo what this machine finished in any shot from FROM to TO, both included. |

A version is written `7` or `v007`, and a time as in RFC 3339. A grid is rows of tiles from 0 to
255, with `,` between tiles and `/` between rows, and has one shape throughout a shot.

A mark covers only renders that finished at or before its time. Of those that cover a render, the
latest decides, and `reject` wins a tie. Any of them outranks `distrust`. Missing, stale and
clashing frames stay so whatever these lines say, and a shot's default version stays the same.

An approved frame affects its neighbors just as it would unmarked, and a rejected or distrusted one
is nobody's neighbor. For suspects, an approved frame is good, a rejected one is a fault, and a
distrusted one isn't counted. A line under "Worth a look" goes once both frames of its change are
approved, or all the frames of its still picture.

### Every Nth frame

`shot dock 1-10 step 4` *wants* frames 1, 5 and 9, and *skips* the rest. A step is from 1 to
2147483647, and is 1 if there's none. Only wanted frames can be missing or redone, and only they
count in the totals. A skipped frame's `frame` line is refused for the usual mistakes, and otherwise
ignored. Cuts, holds and marks keep the shot's own frame numbers, and may name any in its range.

A range never runs across a skipped frame, so if all three are missing they're printed as
`dock 1,5,9`, or as three rows. The report is built in memory, at about 170 bytes a row, so a shot
with hundreds of millions of missing frames and a step above 1 can run out of it.

The wanted frames' pictures are judged as if the frames between them were missing, and more change
is allowed across a longer gap. **So a larger step hides more faults, and the full run should be
checked too.**

## Odd machines

If three machines or more made a clip, and the picture changes suddenly at every handover to or from
one of them and at no other, that's the clip's *odd machine*. All its frames in the clip are redone,
as flicker unless they have another fault, and those changes aren't worth a look. These rules decide
the harder cases:
- **A handover also counts as sudden** if most of the picture's light shifts there, outside a fade,
  or if the sudden change at a chunk's far end is undone within three frames of it.
- **Brief faults** are redone, and are left out when handovers are compared. They're black and
  frozen frames, any other fault of up to three frames (a *flash*), and one of up to 24 that comes
  and goes within a good machine's chunk (a *lapse*). What stands out within a long run of uneven
  frames isn't one.
- **Three frames or fewer may be a flash,** even if they agree. So they don't speak for a machine
  that made over twice as many, get the rest of their machine's frames redone, or outvote more of
  another machine's.
- **A machine isn't odd for putting the picture back** as it was before a sudden change inside an
  earlier chunk. Nor is it if the change at its handover is undone inside a later chunk. The stretch
  between is judged as if one machine had made the clip: it's redone if it's short enough for
  flicker, and is otherwise worth a look.
- **The other machines' frames are judged without the odd one's,** and have to look wrong in two
  ways: that way, and also in their own stretch alone or in the whole clip. A freeze or brief black
  that the whole clip shows is redone anyway, since it may take the odd machine's frame to show it.

## What's proved, and what's tested

### Proved, for every run that ends without a panic

The proofs start from what was read from the listing, and take the picture checks' word. So two jobs
are only tested: reading each line rightly, or refusing it, and finding the black, frozen and
flickering frames and the odd machine. The limits below say what the picture checks get wrong.

**The listing.** Each line, unless it's blank or a comment, either adds one shot, cut, hold, mark,
render or period of distrust, or is refused. If a line is refused, the input can't be read or it has
no shots, the tool prints no report and exits with 2.

**The step.** A shot wants its first frame and every Nth after it, as far as its last. A wanted
frame that isn't listed is always redone. A skipped frame is never redone, and its renders have no
effect on how other frames are judged, or on what's worth a look. Below, a frame means a wanted one.

**Which render counts.** Each listed frame is judged by its render that finished last. A missing,
stale or clashing frame is always redone, whatever is approved. A shot that declares no version
wants the highest among those last renders, leaving out any from before `since`.

**The crew's word.** Any other frame is decided by the latest mark that covers it, and `reject` wins
a tie. A mark never decides a render that finished after it. With no mark, a frame is redone if its
machine was distrusted when it finished. Otherwise it's redone just if the picture checks find a
fault in it.

**The cuts.** The picture checks get every listed frame that isn't stale, clashing, rejected or
distrusted, and no other. They get its machine, its shot's cuts and holds, and the options' values.
A frame's picture is judged with all those frames in its clip, and with none across a declared cut.

**The ranges.** A shot's ranges contain each frame that these rules say to redo, exactly once, and
no other. They're in order, and never touch. `--ranges` prints exactly those, for every shot. The
main report has a row for each range, under a heading with the right counts. The rows' reasons, and
laying the table out, are only tested. Unless its output was lost, the tool exits with 0 if there
are no ranges, and with 1 if there are.

**The suspects.** A machine is compared with the others on each shot that it shared, and on no
other, with the right counts of frames and faults on both sides. Clashing frames, frames from before
`since` and frames that are reported as distrusted aren't counted. Any other stale frame counts
against its machine, even one that was distrusted. On those shots, a suspect has at least 3 faults,
and twice as many as the others' rates would give it, and it did worse than they did on at least
one. A machine with that many faults is a suspect unless luck could explain them. Deciding whether
luck could, and printing the suspects, are only tested.

### Checked at run time

Indexes and arithmetic that aren't proved safe, such as comparing grids of one shape, stop the tool
with exit code 101 if they go wrong.

### Only tested

Tests check each of these things, and nothing proves them:
- Which lines are refused, against a model of the format, on damaged listings of a good night.
- The suspects and their odds, against a model in exact arithmetic, and how often luck brings one
  up.
- Both reports, with their reasons and their suspects' counts, on drawn nights of several shots and
  machines. `--explain` and "Worth a look" have only examples.
- Finding holes and black, frozen and flickering frames, and telling ground and turns from faults:
  on boxes that cross several grounds, drawn walks, drives, swings, fades and eased moves, walls
  with lasting patches, pans over black, and a few shots from the crew.
- That uneven runs and noise get an even flash's answer, on drawn still scenes, fades and slow pans,
  and that smooth swells of light pass.
- That one black frame between visible ones is redone, across drawn gaps of up to 1,000 frames.
- That a car is no fault in front of any post, and how drives past walls of random tiles are judged.
- That changing the version of a render from before `since` changes no other frame's verdict.
- That the order of marks and distrust changes nothing, and nor does what a rejected or distrusted
  frame shows, on drawn shots. Which lines approvals take off "Worth a look" has only examples.
- Finding the odd machine and sparing the others, on still and moving scenes that are dealt at
  random, with brief faults at the handovers. So is sparing one that puts a still picture back.
- A night of 150,000 frames with 16 by 9 tiles, which takes about a second, with or without odd
  chunks and marks, and short shots with long gaps and 64 by 36 tiles.
- Such a night with steps of 2 and 10, and a report of half a million rows. Gaps take longer to
  judge: with a step of 4 or more, 150,000 wanted frames take about 3 seconds.

The picture checks don't always redo just the faulty frames. Tests pin how often they fail on fixed
sets of drawn clips, and [DETAILS.md](DETAILS.md#scores) has those scores.

## Limits

The picture checks are estimates. These are the known ways in which the answer can be wrong, grouped
by what the crew would see.

### A bad frame passes

**Because of the listing:**
- A time in the future is believed. So such an approval passes later renders, and such a `frame`
  line hides them. A mark or a `distrust` line that matches nothing gets no warning.
- With any step above 1, the rule for holes doesn't apply, and a black tile in something that moves
  can pass. A tile may change by 1 more than `--tolerance` for each skipped frame, so in a still
  scene a flash of 30 passes from about `step 19`. A half-finished frame may pass on a large step.
  From `step 8`, a shift in the whole picture's light no longer shows up an odd machine by itself.

**Flicker and noise:**
- Flicker can go unseen if it's less than about three times the motion around it. That's much of the
  flicker in a fast pan, unless it lights up all of the set's black.
- Flicker in one tile can pass in a clip of under 12 frames with a tiny grid. For example, seven
  frames of 3 by 3 tiles at about 100 pass with the default options, though the fourth has its
  middle tile at 16.
- It can also pass on or beside the path of something that crosses a ground with strong contrast. So
  it can in a pan over black, if it's faint beside the set's contrast and no other frame lines up
  with it, and in a moving tile at a turn near a clip's end, if it's up to about twice
  `--tolerance`.
- A flash of four frames in part of the picture can pass as a turn, if its middle two are equal.
- A flash can pass at the dark end of an eased fade, if it looks like the end of a fade the other
  way. So does a dim one that comes one black frame after a fade with a large last step. It has the
  same grids as an even fade with a black frame in it, so the black frame is redone instead.
- Noise or uneven flicker can pass for motion if it runs to a clip's start or end. So can noise in a
  fast pan, or in a grid of only a few tiles. About 1 in 100 uneven runs happens to rise and fall
  smoothly, and passes. So can part of a run that changes under half of the picture.
- Noise or uneven flicker that lasts 50 frames or more gets an even flash's answer, so it's only
  worth a look, unless an odd machine made it. A run of all-white frames that begins a clip is only
  worth a look too.
- A fault that fills the whole stretch between two of an odd machine's chunks can pass until those
  are made again.

**Black:**
- A black tile can pass at an object's leading or trailing edge, where it isn't bright just before
  or after anyway, and in a moving object in a clip's first or last frame.
- In a pan over black, what comes into view in a clip's last frame, or leaves after its first, is
  never seen again. A black tile or a one-tile flash there passes if it's like the rest of the set.
- A hole can pass for something dark that travels, if it lines up with holes in the next frames, or
  if a gap, a bar or a very dim patch passes within a tile or two. That's common among spokes. A few
  holes also pass in the corners of a slanting pan.
- A tile that's black for two frames or more can pass for ground, if things move fast around it and
  there's black within three tiles. That takes a total light that wavers, as when legs cross,
  something comes or goes, or the ground is textured.
- A patch that most of a clip has passes if it reaches the picture's edge, or if under four frames
  show it bright. Frames that a flash brightens all over don't count toward the four.
- A lasting patch can also be taken for motion if it begins just as something passes by, or in a pan
  with strong contrast. That was 1 or 2 in 100 drawn clips with a passing car, and about 4 in 100
  such pans.
- Two half-finished frames in a row can pass.
- A few all-black frames just before a fade up or an entrance can pass. So can one inside it that
  drops by no more than `--tolerance`, or that comes next to the faintest frame of a very quick
  fade. If enough frames are missing on every side of two black ones or more, those pass until the
  missing ones are there.

**Freezes:**
- Inside a `hold`, no freeze is found, even on twos.
- Anywhere, a copy of a frame from further back than the one just before can pass.
- A freeze may pass if it happens to look like a turn, or is at a turn near a clip's end.
- A freeze may pass, or be only worth a look, while something enters or leaves the picture. So may
  one at a clip's start or end, if all the motion is along the picture's edge.
- A freeze passes if no tile would have changed by 3 or more in a frame, and it isn't seen to catch
  up. So does one that begins as the motion eases to a stop, and lasts to the clip's end.

### A good frame is redone

Rendering such a frame again may well give the same answer, so look at it and approve it.

**Motion that's taken for a fault:**
- A fast object can pass for a fault if it's smaller than a tile, or is in view for only a frame or
  two.
- There may be too little room to see steady motion. That's so where a limb turns back, or an edge
  comes into view, within a few frames of a clip's end or of a freeze. It's so for a swing that
  turns near a freeze, and for one that turns near a clip's end if it comes back another way, if
  something else moves within eight tiles, or if under three frames follow the turn. A step can also
  leave too few frames to show that a motion is steady, or that a change lasts.
- Something that crosses a ground with strong contrast has to be seen to cover two other tiles in a
  line. So its frames can be redone if it's about as bright as most of the ground, is only one tile
  long, or has another close behind it. So they can if the ground pans too, or next to a clip's end,
  a long flash or an odd machine's chunk.
- A steady pan on twos can have frames redone. A pan over black gets no allowance if it changes
  speed, or if something else moves in front of it.
- A quick swell of light can be redone if it has a flash in it, or ends with a sudden drop.

**Black that's meant:**
- Something dark can be taken for a hole if it isn't seen to travel. That's so of a gap that opens
  for just one frame between two legs or two things that cross, a bar over a small object, or a
  small dark spot on a slanting or curved path. Missing or frozen frames make it likelier, since
  they can leave one frame of a longer gap. It's also so of black that crosses a corner in a
  slanting pan, which can cost a frame in every other shot.
- Black ground can be redone if a limb outruns `--speed`, or if a gap opens with no other black
  nearby, and the clip ends before it has spread.
- If missing or skipped frames hide a fade or an exit, the black after it can be redone, even in a
  quick dip to black.
- A whole run of black is redone if faulty black frames run on from those that are meant, or if a
  freeze of two frames or more keeps the picture black until something is wholly in view.

**Stillness that's taken for a freeze:**
- Something that stops dead is called frozen unless the rest is declared as a hold. So may a rest
  be, if a fault or a gap hides the easing, or it's only two or three frames long.
- Frames that are equal by chance can be called frozen: at a turn so faint that rounding hides it,
  or where a passing thing is just as bright as the ground.
- If a freeze runs on from a turn or a rest, the good repeats of that picture can be redone with it,
  since they have the same grid.

**The neighbors of a real fault:**
- The good frames can be redone in place of a fault that fills most of its clip. That's so of a long
  run of noise or uneven flicker, and of a patch that passes, unless an odd machine made it. They're
  redone as black if such a run of 50 frames or more lights up a letterbox.
- Some other faults that pass can get the frames next to them redone: a run that changes under half
  of the picture, two half-finished frames, a freeze on twos, or a black tile at an object's edge or
  a clip's end. The last is mostly prevented if it lasts one frame and the picture's total light is
  otherwise steady, as it is while an object is wholly in view over a plain ground.
- A one-tile flash just ahead of a moving object, or just behind it, can be taken for a hole in the
  frame between the two.
- Over black, a flash can get the frames on either side of it redone if it lights only some tiles of
  a lit picture, or falls where a fade or an exit meets all-black frames. So, rarely, can a missing
  frame.
- One all-black frame can get others redone if there are only a few lit ones at the clip's end, or
  if a gamma curve's last step is so large that the fade only just passes anyway.
- The frames next to an odd machine's chunk are judged as if it were missing, so a good one can be
  redone.

### The wrong machine is named

A machine that's wrongly taken for odd has all its frames in the clip redone, and may become a
suspect. One that's overlooked may have its frames pass.

**A good machine is taken for odd:**
- A change that's meant makes a machine odd if it falls just on its only handover. Declare that as a
  cut, or approve the frames.
- If something enters just at one handover, and a bad machine changes one tile at the next, the good
  machine between can be blamed, while the bad one's frames pass.
- If motion hides a change inside a chunk, as a pan can for one tile, the machine that undoes it can
  be blamed.
- A change can go unseen at a handover if it's faint beside the motion, or more than six frames are
  left out there. If it's only seen at one end of a chunk, the good machine there can be blamed.

**A bad machine is overlooked:**
- Where the grids can't tell a setup from a flash, three frames or fewer are taken for a flash. So
  if the other machines have only that many good frames between them, one that made more isn't odd,
  and those few are redone. A machine that made only brief faults doesn't count toward the three
  machines that it takes.
- A flash right at a handover that happens to look like the other side hides that handover, unless
  the chunk's far end shows the change.
- Two bad machines in a clip hide each other.
- Only the four likeliest machines in a clip are tried.

## Finding your way in the code

src/main.stet reads a listing (listing.stet), reviews each shot (review.stet), looks for suspects
(machines.stet) and prints the answer (report.stet). A review splits its shot at the cuts
(clips.stet), runs the picture checks in the order that stages.stet lists, and then looks for an odd
machine (odd.stet). The tests are filed by subject, beside the code, and their shared helpers are in
src/kit. [NOTES.md](NOTES.md) has the rules that must always hold.
