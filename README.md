# Bad Frames Overnight

`badframes` reads a listing of the night's rendered frames. It prints the ranges that have to be
made again, and any machine that the faults follow.

Build it with `stet release -o out/badframes`. Then, with this in night.txt:

    # A car passes, and then there's a cut to its driver.
    shot dock 101-116 version 7
    cut dock 113
    frame dock 101 ash 7 2027-01-08T01:00:00Z 160,60,60,60/90,90,90,90
    frame dock 102 elm 7 2027-01-08T01:00:00Z 135,85,60,60/90,90,0,90
    frame dock 103 oak 7 2027-01-08T01:00:00Z 110,110,60,60/90,90,90,90
    frame dock 104 ash 7 2027-01-08T01:20:00Z 85,135,60,60/90,90,90,90
    frame dock 105 elm 7 2027-01-08T01:20:00Z 85,135,60,60/90,90,90,90
    frame dock 106 oak 7 2027-01-08T01:20:00Z 60,135,85,60/90,90,90,90
    frame dock 107 ash 7 2027-01-08T01:40:00Z 60,110,110,60/90,90,90,90
    frame dock 108 elm 6 2027-01-08T01:40:00Z 60,85,135,60/90,90,90,90
    frame dock 111 ash 7 2027-01-08T02:00:00Z 60,60,110,110/90,90,90,90
    frame dock 112 oak 7 2027-01-08T02:00:00Z 60,60,85,135/90,90,90,90
    frame dock 113 ash 7 2027-01-08T02:20:00Z 30,200,200,30/30,140,140,30
    frame dock 114 elm 7 2027-01-08T02:20:00Z 30,250,250,30/30,190,190,30
    frame dock 115 oak 7 2027-01-08T02:20:00Z 30,201,199,30/30,140,141,30
    frame dock 116 ash 7 2027-01-08T02:40:00Z 30,202,198,30/30,141,141,30

`out/badframes night.txt` prints:

    Redo 6 of 16 frames:
      dock  102      black
      dock  105      frozen
      dock  108-110  2 missing, 1 stale
      dock  114      flicker

    Suspect machines:
      elm  4 of 4 faulty, against 0 of 10 by the others on 1 shared shot

With no file, it reads standard input. It exits with 0 if there's nothing to redo, 1 if there is, 2
if it can't use the listing or the options, and 3 if its output was lost, or 141 if that's because
its reader went away.

| Option | |
|-|-|
| `--explain` | Also lists each faulty frame's machine, time and fault, and each suspect's shots. |
| `--ranges` | Prints only lines such as `dock 102,105,108-110,114`, for a render queue. |
| `--tolerance N` | A tile may always change by this much from frame to frame (12). |
| `--black N` | A tile is black up to this brightness (4). |
| `--speed N` | Things cross at most this many tiles in a frame (1). |

## A morning's round

1. **Run** `out/badframes night.txt`, as above.
2. **Look** at what it lists, and at whatever else you doubt. Say that frame 114 is a flash of
   lightning, that 107 has a wrong texture, and that elm had the wrong setup all night.
3. **Mark** what you saw, by adding lines to night.txt with the time that you looked:

       approve dock 114 2027-01-08T09:00:00Z
       reject dock 107 2027-01-08T09:00:00Z
       distrust elm 2027-01-08T00:00:00Z 2027-01-08T08:00:00Z

4. **Render again** what `out/badframes --ranges night.txt` now prints, which is
   `dock 102,105,107-110`. Add the new `frame` lines to the listing.
5. **Run** it again. The three lines can stay, since they don't cover renders that finished later.
   The new frames are checked like any others.

## The listing

Lines end with LF or CR LF, and a word that begins with `#` starts a comment. A shot's own line
comes before its other lines, marks included, which may be in any order. `distrust` may stand
anywhere.

| Line | |
|-|-|
| `shot NAME FIRST-LAST [version N] [since TIME] [step N]` | The frames that should exist. The settings may come in any order. `since` is when the job was sent. The version defaults to the highest among the shot's wanted frames that didn't finish before then. |
| `cut SHOT FRAME` | This frame is the first after a cut. Use it for any sudden change that's meant. |
| `hold SHOT FIRST-LAST` | These frames are meant to stand still, or are animated on twos. |
| `frame SHOT FRAME MACHINE VERSION TIME GRID` | A finished frame. If it's listed again, the one that finished last counts. |
| `approve SHOT FIRST-LAST TIME` | A mark: we looked at these frames at TIME, and they're good, whatever their pictures. |
| `reject SHOT FIRST-LAST TIME` | A mark: we looked at these frames at TIME, and they have to be redone. |
| `distrust MACHINE FROM TO` | Redo what this machine finished in any shot from FROM to TO, both included. |

A version is written `7` or `v007`, and a time as in RFC 3339. A grid is rows of tiles from 0 to
255, with `,` between tiles and `/` between rows, and has one shape throughout a shot.

A mark covers only renders that finished at or before its time. Of those that cover a render, the
latest decides, and `reject` wins a tie. Any of them outranks `distrust`. Missing, stale and
clashing frames stay so whatever these lines say, and a shot's default version stays the same.

An approved frame affects its neighbors just as it would unmarked, and a rejected or distrusted one
is nobody's neighbor. For suspects, an approved frame is good, a rejected one is a fault, and a
distrusted one isn't counted. A line under "Worth a look" goes once both frames of its change are
approved, or all the frames of its still picture.

## Every Nth frame

`shot dock 1-10 step 4` *wants* frames 1, 5 and 9, and *skips* the rest. A step is from 1 to
2147483647, and is 1 if there's none. Only wanted frames can be missing or redone, and only they
count in the totals. A skipped frame's `frame` line is refused for the usual mistakes, and otherwise
ignored. Cuts, holds and marks keep the shot's own frame numbers, and may name any in its range.

A range never runs across a skipped frame, so if all three are missing they're printed as
`dock 1,5,9`, or as three rows. The report is built in memory, at about 170 bytes a row, so a shot
with hundreds of millions of missing frames and a step above 1 can run out of it.

**A larger step hides more faults, so check the full run too.** The wanted frames' pictures are
judged as if the frames between them were missing, and more change is allowed across a longer gap:
- With any step above 1, the rule for holes doesn't apply, and a black tile in something that moves
  can pass.
- A tile may change by 1 more than `--tolerance` for each frame that's skipped. In a still scene, a
  flash of 30 passes from about `step 19`.
- A half-finished frame may pass on a large step. One that's black all over doesn't, if it's between
  two visible ones and no fade or exit leads to it.
- From `step 8`, a shift in the whole picture's light no longer shows up an odd machine by itself.

Good frames can be redone too, if those that are left are too few to show that a motion is steady or
that a change lasts. So can a quick dip to black, if they don't show the fade that leads to it.

## What it finds

- **Missing:** the frame is wanted, and isn't listed.
- **Stale:** it has another version than its shot's, or finished before `since`.
- **Clashing:** two different renders of it finished last, at the same time.
- **Rejected** or **distrusted:** the crew has said so.
- **Black:** the picture or a tile drops to black, with no fade, dark object or uncovered ground to
  explain it.
- **Frozen:** it repeats the frame before exactly, while the scene is moving, and it isn't a turn.
- **Flicker:** it changes suddenly in any tile, and is in the minority among the frames around it.
  Or else its clip's odd machine made it.

A *hole* is a tile that's black in one frame, and *bright* (50 or more) in the frames just before and after
it in the same clip. Its frame is redone as black, whatever is behind the object, and the frames
beside it aren't redone on its account. It's no hole if something dark is seen to travel through the
tile, such as a passing bar or the gap between two lit things. Nor is it if the tile fades through
black, or if an object's edge is seen to uncover it and cover it again.

The black ground that a steadily moving thing uncovers, or is about to cover, is no fault, however
long it stays black. A frozen frame is redone alone: the jump after it isn't held against other
frames. Exactly two equal frames are a *turn*, and pass, if the picture slows into them, and the
frames just before and after them are more like each other than either is like the pair.

A tile that stays black for two frames or more, between two where it's at 50 or more, is redone
whatever moves around it, if the picture loses that light and its total is otherwise steady. A run
of frames that are black all over is redone if it's seen to begin or end abruptly. A rest is no
fault if the motion eases into it and out of it.

A *patch* is a frame's black tiles that touch, by sides or corners. If it doesn't reach the
picture's edge, and its tiles are all at 50 or more in at least four frames of the clip, it's redone
as black however long it lasts, unless a fade or motion explains it. The lit frames aren't redone on
its account. Any other black that most of a clip has may be sky, and is trusted. So if a fault like
that reaches the edge, or under four frames are free of it, it passes, and those few are redone as
flicker, unless an odd machine made it.

A frame is *visible* if some tile is brighter than `--black` plus `--tolerance`. A single all-black
frame between two visible ones of its clip is redone as black, however many frames are skipped or
missing around it, unless the listed frames show a fade or an exit leading to it.

One all-black frame is redone alone if an entrance, an exit or a fade runs across it. That's so if
the light grows from one side of it to the other, was already growing before, and doesn't fall back
after. If a clip is black until something is suddenly in full view, the whole run of black is
redone. A cut and a hold together declare it as meant: a `cut` at the first lit frame, and a `hold`
on the black.

A smooth turn near either end of a clip passes, if the frames before it lie on the path that the
picture takes on its way back, and it gathers speed as it goes. A flash is off that path.

Black that travels with the whole picture, steadily and within `--speed`, is no fault, as long as
the frames around agree with all of that frame. A hole or a flash that they show up is redone.

A change counts as steady motion if a similar one carries on nearby, for three frames in a row. It
also does if the same brightness covers tile after tile in a line, steadily and within `--speed`,
whatever was there before. So a car may pass a dark post. A sudden change that lasts, or a picture
that may be meant to stand still, is listed under "Worth a look", and isn't redone.

If most of the picture leaps off its course and then leaps back, the frames between are a *burst*.
It gets the answer that an even flash over those frames would, however they differ from each other,
and even if they're noise. A light that rises and falls smoothly passes.

A *handover* is a step between neighboring frames of a clip that different machines made. If three
machines or more made a clip, and the picture changes suddenly at every handover to or from one of
them and at no other, that's the *odd machine*. All its frames in the clip are redone, as flicker
unless they have another fault. The others are judged without them, and those changes aren't worth
a look. A handover also counts as sudden if most of the picture's light shifts there, outside a
fade, or if the sudden change at a chunk's far end is undone within three frames of it.

A machine isn't odd if its handover only puts the picture back as it was before a sudden change
inside an earlier chunk. Nor is it if the change at its handover is undone inside a later chunk. The
stretch between is judged as if one machine had made the clip: it's redone if it's short enough for
flicker, and is otherwise worth a look.

*Brief faults* are redone, and are left out when handovers are compared. They're black and frozen
frames, any other fault of up to three frames, and one of up to 24 that comes and goes within a good
machine's chunk.

A machine is a suspect if, on the shots that it shared, it has at least 3 faults and twice as many
as the others' rate would give it, and luck is unlikely to explain that, given the farm's size.

The picture checks are estimates. Flicker that's less than about three times the motion around it
can go unseen, which is much of the flicker in a fast pan, unless it lights up all of the set's
black. A fast object that's smaller than a tile, or in view for only a frame or two, can pass for a
fault.

These limits remain for runs of bad frames:
- Noise or uneven flicker that runs to a clip's start or end can pass for motion. So can noise in a
  fast pan, or in a grid of only a few tiles.
- If a run changes under half of the picture, it's no burst. Part of it can pass, with the good
  frames next to it redone instead.
- About 1 in 100 uneven runs happens to rise and fall smoothly, and passes. The other way around, a
  quick swell of light can be redone if it has a flash in it, or ends with a sudden drop.
- Like an even flash, a burst of 50 frames or more is only worth a look. If one is most of its clip,
  the good frames can be redone in its place. So they can, as black, if a burst that long lights up
  a letterbox.

These remain for things that pass in front of a ground with strong contrast:
- The thing has to be seen to cover two other tiles in a line. So good frames can still be redone if
  it's about as bright as most of the ground, is only one tile long, or has another close behind it.
  So they can if the ground pans too, or next to a clip's end, a long flash or an odd chunk.
- A flash in one tile can pass for the thing's own edge, if it's on its path or beside it.
- Where the thing is just as bright as the ground, two equal frames can get one called frozen.

These limits remain for odd machines:
- Where the grids can't tell a setup from a flash, three frames or fewer are taken for a flash. So
  if the other machines have only that many good frames between them, one that made more isn't odd,
  and those few are redone. A machine that made only brief faults doesn't count toward the three.
- A flash right at a handover that happens to look like the other side hides that handover, unless
  the chunk's far end shows the change.
- Two bad machines in a clip hide each other, and a change that's meant makes a machine odd if it
  falls just on its only handover. Declare that as a cut, or approve the frames.
- If motion hides the change inside a chunk, as a pan can for one tile, the machine that undoes it
  can still be taken for odd.
- A change can go unseen at a handover if it's faint beside the motion, or more than six frames are
  left out there. If it's only seen at one end of a chunk, the good machine there can be taken for
  the odd one.
- The frames next to an odd chunk are judged as if it were missing, so a good one can be redone, and
  a fault that fills the whole stretch between two odd chunks can pass until those are made again.
- Only the four likeliest machines in a clip are tried.

These limits remain for holes:
- At an object's leading or trailing edge, where the tile is black or under 50 just before or after
  anyway, the grid may not tell, and the frame may pass. So may a black tile in a moving object in a
  clip's first or last frame.
- Such a black tile can still get a good frame redone. That's mostly prevented if it lasts one frame
  and the picture's total light is otherwise steady, as it is while an object is wholly in view over
  a plain ground.
- A hole can pass for something dark that travels, if it lines up with holes in the next frames, or
  if a gap, a bar or a very dim patch passes within a tile or two. That's common among spokes.
- A good frame can be redone as black if the dark isn't seen to travel: a gap that opens for just
  one frame between two legs or two things that cross, a bar over a small object, or a small dark
  spot on a slanting or curved path. Missing or frozen frames make that likelier, since they can
  leave one frame of a longer gap.
- A one-tile flash just ahead of a moving object, or just behind it, can be taken for a hole in the
  frame between the two.

These remain for black ground:
- A tile that's dropped for two frames or more can pass for ground, if things move fast around it
  and there's black within three tiles. That takes a total light that wavers, as when legs cross,
  something comes or goes, or the ground is textured.
- Ground can still be redone if a limb outruns `--speed`, or if a gap opens with no other black
  nearby, and the clip ends before it has spread.
- Over black, a flash can get the frames on either side of it redone if it lights only some tiles
  of a lit picture, or falls where a fade or an exit meets all-black frames. So, rarely, can a
  missing frame.

These remain for lasting patches:
- One that begins just as something passes by, or in a pan with strong contrast, can be taken for
  motion. That was 1 or 2 in 100 drawn clips with a passing car, and about 4 in 100 such pans.
- Frames that a flash brightens all over don't count toward the four.

These remain for pans over black:
- A pan gets no allowance if it changes speed, or if something else moves in front of it.
- What comes into view in a clip's last frame, or leaves after its first, is never seen again. It
  passes if it's like the rest of the set, so a black tile or a one-tile flash there can pass. So
  can a one-tile flash that's faint beside the set's contrast, where no other frame lines up with
  it.
- In a slanting pan, black can cross a corner without being seen again. If it looks like a hole,
  it's redone, which can be a frame in every other shot. A few real holes pass there too.

These remain for frames that are black all over:
- Black frames that run on from black that's meant get the whole run redone. So does a freeze of two
  frames or more that keeps the picture black until something is wholly in view.
- A few black frames just before a fade up or an entrance can pass. So can one inside it that drops
  by no more than `--tolerance`, or that comes next to the faintest frame of a very quick fade.
- A dim flash, one black frame after a fade that ends in a large step, has the same grids as an even
  fade with a black frame in it. The black frame is redone, and the flash passes.
- One black frame can still get others redone if there are only a few lit ones at the clip's end, or
  if a gamma curve's last step is so large that the fade only just passes anyway.
- If missing or skipped frames hide a fade or an exit, the black after it can be redone. If enough
  are missing on every side of two black frames or more, those pass until the missing ones are
  there.

These remain for frozen frames and turns:
- A real freeze that happens to look like a turn may pass.
- A turn so faint that rounding makes its frames equal can be called frozen.
- If a frozen frame runs on from a turn or a rest, the good repeats of that picture can be redone
  with it. They have the same grid.
- A freeze while something enters or leaves the picture may pass, or be only worth a look. So may
  one at a clip's start or end, if all the motion is along the picture's edge.
- A freeze passes if no tile would have changed by 3 or more in a frame, and it isn't seen to catch
  up. So does one that begins as the motion eases to a stop, and lasts to the clip's end.
- Something that stops dead is called frozen unless the rest is declared as a hold. So may a rest
  be, if a fault or a gap hides the easing, or it's only two or three frames long.
- On any ground, a good frame can be redone as flicker if there's too little room to see steady
  motion: where a limb turns back, or an edge comes into view, within a few frames of a clip's end
  or of a freeze. So can a swing that turns near a freeze, or near a clip's end if it comes back
  another way, if something else moves within eight tiles, or if under three frames follow the turn.
- At a turn near a clip's end, a frozen frame can pass, and so can flicker in one moving tile that's
  no more than about twice `--tolerance`. So can a flash at the dark end of an eased fade, if it
  looks like the end of a fade the other way.

These bugs from REVIEWS.md remain, under their numbers there:
- **1.** If something enters just at one handover, and an odd machine changes one tile at the next,
  the good machine between can be blamed, and the odd one's frames pass.
- **2.** A flash of four frames in part of the picture can pass as a turn, if its middle two frames
  are equal.
- **3.** A steady pan on twos can have good frames redone.
- **4.** On twos, a freeze passes, and can get the good frames after it redone.
- **7.** Two half-finished frames in a row can pass, and get the good ones before them redone.
- **9.** A run of all-white frames that begins a clip is only worth a look.

## What's proved, and what's tested

### Proved, for every run that ends without a panic

The proofs start from what was read from the listing, and take the picture checks' word. So two jobs
are only tested: reading each line rightly, or refusing it, and finding the black, frozen and
flickering frames and the odd machine. The limits above say what the picture checks get wrong.

**The listing.** Each line, unless it's blank or a comment, either adds one shot, cut, hold, mark,
render or period of distrust, or is refused. If a line is refused, the input can't be read or it has
no shots, the tool prints no report and exits with 2.

**The step.** A shot wants its first frame and every Nth after it, as far as its last. A wanted
frame that isn't listed is always redone. A skipped frame is never redone, and its renders have no
effect on how other frames are judged, or on what's worth a look. Below, a frame means a wanted one.

**Which render counts.** Each listed frame is judged by its render that finished last. A missing,
stale or clashing frame is always redone, whatever is approved. A shot that declares no version
wants the highest among those last renders, leaving out any from before `since`.

**The crew's word.** Any other frame is decided by the latest mark that covers it, and `reject` wins
a tie. A mark never decides a render that finished after it. With no mark, a frame is redone if its
machine was distrusted when it finished. Otherwise it's redone just if the picture checks find a
fault in it.

**The cuts.** The picture checks get every listed frame that isn't stale, clashing, rejected or
distrusted, and no other. They get its machine, its shot's cuts and holds, and the options' values.
A frame's picture is judged with all those frames in its clip, and with none across a declared cut.

**The ranges.** A shot's ranges contain each frame that these rules say to redo, exactly once, and
no other. They're in order, and never touch. `--ranges` prints exactly those, for every shot. The
main report has a row for each range, under a heading with the right counts. The rows' reasons, and
laying the table out, are only tested. Unless its output was lost, the tool exits with 0 if there
are no ranges, and with 1 if there are.

**The suspects.** A machine is compared with the others on each shot that it shared, and on no
other, with the right counts of frames and faults on both sides. Clashing frames, frames from before
`since` and frames that are reported as distrusted aren't counted. Any other stale frame counts
against its machine, even one that was distrusted. On those shots, a suspect has at least 3 faults,
and twice as many as the others' rates would give it, and it did worse than they did on at least
one. A machine with that many faults is a suspect unless luck could explain them. Deciding whether
luck could, and printing the suspects, are only tested.

### Checked at run time

Indexes and arithmetic that aren't proved safe, such as comparing grids of one shape, stop the tool
with exit code 101 if they go wrong.

### Only tested

- Which lines are refused, against a model of the format, on damaged listings of a good night.
- The suspects and their odds, against a model in exact arithmetic, and how often luck brings one
  up.
- Both reports, with their reasons and their suspects' counts, on drawn nights of several shots and
  machines. `--explain` and "Worth a look" have only examples.
- Finding holes and black, frozen and flickering frames, and telling ground and turns from faults:
  on boxes that cross several grounds, drawn walks, drives, swings, fades and eased moves, walls
  with lasting patches, pans over black, and a few shots from the crew.
- That uneven runs and noise get an even flash's answer, on drawn still scenes, fades and slow pans,
  and that smooth swells of light pass.
- That one black frame between lit ones is redone, across drawn gaps of up to 1,000 frames.
- That a car is no fault in front of any post, and how drives past walls of random tiles are judged.
- That changing the version of a render from before `since` changes no other frame's verdict.
- That the order of marks and distrust changes nothing, and nor does what a rejected or distrusted
  frame shows, on drawn shots. Which lines approvals take off "Worth a look" has only examples.
- Finding the odd machine and sparing the others, on still and moving scenes that are dealt at
  random, with brief faults at the handovers. So is sparing one that puts a still picture back.
- A night of 150,000 frames with 16 by 9 tiles, which takes about a second, with or without odd
  chunks and marks, and short shots with long gaps and 64 by 36 tiles.
- Such a night with steps of 2 and 10, and a report of half a million rows. Gaps take longer to
  judge: with a step of 4 or more, 150,000 wanted frames take about 8 seconds.

The picture checks don't always keep the rule that just the faulty frames are redone. Tests pin how
often they fail on fixed sets of drawn clips with no step, so that a change for the worse shows.
With every kind of fault planted in 12,000 frames, of which about 2,500 are faulty
(src/nights.tests):

| Scene, with or without a letterbox | Faulty frames missed | Good frames redone |
|-|-|-|
| A moving light, or a slow pan | 0 | 0 |
| A black box that crosses a lit set | 0 | 1 |
| A fast pan | 10 or 11 | 4 or 5 |

In 400 clips of walks, drives and swings, mostly over black (src/trials.tests):

| Damage to each clip | Faulty frames missed | Good frames redone |
|-|-|-|
| None | | 2 |
| A hole | 2 of 356 | 3 |
| A tile that's black for 2 to 5 frames | 237 of 951 | 27 |
| A flash | 0 of 400 | 51 |
| One frozen frame | 5 of 365 | 8 |
| A freeze of 2 to 5 frames | 133 of 1,353 | 71 |
| A frozen frame, and then a hole | 14 of 714 | 9 |
| A frozen frame, and then a tile that's black for 2 to 5 | 264 of 1,239 | 50 |

In 100 pans of 16 frames over a set that's 40% black, at three quarters of a tile a frame
(src/cities.tests):

| Pan | Damage to each clip | Faulty frames missed | Good frames redone |
|-|-|-|-|
| Level | None | | 0 |
| Level | A hole | 1 | 1 |
| Level | A flash | 2 | 1 |
| Slanting | None | | 57 |
| Slanting | A hole | 6 | 52 |
| Slanting | A flash | 19 | 80 |

In 300 pans and swings with one machine a quarter too dark, dealt in chunks of 8 to 40 frames, and
300 more in turns of 1 to 3 (src/farms.tests). At least as many frozen frames are missed if no
machine is dark:

| Next to a handover | Clips with a fault missed, in chunks and in turns | Clips with a good frame redone |
|-|-|-|
| Nothing | 0 and 4 | 0 and 15 |
| A flash | 0 and 6 | 0 and 13 |
| A black frame | 0 and 6 | 0 and 13 |
| A frozen frame | 15 and 16 | 0 and 14 |
| Three missing frames | 0 and 5 | 1 and 13 |

In 400 drives past walls of random tiles, from 70 to 150 or from 40 to 200 (src/streets.tests):

| Damage to each clip | Clips with the fault missed | Clips with a good frame redone |
|-|-|-|
| None | | 0 |
| A flash | 0 | 0 |
| A flash in one tile of the road | 36 | 2 |
