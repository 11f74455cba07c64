# Notes

## Open questions about the spec
- **Should a long run of noise be redone?** It gets an even flash's answer, as the owner asked. So
  from 50 frames up it's only worth a look, unless an odd machine made it. If it's most of its clip,
  the good frames can be redone in its place, though noise is never the look that's meant.

## Rules that must always hold
1. Every missing or faulty frame is in the printed ranges, exactly once. A rejected or distrusted
   frame is faulty, and an approved one is good, whatever the rules below say of its picture.
2. No other frame is in them, and so no frame that its shot's step skips. A range never runs across
   one.
3. Frames are never compared across a declared cut, or between shots.
4. Steady motion isn't a fault, whatever it passes in front of, and a good frame isn't blamed for
   its bad neighbor.
5. A machine is suspected only by comparison with other machines on the same shots.
6. A listing that can't be understood is refused, and never reported as a good night.
7. A one-frame black hole in a lit object is redone, whatever is behind the object.
8. A good frame isn't blamed for its neighbor's black hole.
9. Black ground that steady motion uncovers for two frames or more is never a fault. The accepted
   exception is black that follows a fade or an exit which missing frames hide. The other way
   around, a tile that stays black in a moving thing may pass for ground if the total light wavers
   anyway.
10. A frozen frame gets no other frame redone. Where this clashes with rule 7, rule 7 holds. There
    are two accepted exceptions. If a freeze runs on from a rest or a turn, all the repeats but the
    first may be redone. If a clip is black until something is suddenly in full view, the whole run
    of black is redone.
11. Something that slows, turns and goes back the way it came isn't frozen. The accepted exception
    is a turn that a freeze runs on from. Something that stops dead is frozen, unless there's a
    hold.
12. The version of a render from before `since` never changes another frame's verdict.
13. A black patch inside a lit picture, whose tiles four frames show lit, never passes just because
    most frames have it.
14. Sparing a swing or a pan doesn't ship a hole or a flash. README.md gives the few that the grids
    can't tell from the motion.
15. A mark never decides a render that finished after it.
16. No approval ships a missing, stale or clashing frame.
17. What a rejected or distrusted frame shows never changes another frame's verdict.
18. The order of the `approve`, `reject` and `distrust` lines never matters.
19. All the frames of a clip's odd machine are redone, unless they're approved, and no others on
    their account. A brief fault neither hides an odd machine nor makes a good one odd. README.md
    gives the cases that the grids can't settle.
20. A wanted frame that isn't listed is always redone.
21. A skipped frame's render never changes another frame's verdict.
22. The wanted frames' pictures are judged as if the frames between them were missing. So the rules
    above on pictures hold with a step only as far as they do across such gaps.
23. A run of bad frames never passes just because they differ from each other. The accepted
    exception is noise that runs to a clip's start or end. README.md gives the others that the grids
    can't tell from motion.
24. A machine is never odd for putting the picture back as it was. README.md gives the case where
    motion hides the first change.
25. A single all-black frame between two lit ones of its clip is redone, across any gap, unless the
    listed frames show a fade or an exit leading to it.

## Other rules
- A listing is refused, with the line's number, for any line that's wrong, such as a frame outside
  its shot's range. One with no shots is refused too.
- A mark that stands before its shot's own line is refused, as a cut or a hold is.
- A skipped frame's line is checked like any other, so its grid has to have the shot's one shape.
- Times are compared to the microsecond. Finer digits are dropped.
- Frame numbers run from 0 to 2,147,483,647. Negative ones are refused.
- A version that's newer than the shot's declared one is stale too.
- Stale, clashing, rejected and distrusted frames aren't used as neighbors. Frames are compared
  across the gaps that they and missing frames leave, with more change allowed for a longer gap.
- A frame inside a still picture's range needs no approval to take that line off "Worth a look" if
  it's stale, clashing, rejected or distrusted, or is a fault that shows another picture.
- A clip, which is the frames between two cuts, is faulty if it's all black, unless it's all held.
- A lit picture of up to 3 frames among all-black ones is flicker, if the black is meant without it.
- A fade may end with a step that's about three times the one before, if the light itself, which is
  the square of the brightness, falls evenly.
- A fade leads to a single black frame if the light, falling half again as fast, would be gone by
  then. An exit does if all that's lit draws toward an edge, and would be past it by then.
- A black tile with 3 or more frames missing on one side is judged by its other side.
- A tile that's black in over three quarters of a clip, or half if it borders other black, is taken
  to be meant so, unless it's a hole, is in a patch as in rule 13, or takes its light out of the
  picture.
- A patch's tiles have to be lit together, in the same four frames. Each frame's patch is judged by
  itself, and a grid that's under three tiles wide or high has none that's inside it. Flashes of the
  whole picture don't count toward the four.
- Where most of the picture stands still, a lasting patch is taken for a window if an edge is seen
  to cover it, and for a lamp if its light fades evenly.
- In a clip with a lasting patch, or a black frame in an entrance, an exit or a fade, another frame
  is only redone if it looks wrong both with those frames left out and with them filled in.
- A tile that goes black is taken for ground if motion explains the drop, and it has a dark
  neighbor, the black spreads from it, or it's dimming or at the picture's edge with black within
  three tiles.
- A hole has to drop by more than `--tolerance`, from tiles that `--black` doesn't make black.
- If the frame on one side of a hole is missing, nobody's neighbor or all black, the next one stands
  in for it. If that's so on both sides, the rule for holes doesn't apply.
- Black tiles are judged as if a flash that brightens most of the picture weren't there. In a
  picture that's mostly black, it's enough that it lights up all the black, and a third of the rest.
- The black beside a faulty flash is no hole, unless the frame on its other side shows that it is.
- A frame with a hole is reported as black, at its first hole, whatever else is wrong in its
  picture.
- The first frame of a frozen picture is good. A picture that stands for 6 frames or more next to a
  fade is only worth a look, unless the fade then catches up.
- Frames are compared across a freeze as across missing frames. A rest that ends in steady motion is
  allowed up to five such frames, in case it ends in a freeze. Next to an all-black picture, that's
  only so if what's lit could have come or gone in that time.
- Motion eases into a rest if it slows for three steps, and the last is under half the one before.
  Less will do for a faint step, if the rest lasts 4 frames or more.
- A repeat with motion only at the picture's edge is frozen if that motion goes on after it. From 6
  frames up it's only worth a look, unless the picture's total light stays the same.
- A picture slows into a turn if its last step, over all tiles, is under five sixths of the one
  before.
- If a clip begins too late to show the picture slowing into a turn, it has to speed up on the way
  back. If frames are lost on one side of a turn, the frames that are equally far off are compared.
- Two equal frames at a clip's start or end are a turn if the step next to them is at most three
  fifths of the one beyond it, and the picture goes on gathering speed.
- A change within six steps of a turn isn't sudden if it's made in reverse on the turn's other side.
- A turn near a clip's end is looked for within 6 frames of it, in the tiles within 8 of the change.
  One other frame there may be faulty, if it plainly stands out.
- Something that passes in front of a varied ground is followed for 5 tiles each way, across gaps of
  up to 6 frames, if it crosses a tile in 8 frames or fewer. It doesn't excuse a step in which most
  of the picture's light shifts.
- A pan is measured over 12 frames at a time, and has to change the picture across three quarters of
  its width, or of its height if it moves up or down. A tile is compared with 5 frames each way.
- A leap changes over half of the lit tiles, and a quarter of all, by more than `--tolerance`. They
  have to go mostly one way, or else over twice as far as the motion just before took them.
- A burst needs 4 calm frames on one side, or 8 if it lasts 50 frames or more. Fewer will do if the
  very same picture is back within a few frames.
- A light is smooth if each of its leaps has a step beside it that goes at least half as far the
  same way, and a third that doesn't turn sharply back.
- Unless it's an odd machine's, flicker lasts at most 24 frames at a clip's end, and 49 inside it. A
  longer change is worth a look.
- A handover puts the picture back if it undoes any sudden changes since the last sudden handover,
  in whichever chunk they are. In otherwise steady light, it may also undo a slow change that's all
  in the chunk next to it. One that does more than that can still make its machine odd.
- A machine isn't odd for a fault that begins at its handover and ends inside its own chunk, or the
  other way around, unless it has a whole chunk like that too.
- If a clip has no odd machine, and removing the flicker would leave under 55% of it, there's no
  telling which frames are right, so they're all redone.
- Missing frames, clashes, overwritten renders, distrusted frames and frames from before `since`
  count neither for nor against a machine. Other stale frames count against it, even if it was
  distrusted when it made them, and so do rejected ones. An approved frame counts as good.
- Luck alone brings up a suspect on at most one night in ten, if faults fall on frames at random.
  Odds that are exactly at that limit make a suspect.
- The faults that the others' rate would give a machine are rounded down to a thousandth per shot.
