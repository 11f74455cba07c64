# Notes

## Open questions about the spec
There are none.

## Rules that must always hold
README.md and DETAILS.md define the words, such as a *bright* tile and a *visible* frame. The limits
in README.md give the cases in which the picture checks fall short of these rules.

1. The printed ranges hold every missing or faulty frame exactly once, and no other. A wanted frame
   that isn't listed is missing. A frame that its shot's step skips is never in a range, and no
   range runs across one. A rejected or distrusted frame is faulty, and an approved one is good,
   whatever the rules below say of its picture.
2. A listing that can't be understood is refused, and never reported as a good night.
3. A mark never decides a render that finished after it, and no approval ships a missing, stale or
   clashing frame. The order of the `approve`, `reject` and `distrust` lines never matters.
4. Another frame's verdict is never changed by a skipped frame's render, by what a rejected or
   distrusted frame shows, or by the version of a render from before `since`.
5. Frames are never compared across a declared cut, or between shots.
6. The wanted frames' pictures are judged as if the frames between them were missing. So with a
   step, the rules below on pictures hold only as far as they do across such gaps.
7. A good frame isn't blamed for a neighbor that has a hole, is frozen or is bad in any other way.
   Where sparing a frozen frame's neighbor would ship a hole, rule 10 holds. There are two accepted
   exceptions. If a freeze runs on from a rest or a turn, all the repeats but the first may be
   redone. If a clip is black until something is suddenly in full view, the whole run of black is
   redone.
8. Steady motion isn't a fault, whatever it passes in front of, and nor is black ground that it
   uncovers for two frames or more. The accepted exception is black that follows a fade or an exit
   which missing frames hide. The other way around, a tile that stays black in a moving thing may
   pass for ground if the total light wavers anyway.
9. Something that slows, turns and goes back the way it came isn't frozen. The accepted exception is
   a turn that a freeze runs on from. Something that stops dead is frozen, unless there's a hold.
10. A one-frame black hole in a lit object is redone, whatever is behind the object. Sparing a swing
    or a pan ships neither a hole nor a flash.
11. A black patch inside a lit picture, whose tiles are bright in four frames, never passes just
    because most frames have it.
12. A single all-black frame between two visible ones of its clip is redone, across any gap, unless
    the listed frames show a fade or an exit leading to it.
13. A run of bad frames never passes just because they differ from each other. The accepted
    exception is noise that runs to a clip's start or end.
14. All the frames of a clip's odd machine are redone, unless they're approved, and no others on
    their account. A brief fault neither hides an odd machine nor makes a good one odd, and a
    machine is never odd for putting the picture back as it was.
15. A machine is suspected only by comparison with other machines on the same shots.

## Other rules
These are the ones that SPEC.md, README.md and its page DETAILS.md don't give.

- Times are compared to the microsecond. Finer digits are dropped.
- Frame numbers run from 0 to 2,147,483,647. Negative ones are refused.
- Frames are compared across the gaps that missing, stale, clashing, rejected and distrusted frames
  leave, with more change allowed for a longer gap.
- A frame inside a still picture's range needs no approval to take that line off "Worth a look" if
  it's stale, clashing, rejected or distrusted, or is a fault that shows another picture.
- A clip, which is the frames between two cuts, is faulty if it's all black, unless it's all held.
- A lit picture of up to 3 frames among all-black ones is flicker, if the black is meant without it.
- A fade may end with a step that's about three times the one before, if the light itself, which is
  the square of the brightness, falls evenly.
- A fade leads to a single black frame if the light, falling half again as fast, would be gone by
  then. An exit does if all that's lit draws toward an edge, and would be past it by then.
- A black tile with 3 or more frames missing on one side is judged by its other side.
- A tile that's black in over three quarters of a clip, or half if it borders other black, is taken
  to be meant so, unless it's a hole, is in a patch as in rule 11, or takes its light out of the
  picture.
- A patch's tiles have to be bright together, in the same four frames. Each frame's patch is judged
  by itself, and a grid that's under three tiles wide or high has none that's inside it.
- Where most of the picture stands still, a lasting patch is taken for a window if an edge is seen
  to cover it, and for a lamp if its light fades evenly.
- In a clip with a lasting patch, or a black frame in an entrance, an exit or a fade, another frame
  is only redone if it looks wrong both with those frames left out and with them filled in.
- A tile that goes black is taken for ground if motion explains the drop, and it has a dark
  neighbor, the black spreads from it, or it's dimming or at the picture's edge with black within
  three tiles.
- A hole has to drop by more than `--tolerance`, from tiles that `--black` doesn't make black.
- If the frame on one side of a hole is missing, nobody's neighbor or all black, the next one stands
  in for it. If that's so on both sides, the rule for holes doesn't apply.
- Black tiles are judged as if a flash that brightens most of the picture weren't there. In a
  picture that's mostly black, it's enough that it lights up all the black, and a third of the rest.
- The black beside a faulty flash is no hole, unless the frame on its other side shows that it is.
- A frame with a hole is reported as black, at its first hole, whatever else is wrong in its
  picture.
- The first frame of a frozen picture is good. A picture that stands for 6 frames or more next to a
  fade is only worth a look, unless the fade then catches up.
- Frames are compared across a freeze as across missing frames. A rest that ends in steady motion is
  allowed up to five such frames, in case it ends in a freeze. Next to an all-black picture, that's
  only so if what's lit could have come or gone in that time.
- Motion eases into a rest if it slows for three steps, and the last is under half the one before.
  Less will do for a faint step, if the rest lasts 4 frames or more.
- A repeat with motion only at the picture's edge is frozen if that motion goes on after it. From 6
  frames up it's only worth a look, unless the picture's total light stays the same.
- A picture slows into a turn if its last step, over all tiles, is under five sixths of the one
  before.
- If a clip begins too late to show the picture slowing into a turn, it has to speed up on the way
  back. If frames are lost on one side of a turn, the frames that are equally far off are compared.
- Two equal frames at a clip's start or end are a turn if the step next to them is at most three
  fifths of the one beyond it, and the picture goes on gathering speed.
- A change within six steps of a turn isn't sudden if it's made in reverse on the turn's other side.
- A turn near a clip's end is looked for within 6 frames of it, in the tiles within 8 of the change.
  One other frame there may be faulty, if it plainly stands out.
- Something that passes in front of a varied ground is followed for 5 tiles each way, across gaps of
  up to 6 frames, if it crosses a tile in 8 frames or fewer. It doesn't excuse a step in which most
  of the picture's light shifts.
- A pan is measured over 12 frames at a time, and has to change the picture across three quarters of
  its width, or of its height if it moves up or down. A tile is compared with 5 frames each way.
- A leap changes over half of the lit tiles, and a quarter of all, by more than `--tolerance`. They
  have to go mostly one way, or else over twice as far as the motion just before took them.
- A burst needs 4 calm frames on one side, or 8 if it lasts 50 frames or more. Fewer will do if the
  very same picture is back within a few frames.
- A light is smooth if each of its leaps has a step beside it that goes at least half as far the
  same way, and a third that doesn't turn sharply back.
- A handover puts the picture back if it undoes any sudden changes since the last sudden handover,
  in whichever chunk they are. In otherwise steady light, it may also undo a slow change that's all
  in the chunk next to it. One that does more than that can still make its machine odd.
- A machine isn't odd for a fault that begins at its handover and ends inside its own chunk, or the
  other way around, unless it has a whole chunk like that too.
- If a clip has no odd machine, and removing the flicker would leave under 55% of it, there's no
  telling which frames are right, so they're all redone.
- Missing frames and overwritten renders count neither for nor against a machine.
- Luck alone brings up a suspect on at most one night in ten, if faults fall on frames at random.
  Odds that are exactly at that limit make a suspect.
- The faults that the others' rate would give a machine are rounded down to a thousandth per shot.
