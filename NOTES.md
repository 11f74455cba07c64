# Notes

## Open questions about the spec
- **Should all the repeats be redone if a frozen frame runs on from frames that are rightly equal,
  as at a rest or a turn?** They have the same grid, so there's no telling which is the frozen one.
  Here, if the picture is found frozen, every frame of it but the first is redone.
- **When a tile of a moving thing stays black for a few frames, and could be ground, which matters
  more: rule 1 or rule 9?** Here it's redone if the picture's total light shows the loss. If that
  total wavers anyway, it's mostly taken for ground, so about a quarter of such faults pass.
- **If a clip is black until something is suddenly in full view, which matters more: rule 1 or rule
  10?** Black frames and a long freeze of the empty picture have the same grids. Here the whole run
  of black is redone, with any good frames at its start. The alternative is to pass it all.
- **Should a frame from before `since` set a shot's default version?** Here it does, so after a
  rollback, one leftover makes the night's frames stale, and they count against their machines. The
  alternative is to take the highest version among the night's own frames.
- **Should the majority still be trusted if a tile is black for over three quarters of a clip?** Here
  it is, so the few good frames are redone as flicker, and the others pass. The alternative is to
  redo the black ones, which would misjudge a flash in a black sky.
- **Should something that stops dead, and stays so to the clip's end, be redone as frozen?** Here it
  is, unless there's a hold. The alternative is to list it as worth a look.

## Rules that must always hold
1. Every missing or faulty frame is in the printed ranges, exactly once.
2. No other frame is in them.
3. Frames are never compared across a declared cut, or between shots.
4. Steady motion isn't a fault, and a good frame isn't blamed for its bad neighbor.
5. A machine is suspected only by comparison with other machines on the same shots.
6. A listing that can't be understood is refused, and never reported as a good night.
7. A one-frame black hole in a lit object is redone, whatever is behind the object.
8. A good frame isn't blamed for its neighbor's black hole.
9. Black ground that steady motion uncovers for two frames or more is never a fault.
10. A frozen frame gets no other frame redone. Where this clashes with rule 7, rule 7 holds.
11. Something that slows, turns and goes back the way it came isn't frozen.

## Other rules
- A listing is refused, with the line's number, for any line that's wrong, such as a frame outside
  its shot's range. One with no shots is refused too.
- Frame numbers run from 0 to 2,147,483,647. Negative ones are refused.
- A version that's newer than the shot's declared one is stale too.
- Stale and clashing frames aren't used as neighbors. Frames are compared across the gaps that they
  and missing frames leave, with more change allowed for a longer gap.
- A clip, which is the frames between two cuts, is faulty if it's all black, unless it's all held.
- A lit picture of up to 3 frames among all-black ones is flicker, if the black is meant without it.
- A fade may end with a step that's about three times the one before, if the light itself, which is
  the square of the brightness, falls evenly.
- A black tile with 3 or more frames missing on one side is judged by its other side.
- A tile that's black in over three quarters of a clip, or half if it borders other black, is taken
  to be meant so, unless it's a hole or takes its light out of the picture.
- A tile that goes black is taken for ground if motion explains the drop, and it has a dark neighbor,
  the black spreads from it, or it's dimming or at the picture's edge with black within three tiles.
- A hole has to drop by more than `--tolerance`, from tiles that `--black` doesn't make black.
- If the frame on one side of a hole is missing, stale, clashing or all black, the next one stands
  in for it. If that's so on both sides, the rule for holes doesn't apply.
- Black tiles are judged as if a flash that brightens most of the picture weren't there.
- The black beside a faulty flash is no hole, unless the frame on its other side shows that it is.
- A frame with a hole is reported as black, at its first hole, whatever else is wrong in its picture.
- The first frame of a frozen picture is good. A picture that stands for 6 frames or more next to a
  fade is only worth a look, unless the fade then catches up.
- Frames are compared across a freeze as across missing frames. A rest that ends in steady motion
  is allowed up to five such frames, in case it ends in a freeze. Next to an all-black picture, that's
  only so if what's lit could have come or gone in that time.
- Motion eases into a rest if it slows for three steps, and the last is under half the one before.
  Less will do for a faint step, if the rest lasts 4 frames or more.
- A repeat with motion only at the picture's edge is frozen if that motion goes on after it. From 6
  frames up it's only worth a look, unless the picture's total light stays the same.
- A picture slows into a turn if its last step, over all tiles, is under five sixths of the one
  before.
- If a clip begins too late to show the picture slowing into a turn, it has to speed up on the way
  back. If frames are lost on one side of a turn, the frames that are equally far off are compared.
- A change within six steps of a turn isn't sudden if it's made in reverse on the turn's other side.
- Flicker lasts at most 24 frames at a clip's end, and 49 inside it. A longer change is worth a look.
- If removing the flicker would leave under 55% of a clip, there's no telling which frames are right,
  so they're all redone.
- Missing frames, clashes, overwritten renders and frames from before `since` count neither for nor
  against a machine. Other stale frames count against it.
- Luck alone brings up a suspect on at most one night in ten, if faults fall on frames at random.
  Odds that are exactly at that limit make a suspect.
- The faults that the others' rate would give a machine are rounded down to a thousandth per shot.
