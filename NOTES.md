# Notes

## Open questions about the spec
- **What does a listing look like?** The spec gives no format, so README.md defines one.
- **What makes a frame stale?** Here it has another scene version than its shot's, or it finished
  before the shot's `since` time.
- **What's faulty, when a small grid can't tell a fault from an effect?** Here the majority of the
  frames around it are taken to be right, and the crew declares what's meant, with `cut` and `hold`.

## Rules that must always hold
1. Every missing or faulty frame is in the printed ranges, exactly once.
2. No other frame is in them.
3. Frames are never compared across a declared cut, or between shots.
4. Steady motion isn't a fault, and a good frame isn't blamed for its bad neighbor.
5. A machine is suspected only by comparison with other machines on the same shots.
6. A listing that can't be understood is refused, and never reported as a good night.

## Other rules
- A listing is refused, with the line's number, for any line that's wrong, such as a frame outside
  its shot's range. One with no shots is refused too.
- Frame numbers run from 0 to 2,147,483,647. Negative ones are refused.
- A version that's newer than the shot's declared one is stale too.
- Stale and clashing frames aren't used as neighbors. Frames are compared across the gaps that they
  and missing frames leave, with more change allowed for a longer gap.
- A clip, which is the frames between two cuts, is faulty if it's all black, unless it's all held.
- A tile that's black in over three quarters of a clip, or half if it borders other black, is taken
  to be meant so.
- The first frame of a frozen picture is good. A picture that stands for 6 frames or more next to a
  fade is only worth a look, unless the fade then catches up.
- Flicker lasts at most 24 frames at a clip's end, and 49 inside it. A longer change is worth a look.
- If removing the flicker would leave under 55% of a clip, there's no telling which frames are right,
  so they're all redone.
- Missing frames, clashes, overwritten renders and frames from before `since` count neither for nor
  against a machine. Other stale frames count against it.
- Luck alone brings up a suspect on at most one night in ten, if faults fall on frames at random.
