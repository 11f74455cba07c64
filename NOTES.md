# Notes

## Open questions about the spec
- **What does a listing look like?** The spec gives no format, so README.md defines one.
- **What makes a frame stale?** Here it has another scene version than its shot's, or it finished
  before the shot's `since` time.
- **What's faulty, when a small grid can't tell a fault from an effect?** Here the majority of the
  frames around it are taken to be right, and the crew declares what's meant, with `cut` and `hold`.

## Rules that must always hold
1. Every missing or faulty frame is in the printed ranges, exactly once.
2. No other frame is in them.
3. Frames are never compared across a declared cut, or between shots.
4. Steady motion isn't a fault, and a good frame isn't blamed for its bad neighbor.
5. A machine is suspected only by comparison with other machines on the same shots.
6. A listing that can't be understood is refused, and never reported as a good night.
