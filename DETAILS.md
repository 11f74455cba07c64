# The picture checks in detail

This is the fine print of [README.md](README.md), which defines the words that are used here and
lists the limits of these rules.

## Black tiles

A frame with a hole is redone as black, whatever is behind the object, and the frames beside it
aren't redone on its account. The frames just before and after have to be in the same clip. It's no
hole if something dark is seen to travel through the tile, such as a passing bar or the gap between
two lit things. Nor is it if the tile fades through black, or if an object's edge is seen to uncover
it and cover it again.

The black ground that a steadily moving thing uncovers, or is about to cover, is no fault, however
long it stays black. But a tile that stays black for two frames or more, between two where it's
bright, is redone whatever moves around it, if the picture loses that light and its total is
otherwise steady.

If a patch doesn't reach the picture's edge, and its tiles are all bright in at least four frames of
the clip, it's redone as black however long it lasts, unless a fade or motion explains it. The
frames that show it bright aren't redone on its account. Any other black that most of a clip has may
be sky, and is trusted. If that's a fault, the few frames without it are redone as flicker, unless
an odd machine made it.

Black that travels with the whole picture, steadily and within `--speed`, is no fault, as long as
the frames around agree with all of that frame. A hole or a flash that they show up is redone.

## Frames that are black all over

A run of all-black frames is redone if it's seen to begin or end abruptly.

A single all-black frame between two visible ones of its clip is redone, however many frames are
skipped or missing around it, unless the listed frames show a fade or an exit leading to it.

One all-black frame is redone alone if an entrance, an exit or a fade runs across it. That's so if
the light grows from one side of it to the other, was already growing before, and doesn't fall back
after. If a clip is black until something is suddenly in full view, the whole run of black is
redone. A cut and a hold together declare it as meant: a `cut` at the first lit frame, and a `hold`
on the black.

## Freezes and turns

A frozen frame is redone alone: the jump after it isn't held against other frames. A rest is no
fault if the motion eases into it and out of it.

Exactly two equal frames are a *turn*, and pass, if the picture slows into them, and the frames just
before and after them are more like each other than either is like the pair.

A smooth turn near either end of a clip passes, if the frames before it lie on the path that the
picture takes on its way back, and it gathers speed as it goes. A flash is off that path.

## Flicker and motion

A change counts as steady motion if a similar one carries on nearby, for three frames in a row. It
also does if the same brightness covers tile after tile in a line, steadily and within `--speed`,
whatever was there before. So a car may pass a dark post.

If most of the picture leaps off its course and then leaps back, the frames between are a *burst*.
It gets the answer that an even flash over those frames would, however they differ from each other,
and even if they're noise. A light that rises and falls smoothly passes.

## Scores

Tests pin how often the picture checks fail on fixed sets of drawn clips with no step, so that a
change for the worse shows.

With every kind of fault planted in 12,000 frames, of which about 2,500 are faulty
(src/nights.tests):

| Scene, with or without a letterbox | Faulty frames missed | Good frames redone |
|-|-|-|
| A moving light, or a slow pan | 0 | 0 |
| A black box that crosses a lit set | 0 | 1 |
| A fast pan | 10 or 11 | 4 or 5 |

In 400 clips of walks, drives and swings, mostly over black (src/trials.tests):

| Damage to each clip | Faulty frames missed | Good frames redone |
|-|-|-|
| None | | 2 |
| A hole | 2 of 356 | 3 |
| A tile that's black for 2 to 5 frames | 237 of 951 | 27 |
| A flash | 0 of 400 | 51 |
| One frozen frame | 5 of 365 | 8 |
| A freeze of 2 to 5 frames | 133 of 1,353 | 71 |
| A frozen frame, and then a hole | 14 of 714 | 9 |
| A frozen frame, and then a tile that's black for 2 to 5 | 264 of 1,239 | 50 |

In 100 pans of 16 frames over a set that's 40% black, at three quarters of a tile a frame
(src/camera.tests):

| Pan | Damage to each clip | Faulty frames missed | Good frames redone |
|-|-|-|-|
| Level | None | | 0 |
| Level | A hole | 1 | 1 |
| Level | A flash | 2 | 1 |
| Slanting | None | | 57 |
| Slanting | A hole | 6 | 52 |
| Slanting | A flash | 19 | 80 |

In 300 pans and swings with one machine a quarter too dark, dealt in chunks of 8 to 40 frames, and
300 more in turns of 1 to 3 (src/farms.tests). At least as many frozen frames are missed if no
machine is dark:

| Next to a handover | Clips with a fault missed, in chunks and in turns | Clips with a good frame redone |
|-|-|-|
| Nothing | 0 and 4 | 0 and 15 |
| A flash | 0 and 6 | 0 and 13 |
| A black frame | 0 and 6 | 0 and 13 |
| A frozen frame | 15 and 16 | 0 and 14 |
| Three missing frames | 0 and 5 | 1 and 13 |

In 400 drives past walls of random tiles, from 70 to 150 or from 40 to 200 (src/passing.tests):

| Damage to each clip | Clips with the fault missed | Clips with a good frame redone |
|-|-|-|
| None | | 0 |
| A flash | 0 | 0 |
| A flash in one tile of the road | 36 | 2 |
