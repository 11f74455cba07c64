// Tells a light that rises and falls smoothly from uneven flicker. Both may begin with a leap.
//
// A path lists some pictures' indexes in order, and a step is named by its place in the path.
// `pace` is that of the motion around them.
import ./leaps { Reel, fade_end }

const frames_per_jolt = 6   // A smooth light may have a flash in it, if there are few.
const shortest_flashed = 8  // In a shorter path, there's too little left to see without a flash.
const even_share = 0.5      // A step in a rise or a fall has one beside it that goes this far.
const even_share_wavy = 0.8

pub fn is_smooth(reel: Reel, from: Int, to: Int, pace: F64) -> Bool {
  path = List.filled_by(to + 1 - from, at => from + at)
  jolts = jolts_in(reel, path, pace)
  first = jolts.first() else return true

  // A flash on the way mustn't get all of it redone, even one that hides how it begins or ends.
  if first > 0 and not jolts.has(path.size - 2) and frames_per_jolt * jolts.size <= path.size {
    return true
  }

  path.size >= shortest_flashed
    and [first, first + 1, first + 2, first + 3].any(
      at => 0 < at < path.size - 1
        and is_spike(reel, path[at])
        and jolts_in(reel, path[..at] + path[at + 1..], pace).is_empty()
    )
}

fn is_spike(reel: Reel, index: Int) -> Bool {
  way_in = (index - 1, index)
  min(reel.progress(index - 1, index, way_in), -reel.progress(index, index + 1, way_in))
    > 3.0 * reel.tolerance()
}

// The leaps that are no part of a rise or a fall. If the light goes up and down twice, it may be
// flicker that happens to wave, so more is asked of its first and last steps.
fn jolts_in(reel: Reel, path: [Int], pace: F64) -> List<Int> {
  leaps = List
    .filled_by(path.size - 1, step => step)
    .filter(step => reel.is_leap(path[step], path[step + 1], pace))
  is_wavy = leaps.chunks_by(step => reel.gain(path[step], path[step + 1]) > 0.0).size >= 4
  leaps.filter(step => {
    share = if meets_dark(reel, path[step], path[step + 1]) {
      1.0 / fade_end
    } else if is_wavy and (step == 0 or step == path.size - 2) {
      even_share_wavy
    } else {
      even_share
    }

    not carries_on(reel, path, step, share)
  })
}

// Whether one of two pictures is so much darker that the step between them may end a fade.
fn meets_dark(reel: Reel, one: Int, other: Int) -> Bool {
  (first, second) = (reel.pictures[one].grid.total_light(), reel.pictures[other].grid.total_light())
  3 * min(first, second) < max(first, second)
}

// Whether a step next to this one goes at least this share as far, and a third doesn't turn sharply
// back.
fn carries_on(reel: Reel, path: [Int], step: Int, share: F64) -> Bool {
  like = (path[step], path[step + 1])
  least = share * (reel.progress(like.0, like.1, like) - reel.tolerance() / 2.0)
  for second in [step - 1, step + 1] {
    if not (0 <= second < path.size - 1)
        or reel.progress(path[second], path[second + 1], like) < least {
      continue
    }

    // The third step, and the picture where it joins the two. A pause there is no sharp turn.
    (first, last) = (min(step, second), max(step, second) + 1)
    for (third, joint) in [(first - 1, first), (last, last)] {
      if 0 <= third < path.size - 1
          and (reel.pictures[path[joint]].numbers.size > 1
            or reel.progress(path[third], path[third + 1], like) >= -reel.tolerance()) {
        return true
      }
    }
  }

  false
}
