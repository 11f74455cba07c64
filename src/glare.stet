// Follows the picture's light as a whole. A wrong setup usually shifts all of it, which motion
// doesn't, so this shows such a change where motion or a gap would excuse it in each tile.
//
// A step is named by the index of the frame that it leads into.
import ./pictures { Frame, frame_gap }
import ./thresholds { Thresholds }

const longest_gap = 7   // The light may really change while more frames than this go by.
const speed_up = 4      // A fade's last step can be about three times the one before.
const longest_pose = 3  // A fade may be animated on twos or threes.

// If most of what's lit gets clearly brighter in one step, or clearly darker, and it's no part of a
// fade, this returns the first such tile.
pub fn shifted_tile(frames: [Frame], step: Int, thresholds: Thresholds) -> Int? {
  (before, after) = (frames[step - 1].grid, frames[step].grid)
  (gained, gap) = (gain(frames, step), frame_gap(frames[step - 1].number, frames[step].number))
  leeway = thresholds.leeway(gap)
  if gap > longest_gap or gained.abs() <= leeway { return none }

  var lit = 0, shifted = List<Int>()
  for tile, change in before.changes_to(after) {
    if min(before.tiles[tile], after.tiles[tile]) <= thresholds.black { continue }
    lit += 1
    if change * gained.sign() > leeway { shifted.push(tile) }
  }

  if 2 * shifted.size <= lit or gained.abs() <= leeway * lit { return none }
  for way in [-1, 1] {
    next = next_change(frames, step, way) else continue
    next_gap = frame_gap(frames[next - 1].number, frames[next].number)
    if speed_up * gap * gain(frames, next) * gained.sign() >= gained.abs() * next_gap {
      return none
    }
  }

  shifted[0]
}

pub fn gain(frames: [Frame], step: Int) -> Int {
  frames[step].grid.total_light() - frames[step - 1].grid.total_light()
}

fn next_change(frames: [Frame], step: Int, way: Int) -> Int? {
  for distance in 1..=longest_pose {
    next = step + way * distance
    if 0 < next < frames.size and frames[next].grid != frames[next - 1].grid { return next }
  }

  none
}

// Whether one step takes back about as much light as another clearly adds, or the other way around.
pub fn undoes(frames: [Frame], one: Int, other: Int, thresholds: Thresholds) -> Bool {
  (some(back), some(made)) =
    (clear_gain(frames, one, thresholds), clear_gain(frames, other, thresholds)) else return false
  2 * (made + back).abs() < made.abs()
}

// It's none if the step mostly moves light about.
fn clear_gain(frames: [Frame], step: Int, thresholds: Thresholds) -> Int? {
  if not (0 < step < frames.size) { return none }
  changes = frames[step - 1].grid.changes_to(frames[step].grid)
    .filter(it => it.abs() > thresholds.tolerance)
  if 3 * changes.sum().abs() > changes.sum(it => it.abs()) { changes.sum() } else { none }
}
