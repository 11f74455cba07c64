// Follows the picture's light as a whole. A wrong setup usually shifts all of it, which motion
// doesn't, so this shows such a change where motion or a gap would excuse it in each tile.
//
// A step is named by the index of the frame that it leads into.
import ./pictures { Frame, frame_gap }
import ./shifts
import ./thresholds { Thresholds }

const longest_shift_gap = 7  // The light may really change while more frames than this go by.
const fade_margin = 4  // This leaves room for a fade's last step, which can be three times another.
const longest_pose = 3  // A fade may be animated on twos or threes.

// The first tile of a shift that the total light bears out, unless it's part of a fade.
pub fn sudden_shift(frames: [Frame], step: Int, thresholds: Thresholds) -> Int? {
  (before, after) = (frames[step - 1], frames[step])
  (gained, gap) = (gain(frames, step), frame_gap(before.number, after.number))
  leeway = thresholds.leeway(gap)
  if gap > longest_shift_gap or gained.abs() <= leeway { return none }

  shift = try shifts.find(before.grid, after.grid, gap, thresholds)
  if gained * shift.sign <= leeway * shift.lit { return none }
  for way in [-1, 1] {
    next = next_change(frames, step, way) else continue
    next_gap = frame_gap(frames[next - 1].number, frames[next].number)
    if fade_margin * gap * gain(frames, next) * gained.sign() >= gained.abs() * next_gap {
      return none
    }
  }

  shift.tile
}

pub fn gain(frames: [Frame], step: Int) -> Int {
  frames[step].grid.total_light() - frames[step - 1].grid.total_light()
}

fn next_change(frames: [Frame], step: Int, way: Int) -> Int? {
  for distance in 1..=longest_pose {
    next = step + way * distance
    if 0 < next < frames.size and frames[next].grid != frames[next - 1].grid { return next }
  }

  none
}

// Whether one step takes back about as much light as another clearly adds, or the other way around.
pub fn undoes(frames: [Frame], one: Int, other: Int, thresholds: Thresholds) -> Bool {
  (some(back), some(made)) =
    (clear_gain(frames, one, thresholds), clear_gain(frames, other, thresholds)) else return false
  2 * (made + back).abs() < made.abs()
}

// It's none if the step mostly moves light about.
fn clear_gain(frames: [Frame], step: Int, thresholds: Thresholds) -> Int? {
  if not (0 < step < frames.size) { return none }
  changes = frames[step - 1].grid.changes_to(frames[step].grid)
    .filter(it => it.abs() > thresholds.tolerance)
  if 3 * changes.sum().abs() > changes.sum(it => it.abs()) { changes.sum() } else { none }
}
