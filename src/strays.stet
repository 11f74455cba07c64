// A stray is a picture that's so plainly faulty that the steps to and from it say nothing about
// motion.
import ./bursts { Burst, burst_around }
import ./pictures { Picture }
import ./thresholds { Thresholds }
import ./turn_pairs

// The picture must have another on each side.
pub fn is_stray(pictures: [Picture], index: Int, bursts: [Burst], thresholds: Thresholds) -> Bool {
  burst_around(bursts, index)?.is_wild == true
    or is_blip(pictures, index)
    or is_flash(pictures, index, thresholds)
}

// Whether a picture's neighbors are much more like each other than either is like it, and it isn't
// just the far end of a swing that builds up over several frames.
fn is_blip(pictures: [Picture], index: Int) -> Bool {
  grid = pictures[index].grid
  before = pictures[index - 1].grid
  after = pictures[index + 1].grid
  2 * before.distance(after) < min(grid.distance(before), grid.distance(after))
    and not turn_pairs.is_turn(pictures, index - 1, index, index + 1)
    and not [-1, 1].all(
      way => pictures.get(index + 2 * way) is some(outer)
        and 2 * grid.distance(outer.grid) > 3 * grid.distance(pictures[index + way].grid)
    )
}

// The same for most of a calm picture, though something in it may move far meanwhile.
fn is_flash(pictures: [Picture], index: Int, thresholds: Thresholds) -> Bool {
  (before, grid, after) = (pictures[index - 1].grid, pictures[index].grid, pictures[index + 1].grid)
  onset = before.typical_distance(grid)
  if onset <= thresholds.tolerance { return false }
  least = min(onset, grid.typical_distance(after))
  least > max(Int(thresholds.tolerance), 2 * before.typical_distance(after))
    and [-1, 1].all(way => is_calm(pictures, index + way, way, thresholds))
}

// Whether most tiles change little next to this picture: after it if `way` is 1, or else before.
fn is_calm(pictures: [Picture], index: Int, way: Int, thresholds: Thresholds) -> Bool {
  next = pictures.get(index + way) else return true
  pictures[index].numbers.size > 1
    or pictures[index].grid.typical_distance(next.grid) <= thresholds.tolerance
}
