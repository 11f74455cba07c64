// Tells when the change at a handover only puts the picture back as it was.
//
// A step is named by the index of the frame that it leads into. The comments are worded for a
// change that comes before the handover, which is when `way` is -1. The same holds for a later one,
// with the clip run backward.
import ./footage { Footage }
import ./glare
import ./pictures { Frame, is_handover }
import ./thresholds { Thresholds }

const most_changes = 50  // This many sudden changes are followed back from a handover.

// Whether a sudden handover undoes what has changed inside the chunks since the last sudden one.
// `tiles` has a tile that changes suddenly for each step, if any does.
pub fn is_undone(
  frames: [Frame],
  footage: Footage,
  tiles: [Int?],
  handover: Int,
  way: Int,
) -> Bool {
  tile = tiles[handover] else return false
  thresholds = footage.thresholds
  var changes = List<Int>(), calm_handovers = List<Int>(), step = handover + way
  while 0 < step < frames.size and changes.size < most_changes {
    if is_handover(frames, step) {
      if tiles[step] is not none { break }
      calm_handovers.push(step)
    } else if tiles[step] is not none {
      changes.push(step)
      (start, end) = (min(step, handover), max(step, handover))
      if (cancels(frames, handover, tile, changes, thresholds) or bound_burst(footage, start, end))
          and not leave_change(frames, start, end, thresholds) {
        return true
      }
    }

    step += way
  }

  // A change that's too slow to be sudden is a fade, unless it's all in the one chunk before.
  first = calm_handovers.first() else return false
  second = calm_handovers.get(1) else step
  glare.sudden_shift(frames, handover, thresholds) is not none
    and restores_light(frames, handover, way, [first, if way == 1 { second - 1 } else { second }])
}

// Whether a handover takes back about as much as these steps add. That's in the picture's whole
// light if it shifts, since things move on meanwhile, and otherwise in this tile.
fn cancels(
  frames: [Frame],
  handover: Int,
  tile: Int,
  steps: [Int],
  thresholds: Thresholds,
) -> Bool {
  all = [handover] + steps
  is_light = all.any(step => glare.sudden_shift(frames, step, thresholds) is not none)
  changes = all.map(step => if is_light {
    glare.gain(frames, step)
  } else {
    Int(frames[step].grid.tiles[tile]) - Int(frames[step - 1].grid.tiles[tile])
  })

  2 * changes.sum().abs() < changes[0].abs()
}

// Whether two steps are a burst's edges, however they differ. If it's calm, the light has to be
// back too, or the next machine could have a fault of its own.
fn bound_burst(footage: Footage, start: Int, end: Int) -> Bool {
  index = footage.pictures.partition_point(picture => picture.place < start)
  burst = footage.burst_at(index) else return false
  allowed = footage.pictures[index].grid.tiles.size * Int(footage.thresholds.tolerance)
  footage.places_of(burst) == (start, end)
    and (burst.is_wild or (footage.totals[burst.to] - footage.totals[burst.from]).abs() <= allowed)
}

// Whether some tile is still clearly changed after two steps, though nothing moves near it.
fn leave_change(frames: [Frame], start: Int, end: Int, thresholds: Thresholds) -> Bool {
  spells = [(max(start - 2, 0), start - 1), (start, end - 1), (end, min(end + 1, frames.size - 1))]
  motion = spells.map(((from, to)) => frames[from].grid.changes_to(frames[to].grid))
  grid = frames[start - 1].grid
  for tile, change in grid.changes_to(frames[end].grid) {
    if change.abs() > 2 * Int(thresholds.tolerance)
        and not grid.any_near(
          tile,
          thresholds.speed,
          near => motion.any(changes => 2 * changes[near].abs() > thresholds.tolerance),
        ) {
      return true
    }
  }

  false
}

// Whether the light after a handover lasts to its chunk's end, and is that of these earlier frames.
fn restores_light(frames: [Frame], handover: Int, way: Int, earlier: [Int]) -> Bool {
  start = if way == 1 { handover - 1 } else { handover }
  var end = start
  while frames.get(end - way)?.machine == frames[start].machine { end -= way }

  light = frames[start].grid.total_light()
  (earlier + [end]).all(
    at => 4 * (frames[at].grid.total_light() - light).abs() < glare.gain(frames, handover).abs()
  )
}
