// Judges one all-black frame between two visible ones. Across a long enough gap, any drop would
// pass for motion. So this only asks whether the frames before it are seen to be on their way to
// black. One that interrupts a fade or an exit is the job of black_in_ramps.stet.
import ./footage { Footage }

// Whether a black picture is shown once, between two visible ones, and no fade or exit leads to it.
pub fn is_dropout(footage: Footage, black: Int) -> Bool {
  footage.pictures[black].numbers.size == 1
    and [black - 1, black + 1].all(index => footage.has(index) and is_visible(footage, index))
    and not leads_to_black(footage, black - 1)
}

fn is_visible(footage: Footage, index: Int) -> Bool {
  footage.pictures[index].grid.tiles.any(value => value > footage.thresholds.visible_above())
}

// A slow fade or exit shows little in one step, so it's followed back for as long as the gap that
// it has to explain.
fn leads_to_black(footage: Footage, last: Int) -> Bool {
  ahead = footage.gap(last, last + 1)
  for first in reverse 0..last {
    frames = footage.pictures[last].first() - footage.pictures[first].last()
    share = F64(ahead) / F64(frames)
    if fades(footage, first, last, share) or leaves(footage, first, last, share) { return true }
    if frames >= ahead { break }
  }

  false
}

// Whether the light falls from one picture to another, and would be gone in this share of that time
// again. That's the square of the brightness, so a fade's last step may be its largest.
fn fades(footage: Footage, first: Int, last: Int, share: F64) -> Bool {
  (high, low) = (footage.totals[first], footage.totals[last])
  lit = footage.pictures[last].grid.tiles.count(value => value > footage.thresholds.black)

  // It's neither noise, nor the end of a flash.
  high - low > lit * Int(footage.thresholds.black)
    and not (footage.has(first - 1) and 2 * (high - footage.totals[first - 1]) > high - low)
    and F64(low).powi(2) <= 1.5 * share * (F64(high).powi(2) - F64(low).powi(2))
}

// Whether all that's lit draws toward an edge, and would be past it in this share of that time
// again. Where things are is only known to a tile.
fn leaves(footage: Footage, first: Int, last: Int, share: F64) -> Bool {
  if footage.is_black(first) { return false }
  (before, after) = (depths(footage, first), depths(footage, last))
  for edge, depth in after {
    moved = before[edge] - depth
    if moved > 0 and F64(depth - 1) <= share * F64(moved + 1) { return true }
  }

  false
}

// For each of the picture's edges, how many tiles in from it the furthest light is.
fn depths(footage: Footage, index: Int) -> [Int; 4] {
  grid = footage.pictures[index].grid
  var depths = [0; 4]
  for tile in 0..grid.tiles.size {
    if footage.is_black_at(index, tile) { continue }
    (column, row) = grid.position(tile)
    for edge, depth in [column + 1, grid.width - column, row + 1, grid.height() - row] {
      depths[edge] = max(depths[edge], depth)
    }
  }

  depths
}
