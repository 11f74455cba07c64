// Measures how fast the whole picture slides, if it does so steadily.
import ./footage { Footage }
import ./grids { Grid, headings }

pub const parts = 64   // Distances are in these parts of a tile.
pub const horizon = 5  // Pictures up to this many frames apart are compared.

const fewest_steps = 3  // One wrong frame disturbs two steps, so it can't pass for a pan.

// How far the picture moves right and down in each frame.
pub data Pan { right: Int = 0, down: Int = 0 }

// Two pictures, and how many frames later the second is. That's negative if it's earlier.
data Pair { from: read Grid, to: read Grid, frames: Int }

// Looks at the pictures from `start` to just before `end`. `guess` is tried first, to save time.
pub fn measure(footage: Footage, start: Int, end: Int, guess: Pan?) -> Pan? {
  (spans_width, spans_height) = spread_of_motion(footage, start, end)
  if not (spans_width or spans_height) { return none }
  pan = try best_pan(footage, start, end, guess)
  if (if pan.right.abs() >= pan.down.abs() { spans_width } else { spans_height }) {
    pan
  } else {
    none
  }
}

// Whether steps change the picture from side to side, and from top to bottom. One thing that
// crosses a plain ground fits a pan too, but it leaves most of the picture alone.
fn spread_of_motion(footage: Footage, start: Int, end: Int) -> (Bool, Bool) {
  var wide = 0, tall = 0
  for index in start..end - 1 {
    grid = footage.pictures[index].grid
    var columns = List.filled(grid.width, false), rows = List.filled(grid.height(), false)
    for tile, change in grid.changes_to(footage.pictures[index + 1].grid) {
      if change.abs() <= footage.thresholds.tolerance { continue }
      (column, row) = grid.position(tile)
      columns[column] = true
      rows[row] = true
    }

    if is_spanned(columns) { wide += 1 }
    if is_spanned(rows) { tall += 1 }
  }

  (wide >= fewest_steps, tall >= fewest_steps)
}

fn is_spanned(changes: [Bool]) -> Bool {
  (some(first), some(last)) =
    (changes.find(true), changes.find_last_where(has_change => has_change)) else return false
  4 * (last + 1 - first) >= 3 * changes.size
}

fn best_pan(footage: Footage, start: Int, end: Int, guess: Pan?) -> Pan? {
  pairs = pairs_in(footage, start, end)
  speed = footage.thresholds.speed
  if guess is some(earlier) and settled(earlier, pairs, speed) is some(pan) { return pan }

  // Pictures that are further apart tell more exactly, once it's clear which tiles match.
  closest = try pairs.map(pair => pair.frames.abs()).min()
  close = pairs.filter(pair => pair.frames.abs() == closest)
  var fit = roughly(close, speed)
  for step in [16, 8] { fit = improved(fit.pan, close, step, speed) }

  // Most busy pictures don't pan at all, which is plain by now.
  fit = fit_of(fit.pan, pairs)
  if 4 * fit.error >= 3 * fit.change { return none }
  for step in [4, 2] { fit = improved(fit.pan, pairs, step, speed) }
  settled(fit.pan, pairs, speed)
}

// A sharp picture predicts a blurred one better than the other way around. So each pair is taken
// both ways, or shifts that add no blur would be favored.
fn pairs_in(footage: Footage, start: Int, end: Int) -> List<Pair> {
  var pairs = List<Pair>()
  for from in footage.pictures[start..end] {
    for to in footage.pictures[start..end] {
      frames = to.first() - from.first()
      if 0 < frames.abs() <= horizon { pairs.push(Pair { from: from.grid, to: to.grid, frames }) }
    }
  }

  pairs
}

// The best pan near this one, unless it explains too little of how the pictures change.
fn settled(start: Pan, pairs: [Pair], speed: Int) -> Pan? {
  fit = improved(start, pairs, step: 1, speed)
  if 2 * fit.error < fit.change { fit.pan } else { none }
}

// The best fit to half a tile, of those that keep at least half of the picture in view.
fn roughly(pairs: [Pair], speed: Int) -> Fit {
  (columns, rows) = (min(2 * speed, pairs[0].from.width), min(2 * speed, pairs[0].from.height()))
  var best = fit_of(Pan {}, pairs)
  for down in -rows..=rows {
    for right in -columns..=columns {
      fit = fit_of(Pan { right: right * parts / 2, down: down * parts / 2 }, pairs)
      if fit.beats(best) { best = fit }
    }
  }

  best
}

// Takes steps of this size for as long as one fits better.
fn improved(start: Pan, pairs: [Pair], step: Int, speed: Int) -> Fit {
  var best = fit_of(start, pairs)
  loop {
    middle = best.pan
    for (right, down) in headings {
      pan = Pan { right: middle.right + step * right, down: middle.down + step * down }
      if max(pan.right.abs(), pan.down.abs()) > parts * speed { continue }
      fit = fit_of(pan, pairs)
      if fit.beats(best) { best = fit }
    }

    if best.pan == middle { return best }
  }
}

// For the tiles that stay in view: how far off they are from where a pan puts them, and from where
// they were.
data Fit { pan: Pan, tiles: Int = 0, error: Int = 0, change: Int = 0 }

fn Fit.beats(self, other: Fit) -> Bool {
  @tiles > 0
    and (other.tiles == 0 or F64(@error) / F64(@tiles) < F64(other.error) / F64(other.tiles))
}

fn fit_of(pan: Pan, pairs: [Pair]) -> Fit {
  var fit = Fit { pan }
  for pair in pairs {
    Pair { from, to, frames } = pair
    (columns, right) =
      ((pan.right * frames).floor_div(parts), (pan.right * frames).floor_mod(parts))
    (rows, down) = ((pan.down * frames).floor_div(parts), (pan.down * frames).floor_mod(parts))
    ((width, height), beside, below) = (from.shape(), right.sign(), down.sign())
    for row in max(-rows, 0)..height - max(rows + below, 0) {
      for column in max(-columns, 0)..width - max(columns + beside, 0) {
        tile = row * width + column
        at = tile + rows * width + columns
        under = at + below * width
        upper = (parts - right) * Int(to.tiles[at]) + right * Int(to.tiles[at + beside])
        lower = (parts - right) * Int(to.tiles[under]) + right * Int(to.tiles[under + beside])
        value = Int(from.tiles[tile])
        fit.tiles += 1
        fit.error += (((parts - down) * upper + down * lower) / (parts * parts) - value).abs()
        fit.change += (Int(to.tiles[tile]) - value).abs()
      }
    }
  }

  fit
}
