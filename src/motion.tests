import random
import ./bursts
import ./grids { Grid }
import ./pictures { Frame, pictures_of }
import ./strays { is_stray }

// Tries every path through the grid.
fn Motion.has_path(
  self,
  pictures: [Picture],
  move: Int,
  tile: Int,
  trend: Trend,
  way: Int,
  count: Int,
) -> Bool {
  count == 0
    or (@moves.get(move + way) is some(next)
      and pictures[0].grid.any_near(
        tile,
        @reach_between(move, move + way),
        near => next.follows(pictures, near, trend)
          and @has_path(pictures, move + way, near, trend, way, count - 1),
      ))
}

test "motion carries on just if some path shows it, over gaps of any length" (seed: u64) {
  var rng = random.new(seed), number = 0
  (width, height) = (rng.between(1, 9), rng.between(1, 6))
  frames = List.filled_by(6, _ => {
    number += rng.between(1, 5)
    tiles =
      List.filled_by(width * height, _ => u8(if rng.below(8) == 0 { rng.below(99) } else { 50 }))
    Frame { number, grid: Grid { width, tiles } }
  })

  (pictures, thresholds) = (pictures_of(frames), Thresholds {})
  found = bursts.find(pictures, thresholds)
  motion = Motion(pictures, thresholds, index => is_stray(pictures, index, found, thresholds))
  trend = Trend { sign: each(-1, 1), rate: rng.between(1, 40) }
  (way, count) = (each(-1, 1), each(1, 2))
  for move in 0..motion.moves.size {
    for tile in 0..width * height {
      expect motion.carries_on(pictures, move, tile, trend, way, count)
        == motion.has_path(pictures, move, tile, trend, way, count)
    }
  }
}
