import random
import ./grids { Grid }

// Tries every path through the grid.
fn has_path(footage: Footage, step: Int, tile: Int, trend: Trend, way: Int, count: Int) -> Bool {
  count == 0
    or (footage.steps.get(step + way) is not none
      and footage.pictures[0].grid.any_near(
        tile,
        footage.reach_between(step, step + way),
        near => footage.follows(step + way, near, trend)
          and has_path(footage, step + way, near, trend, way, count - 1),
      ))
}

test "motion carries on just if some path shows it, over gaps of any length" (seed: u64) {
  var rng = random.new(seed), number = 0
  (width, height) = (rng.between(1, 9), rng.between(1, 6))
  frames = List.filled_by(6, _ => {
    number += rng.between(1, 5)
    tiles =
      List.filled_by(width * height, _ => u8(if rng.below(8) == 0 { rng.below(99) } else { 50 }))
    Frame { number, grid: Grid { width, tiles } }
  })

  footage = Footage(frames, Thresholds {})
  trend = Trend { sign: each(-1, 1), rate: rng.between(1, 40) }
  (way, count) = (each(-1, 1), each(1, 2))
  for step in 0..footage.steps.size {
    for tile in 0..width * height {
      expect footage.carries_on(step, tile, trend, way, count)
        == has_path(footage, step, tile, trend, way, count)
    }
  }
}
