// A shift is a step in which most of what's lit gets clearly brighter, or most of it darker. Motion
// brightens some tiles and darkens others, so it doesn't do that.
import ./grids { Grid }
import ./thresholds { Thresholds }

pub data Shift {
  sign: Int,  // It's 1 if the tiles get brighter, or -1 if they get darker.
  tile: Int,  // The first of them.
  lit: Int,   // How many tiles are lit in both pictures. The others aren't counted.
}

pub fn find(before: Grid, after: Grid, gap: Int, thresholds: Thresholds) -> Shift? {
  leeway = thresholds.leeway(gap)
  var lit = 0, brighter = List<Int>(), darker = List<Int>()
  for tile, change in before.changes_to(after) {
    if min(before.tiles[tile], after.tiles[tile]) <= thresholds.black { continue }
    lit += 1
    if change > leeway { brighter.push(tile) }
    if -change > leeway { darker.push(tile) }
  }

  if 2 * brighter.size > lit { return Shift { sign: 1, tile: brighter[0], lit } }
  if 2 * darker.size > lit { Shift { sign: -1, tile: darker[0], lit } } else { none }
}
