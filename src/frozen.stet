// Finds pictures that repeat while the scene should be moving. A picture that repeats in a still
// scene, or after its motion has eased to a stop, is no fault.
import ./footage { Footage, Trend }

const clear_change = 3  // Less than this could be rounding, or the end of an easing.

// Returns the indexes of the frozen pictures. The first frame of each is sound.
pub fn find(footage: Footage) -> List<Int> {
  var found = List<Int>()
  for index, picture in footage.pictures {
    // A fade can't go on past black.
    if picture.numbers.size == 1 or footage.is_black(index) { continue }
    if stops_dead(footage, index) or catches_up(footage, index) { found.push(index) }
  }

  found
}

// Whether the picture is clearly moving on each side that the footage has.
fn stops_dead(footage: Footage, index: Int) -> Bool {
  match footage.neighbors(index) {
    (some(before), some(after)) =>
      is_moving(footage, before, index) and is_moving(footage, index, after)
    (some(before), none) => is_moving(footage, before, index)
    (none, some(after)) => is_moving(footage, index, after)
    (none, none) => false
  }
}

// Motion in a few tiles at the edge doesn't count, since the scene may well be still before
// something comes in there, or after it leaves.
fn is_moving(footage: Footage, from: Int, to: Int) -> Bool {
  grid = footage.pictures[from].grid
  var edge_tiles = 0
  for tile in 0..grid.tiles.size {
    change = footage.change(from, to, tile)
    if change.abs() >= clear_change * footage.gap(from, to)
        and footage.has_motion(from, to, tile, Trend { sign: change.sign(), rate: clear_change }) {
      if not grid.is_near_edge(tile, footage.reach(from, to)) { return true }
      edge_tiles += 1
    }
  }

  2 * edge_tiles >= grid.tiles.size
}

// Whether a tile that was changing, however slowly, then jumps to about where it would have been.
fn catches_up(footage: Footage, index: Int) -> Bool {
  (some(previous), some(next)) = footage.neighbors(index) else return false
  picture = footage.pictures[index]
  frames_before = picture.first() - footage.pictures[previous].first()
  frames_after = footage.pictures[next].first() - picture.first()
  for tile in 0..picture.grid.tiles.size {
    before = footage.change(previous, index, tile)
    expected = before.abs() / frames_before * frames_after
    after = footage.change(index, next, tile) * before.sign()
    if after > clear_change
        and expected <= 2 * after <= 4 * expected
        and footage.has_motion(previous, index, tile, Trend { sign: before.sign(), rate: 1 }) {
      return true
    }
  }

  false
}
