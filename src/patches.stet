// A patch is a picture's black tiles that touch, by sides or corners. One that reaches the
// picture's edge may be sky.
import ./footage { Footage }
import ./pictures { Spot }
import ./thresholds { bright }

const fewest_bright = 4  // Fewer frames than this may be flashes in black that's meant.

// Keeps the black tiles whose patch is inside its picture, and is bright in enough other frames.
pub fn seen_bright(footage: Footage, spots: [Spot]) -> List<Spot> {
  var kept = List<Spot>(), verdicts = Map<List<Int>, Bool>()
  for index, blacks in spots.group_by(spot => spot.index) {
    var inside = Set<Int>()
    for patch in patches_in(footage, index) {
      if is_inside(footage, patch)
          and verdicts.get_or_insert_by(
            patch,
            () => bright_frames(footage, patch) >= fewest_bright,
          ) {
        inside.extend(patch)
      }
    }

    kept.append(blacks.filter(spot => inside.has(spot.tile)))
  }

  kept
}

// Gives these tiles the brightness that they have just before and after their run of black, and
// goes evenly from one to the other.
pub fn filled(footage: Footage, spots: [Spot]) -> Footage {
  var pictures = copy footage.pictures
  indexes = List.filled_by(pictures.size, index => index)
  for tile, blacks in spots.group_by(spot => spot.tile) {
    shown = indexes.filter(index => not footage.is_black_at(index, tile))
    for black in blacks {
      next = shown.partition_point(index => index < black.index)
      (from, to) = (shown.get(next - 1) else shown[next], shown.get(next) else shown[next - 1])
      growth = if from == to {
        0
      } else {
        footage.change(from, to, tile) * (black.index - from) / (to - from)
      }

      pictures[black.index].grid.tiles[tile] = u8(footage.value(from, tile) + growth)
    }
  }

  footage.rebuilt_from(pictures)
}

fn patches_in(footage: Footage, index: Int) -> List<List<Int>> {
  grid = footage.pictures[index].grid
  var patches = List<List<Int>>()
  var is_left = grid.tiles.map(value => value <= footage.thresholds.black)
  for start in 0..grid.tiles.size {
    if not replace(edit is_left[start], false) { continue }
    var patch: List<Int> = [start], done = 0
    while done < patch.size {
      for near in grid.within(patch[done], 1) {
        if replace(edit is_left[near], false) { patch.push(near) }
      }

      done += 1
    }

    patches.push(patch)
  }

  patches
}

fn is_inside(footage: Footage, patch: [Int]) -> Bool {
  patch.all(tile => footage.pictures[0].grid.is_surrounded(tile))
}

fn bright_frames(footage: Footage, patch: [Int]) -> Int {
  footage.pictures.sum(picture => if patch.all(tile => picture.grid.tiles[tile] >= bright) {
    picture.numbers.size
  } else {
    0
  })
}
