// Finds holes: tiles that turn black, though nothing dark is seen to come or go.
//
// Motion nearby doesn't excuse a hole, since a moving object has that at its edges whether or not
// it has lost a tile.
import ./camera { Camera }
import ./darkness
import ./fades { is_fading }
import ./footage { Footage }
import ./pictures { Spot }
import ./thresholds { bright }

const nearby = [-3, -2, -1, 1, 2, 3]  // A picture's total light is compared with these others'.

// Returns the holes that last for one frame, between two where the tile is bright. `is_faulty` says
// which pictures the other checks have blamed.
pub fn find(footage: Footage, is_faulty: [Bool]) -> List<Spot> {
  var blinks = List<Spot>(), camera = Camera()
  for index in 0..footage.pictures.size {
    blinks.append(black_spots(footage, index, black => is_blink(footage, black)))
  }

  // A pan says more than the tiles close by, since its black lines up in every direction by chance.
  blinks.retain(black => not camera.carries(footage, black))
  if blinks.is_empty() { return blinks }
  plain = Set.of(unexplained(footage, blinks, is_faulty))
  blinks.filter(black => plain.has(black) or camera.shows_hole(footage, black))
}

// Leaves out the black tiles that are seen to come from somewhere.
fn unexplained(footage: Footage, take found: List<Spot>, is_faulty: [Bool]) -> List<Spot> {
  // One of the two pictures has to show that the tile should be lit. A flash can't, and nor can a
  // picture across a gap.
  is_flash =
    List.filled_by(is_faulty.size, index => is_faulty[index] and has_new_light(footage, index))
  found.retain(
    black => [-1, 1].any(
      way => footage.gap(black.index, black.index + way) == 1
        and not is_flash[black.index + way]
        and not darkness.lifts(footage, black, way)
        and not (way == -1 and leaves_unseen(footage, black))
    )
  )

  found.retain(
    black => not (is_in_fade(footage, black) or darkness.travels_through(footage, black))
  )
  with_light_lost(footage, found, is_faulty)
}

// Whether an edge was leaving this tile, next to black ground, when the picture before it froze.
fn leaves_unseen(footage: Footage, black: Spot) -> Bool {
  before = footage.pictures[black.index - 1]
  before.numbers.size > 1
    and footage.has(black.index - 2)
    and footage.change(black.index - 1, black.index - 2, black.tile) > footage.thresholds.black
    and before.grid.any_near(black.tile, 1, near => footage.is_black_at(black.index - 1, near))
}

// Leaves out the tiles whose light has only moved, since the picture is as bright as the sound ones
// around it. Those may all have holes too, so it's also compared with the brightest.
fn with_light_lost(footage: Footage, spots: [Spot], is_faulty: [Bool]) -> List<Spot> {
  totals = footage.totals
  sound =
    List.filled_by(totals.size, index => if is_faulty[index] { none } else { some(totals[index]) })
  highest = sound.filter_map(total => total).max() else return copy spots
  spots.filter(black => {
    others = nearby.filter_map(offset => try sound.get(black.index + offset))
    light = light_beside(footage, black)
    others.is_empty()
      or (others + [highest]).any(total => 4 * (total - totals[black.index]).abs() >= light)
  })
}

// Returns the tiles that may be holes, though the grid can't tell, as at an object's edge or at an
// end of the footage.
pub fn find_possible(footage: Footage) -> List<Spot> {
  totals = footage.totals
  var found = List<Spot>()
  for index, total in totals {
    // A hole leaves its picture darker than those around it, by more than they differ. That isn't
    // so beside a flash or in a run of black tiles, which filling a tile in would hide.
    others = nearby.filter_map(offset => totals.get(index + offset))
    (some(least), some(most)) = (others.min(), others.max()) else continue
    if least - total <= max(most - least, footage.thresholds.tolerance) { continue }

    // If every edge could have moved as it did, the hole may be at any of them.
    edges = black_spots(footage, index, black => [-1, 1].any(way => drops(footage, black, way)))
    if not edges.any(black => is_beside_bright(footage, black)) { continue }
    abrupt = edges.filter(
      black => [-1, 1].any(
        way => drops(footage, black, way) and not darkness.lifts(footage, black, way)
      )
    )
    found.append(if abrupt.is_empty() { edges } else { abrupt })
  }

  found
}

// In a dim set, noise alone can make one frame of a run of black tiles much darker than the next.
fn is_beside_bright(footage: Footage, black: Spot) -> Bool {
  footage.beside(black.index).any(index => footage.value(index, black.tile) >= bright)
}

// Fills each hole from the pictures next to it. Inside an object that's the brighter of the two,
// and at its edge, where one is black, it's halfway between them.
pub fn filled(footage: Footage, holes: [Spot]) -> Footage {
  var pictures = copy footage.pictures
  for hole in holes {
    values = footage.beside(hole.index).map(index => footage.value(index, hole.tile)).sorted()
    (low, high) = (values[0], values[values.size - 1])
    pictures[hole.index].grid.tiles[hole.tile] =
      u8(if low <= footage.thresholds.black { (low + high) / 2 } else { high })
  }

  footage.rebuilt_from(pictures)
}

// The black tiles of a picture that pass a test. If it's repeated, none is black for just one
// frame.
fn black_spots(footage: Footage, index: Int, test: fn(Spot) -> Bool) -> List<Spot> {
  picture = footage.pictures[index]
  var found = List<Spot>()
  if picture.numbers.size > 1 { return found }
  for tile, value in picture.grid.tiles {
    spot = Spot { index, tile }
    if value <= footage.thresholds.black and test(spot) { found.push(spot) }
  }

  found
}

// Whether a black tile is clearly brighter in the next picture if `way` is 1, or else the one
// before.
fn drops(footage: Footage, black: Spot, way: Int) -> Bool {
  beside = black.index + way
  footage.has(beside)
    and not footage.is_black_at(beside, black.tile)
    and footage.change(black.index, beside, black.tile) > footage.leeway(black.index, beside)
}

// Whether a black tile is bright in the pictures on both sides.
fn is_blink(footage: Footage, black: Spot) -> Bool {
  drops(footage, black, -1) and drops(footage, black, 1) and light_beside(footage, black) >= bright
}

fn light_beside(footage: Footage, black: Spot) -> Int {
  min(footage.value(black.index - 1, black.tile), footage.value(black.index + 1, black.tile))
}

// Whether the tile fades through black. A hole a frame or two away would hide that, so it's enough
// that a tile next to it does.
fn is_in_fade(footage: Footage, black: Spot) -> Bool {
  index = black.index
  footage.pictures[index].grid.any_near(
    black.tile,
    1,
    tile => footage.is_black_at(index, tile)
      and [-1, 1].all(
        way => drops(footage, Spot { index, tile }, way)
          and is_fading(footage, index, index + way, tile)
      ),
  )
}

// Whether a picture has light that can't have moved there from a picture next to it. Something thin
// is only half as bright while it straddles two tiles, and the nearest of them may be a hole.
fn has_new_light(footage: Footage, index: Int) -> Bool {
  grid = footage.pictures[index].grid
  for beside in footage.beside(index) {
    reach = footage.reach(index, beside) + 1
    for tile, value in grid.tiles {
      least = Int(value) - footage.leeway(index, beside)
      if not grid.any_near(tile, reach, near => 2 * footage.value(beside, near) >= least) {
        return true
      }
    }
  }

  false
}
