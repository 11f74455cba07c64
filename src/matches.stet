// Compares a tile with those that show the same part of the set in other pictures of a pan.
//
// A narrow gap fills a tile in some frames, and straddles two in others, so tiles that match
// needn't be equal. But however light is spread within a tile, no part of it has more than the
// whole.
import ./footage { Footage }
import ./grids { Grid }
import ./pans { Pan, horizon, parts }
import ./pictures { Spot }

// A pan isn't measured exactly, which may put a tile off by this much in each frame.
const slip = 2

// The tile of another picture that shows most of the same part of the set. That part lies this far
// to the right of it, and below.
pub data Match { spot: Spot, right: Int, down: Int }

pub fn find(footage: Footage, pan: Pan, spot: Spot) -> List<Match> {
  picture = footage.pictures[spot.index]
  var found = List<Match>()
  for index in spot.index - horizon..=spot.index + horizon {
    other = footage.pictures.get(index) else continue
    frames = other.first() - picture.first()
    if not (0 < frames.abs() <= horizon) { continue }
    (right, down) = (pan.right * frames, pan.down * frames)
    (columns, rows) = (nearest(right), nearest(down))
    tile = picture.grid.moved(spot.tile, (columns, rows)) else continue
    found.push(Match {
      spot: Spot { index, tile },
      right: right - parts * columns,
      down: down - parts * rows,
    })
  }

  found
}

// The matches that have too much light for this tile, or too little.
pub fn disputes(footage: Footage, pan: Pan, spot: Spot) -> List<Match> {
  find(footage, pan, spot).filter(other => {
    back = Match { spot, right: -other.right, down: -other.down }
    other.is_short_of(footage, spot) or back.is_short_of(footage, other.spot)
  })
}

// Halves go away from 0, so that the way back leads to the same tile.
fn nearest(distance: Int) -> Int { distance.sign() * ((distance.abs() + parts / 2) / parts) }

// Whether it would show if a black tile were a hole. If it's out of line both ways, light from two
// sides could make up for one, so it has to be as dark as that tile makes it.
pub fn Match.is_telling(self, footage: Footage, black: Spot) -> Bool {
  back = Match { spot: black, right: -@right, down: -@down }
  10 * @share() >= 7 * parts * parts
    or 16 * min(@right.abs(), @down.abs()) < parts
    or footage.value(@spot.index, @spot.tile) - Int(footage.thresholds.black)
      <= back.sum(footage.pictures[black.index].grid, (seen, share) => share * (seen else 0))
}

// How much of that part of the set the tile shows, out of `parts` squared.
pub fn Match.share(self) -> Int { (parts - @right.abs()) * (parts - @down.abs()) }

// Adds up something about each tile that shows any of that part, given its brightness and its
// share.
fn Match.sum(self, grid: Grid, light: fn(Int?, Int) -> Int) -> Int {
  var total = 0
  for (row, height) in [(0, parts - @down.abs()), (@down.sign(), @down.abs())] {
    for (column, width) in [(0, parts - @right.abs()), (@right.sign(), @right.abs())] {
      if width * height == 0 { continue }
      total += light(
        grid.moved(@spot.tile, (column, row)).map(tile => Int(grid.tiles[tile])),
        width * height,
      )
    }
  }

  total / (parts * parts)
}

// Whether there can't be as much light here as the other picture's tile has. A tile that's next to
// black isn't taken to have its light crowded against it.
fn Match.is_short_of(self, footage: Footage, other: Spot) -> Bool {
  frames = (footage.pictures[other.index].first() - footage.pictures[@spot.index].first()).abs()
  needed =
    footage.value(other.index, other.tile) - Int(footage.thresholds.tolerance) - slip * frames
  if needed <= 0 { return false }
  is_black = footage.is_black_at(@spot.index, @spot.tile)
  needed > @sum(footage.pictures[@spot.index].grid, (seen, share) => {
    value = seen else 255
    min(value * parts * parts, share * if is_black { min(3 * value / 2, 255) } else { 255 })
  })
}

// Whether the other picture's tile is about what's here. The worse the two line up, and the more
// their neighbors differ, the further off it may be. What's out of view may be anything from black
// to `brightest`.
pub fn Match.is_close_to(self, footage: Footage, other: Spot, brightest: Int) -> Bool {
  grid = footage.pictures[@spot.index].grid
  own = Int(grid.tiles[@spot.tile])
  var around = grid.within(@spot.tile, 1).map(near => Int(grid.tiles[near]))
  for near in grid.within(other.tile, 1) {
    if near != other.tile { around.push(footage.value(other.index, near)) }
  }

  if grid.moved(@spot.tile, (@right.sign(), @down.sign())) is none { around += [0, brightest] }
  contrast = around.map(near => (near - own).abs()).max() else panic("it's within its own reach")
  expected = @sum(grid, (seen, share) => share * (seen else own))
  doubt = 2 * contrast * (parts * parts - @share()) / (parts * parts)
  (footage.value(other.index, other.tile) - expected).abs()
    <= Int(footage.thresholds.tolerance) + doubt
}
