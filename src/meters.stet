// Adds up the light around a tile. Ground comes into view as light moves elsewhere, but a dropped
// tile's light is lost. So a total that's otherwise steady tells the two apart.
import ./footage { Footage }

const most_lost = 300    // One tile can't lose much more than white.
const rounding = 4       // The tiles along an edge may all be rounded the same way.
const watched_steps = 6  // The total has to be steady for this long on each side of a dip.

// Limbs that cross upset the whole picture's total, but the rows or columns near a tile may be
// clear of them. Something dark that comes from outside those shows there before it gets to the
// tile.
pub type Area = whole | rows | columns

pub data Meter { area: Area, tile: Int }

pub fn Meter.read(self, footage: Footage, index: Int) -> Int {
  grid = footage.pictures[index].grid
  (column, row) = grid.position(@tile)
  speed = footage.thresholds.speed
  rows = grid.tiles.chunks(grid.width).list()
  match @area {
    :whole => footage.totals[index]
    :rows => sum_near(rows.size, row, speed, y => rows[y].sum(value => Int(value)))
    :columns => sum_near(grid.width, column, speed, x => rows.sum(tiles => Int(tiles[x])))
  }
}

fn sum_near(count: Int, middle: Int, reach: Int, line: fn(Int) -> Int) -> Int {
  var total = 0
  for index in max(middle - reach, 0)..min(middle + reach + 1, count) { total += line(index) }
  total
}

// The least light that the pictures between two others lack. It's none unless they all lack some,
// and the total is steady on both sides.
pub fn Meter.dip(self, footage: Footage, before: Int, after: Int) -> Int? {
  var lost = most_lost
  for index in before + 1..after {
    lack = -@surplus(footage, index, before, after)
    if not (0 < lack <= most_lost) { return none }
    lost = min(lost, lack)
  }

  // In a busy picture, the total dips by chance. So it must hardly waver for the two nearest steps
  // each way, and be very even in most of the rest.
  var steps = 0, even_steps = 0
  for (start, way) in [(before, -1), (after, 1)] {
    for distance in 1..=watched_steps {
      to = start + way * distance
      if not footage.has(to) { break }
      waver =
        (@surplus(footage, to, before, after) - @surplus(footage, to - way, before, after)).abs()
      if distance <= 2 and 6 * waver > lost { return none }
      steps += 1
      if waver <= max(lost / 20, rounding) { even_steps += 1 }
    }
  }

  if steps >= 3 and 3 * even_steps >= 2 * steps { lost } else { none }
}

// How much more light a picture has than it would if that changed evenly from `from` to `to`.
fn Meter.surplus(self, footage: Footage, index: Int, from: Int, to: Int) -> Int {
  (start, light) = (footage.pictures[from].first(), @read(footage, from))
  growth = (@read(footage, to) - light) * (footage.pictures[index].first() - start)
  @read(footage, index) - light - growth / (footage.pictures[to].first() - start)
}
