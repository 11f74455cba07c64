// A frame's picture, reduced to the brightness of a few tiles.

// The tiles go row by row from the top left, and 0 is black.
pub data Grid { width: Size, tiles: List<u8> } where width > 0, tiles.size > 0

pub fn Grid.height(self) -> Int { @tiles.size / @width }

pub fn Grid.shape(self) -> (Int, Int) { (@width, @height()) }

// The brightness of all the tiles, added up.
pub fn Grid.total_light(self) -> Int { @tiles.sum(value => Int(value)) }

// Reads rows such as "10,20/30,40". They must all be as long as the first.
pub fn parse(text: Str) -> Grid? {
  var tiles = List<u8>(), width = 0
  for row in text.split('/') {
    start = tiles.size
    for digits in row.split(',') { tiles.push(try u8.of(try digits.parse_digits(10))) }
    if start == 0 { width = tiles.size }
    if tiles.size - start != width { return none }
  }

  Grid { width, tiles }
}

// Returns the column and the row.
pub fn Grid.position(self, tile: Int) -> (Int, Int) { (tile % @width, tile / @width) }

// The tile next to `from`, on the way to another.
pub fn Grid.toward(self, from: Int, to: Int) -> Int {
  ((column, row), (to_column, to_row)) = (@position(from), @position(to))
  from + (to_row - row).sign() * @width + (to_column - column).sign()
}

// The tile at an offset from this one, unless that's outside the picture.
pub fn Grid.moved(self, tile: Int, offset: (Int, Int)) -> Int? {
  (column, row) = @position(tile)
  (x, y) = (column + offset.0, row + offset.1)
  if 0 <= x < @width and 0 <= y < @height() { y * @width + x } else { none }
}

// The offsets of the tiles that touch one, by a side or a corner.
pub const headings: [(Int, Int)] = [
  (-1, -1),
  (0, -1),
  (1, -1),
  (-1, 0),
  (1, 0),
  (-1, 1),
  (0, 1),
  (1, 1),
]

// The tiles that are at most `reach` rows and columns from this one, which is among them.
pub fn Grid.within(self, tile: Int, reach: Int) -> List<Int> {
  (column, row) = @position(tile)
  var tiles = List<Int>()
  for y in max(row - reach, 0)..min(row + reach + 1, @height()) {
    for x in max(column - reach, 0)..min(column + reach + 1, @width) { tiles.push(y * @width + x) }
  }

  tiles
}

pub fn Grid.is_surrounded(self, tile: Int) -> Bool {
  (column, row) = @position(tile)
  0 < column < @width - 1 and 0 < row < @height() - 1
}

// Whether something that moves `reach` tiles could get between a tile and the outside. A direction
// that's only one or two tiles across has no edges, or there would be nothing else.
pub fn Grid.is_near_edge(self, tile: Int, reach: Int) -> Bool {
  (column, row) = @position(tile)
  is_near_end(column, @width, reach) or is_near_end(row, @height(), reach)
}

fn is_near_end(index: Int, count: Int, reach: Int) -> Bool {
  count > 2 and (index < reach or index >= count - reach)
}

// Whether `test` holds for a tile that's at most `reach` rows and columns from `tile`.
pub fn Grid.any_near(self, tile: Int, reach: Int, test: fn(Int) -> Bool) -> Bool {
  (column, row) = @position(tile)
  for y in max(row - reach, 0)..min(row + reach + 1, @height()) {
    for x in max(column - reach, 0)..min(column + reach + 1, @width) {
      if test(y * @width + x) { return true }
    }
  }

  false
}

// `values` has a number for each tile. This gives each tile the highest that's within its reach.
pub fn Grid.highest_near(self, values: [Int], reach: Int) -> List<Int> {
  var highest = copy values
  for (stride, count) in [(1, @width), (@width, @height())] {
    // Each pass doubles how far the values have spread: along the rows, and then from row to row.
    var covered = 0
    while covered < min(reach, count - 1) {
      further = min(covered + 1, min(reach, count - 1) - covered)
      for start in 0..values.size by stride * count {
        spread(edit highest[start..start + stride * count], further * stride)
      }

      covered += further
    }
  }

  highest
}

// Raises each value to those that are `distance` before and after it.
fn spread(edit values: [Int], distance: Size) {
  for at in distance..values.size {
    values[at - distance] = max(values[at - distance], values[at])
  }

  for at in reverse distance..values.size { values[at] = max(values[at], values[at - distance]) }
}

// The largest difference in any one tile.
pub fn Grid.distance(self, other: Grid) -> Int {
  require other.tiles.size == @tiles.size

  var largest = 0
  for tile, value in @tiles {
    largest = max(largest, (Int(value) - Int(other.tiles[tile])).abs())
  }

  largest
}

// The differences in all the tiles, added up.
pub fn Grid.total_distance(self, other: Grid) -> Int {
  @changes_to(other).sum(change => change.abs())
}

// The difference that more than half of the tiles reach.
pub fn Grid.typical_distance(self, other: Grid) -> Int {
  var distances = @changes_to(other).map(change => change.abs())
  distances.sort_by_int(distance => distance)
  distances[(distances.size - 1) / 2]
}

// How much each tile brightens.
pub fn Grid.changes_to(self, other: Grid) -> List<Int> {
  require other.tiles.size == @tiles.size

  List.filled_by(@tiles.size, tile => Int(other.tiles[tile]) - Int(@tiles[tile]))
}

expect parse("0,1,2/3,4,255") == Grid { width: 3, tiles: [0, 1, 2, 3, 4, 255] }
expect parse("7") == Grid { width: 1, tiles: [7] }
expect parse(each("", "1,", "1/", "1,2/3", "1/2,3", "256", "-1", "0.5")) is none

test "the highest near a tile is the highest of those within its reach" (drawn: [i8; 60]) {
  (width, height) = (each(1, 2, 5, 12), each(1, 3, 5))
  grid = Grid { width, tiles: List.filled(width * height, 0) }
  values = drawn[..width * height].map(value => Int(value))
  for reach in [0, 1, 2, 3, 4, 5, 7, 8, 10, 11, 255 * 2_147_483_647] {
    for tile, highest in grid.highest_near(values, reach) {
      expect highest == grid.within(tile, reach).map(near => values[near]).max()
    }
  }
}
