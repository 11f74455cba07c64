// Plants faults in drawn frames.
import ../grids { Grid }
import ../pictures { Frame }

pub fn black_out(edit grid: Grid) { grid.tiles = grid.tiles.map(_ => u8(0)) }

pub fn brighten(edit value: u8, glare: Int) { value = u8(min(Int(value) + glare, 255)) }

// The tiles that are at `least` or more in all these frames, which is where a hole can go.
pub fn bright_tiles(frames: [Frame], least: Int = 50) -> List<Int> {
  List
    .filled_by(frames[0].grid.tiles.size, tile => tile)
    .filter(tile => frames.all(frame => frame.grid.tiles[tile] >= least))
}

// Shows the frame before `first` in place of the next few.
pub fn with_freeze(take frames: List<Frame>, first: Int, length: Int) -> List<Frame> {
  for number in first..first + length { frames[number].grid = frames[first - 1].grid }
  frames
}
