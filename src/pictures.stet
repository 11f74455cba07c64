// The frames that the picture checks get, and the pictures that they show.
import ./grids { Grid }
import ./spans { FrameNumber }

// Footage doesn't keep the machine, so a frame that's taken back out of it has none.
pub data Frame { number: FrameNumber, grid: Grid, machine: Text = "" }

// Neighboring frames that are identical. `place` is how many of the footage's frames come earlier.
pub data Picture {
  grid: Grid,
  numbers: List<FrameNumber>,
  place: Int,
  hidden: Int = 0,  // Things move on unseen during this many of its repeats.
} where numbers.size > 0

pub fn Picture.first(self) -> Int { @numbers[0] }

pub fn Picture.last(self) -> Int { @numbers[@numbers.size - 1] }

pub fn Picture.frames(self) -> List<Frame> { @numbers.map(number => Frame { number, grid: @grid }) }

// One tile of the picture with this index.
pub data Spot { index: Int, tile: Int }
