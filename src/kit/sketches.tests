// Writes footage for tests as a line of grids, such as "10,20 _ 10,24". The frames are numbered
// from 1, and `_` is one that's missing.
import ../footage { Footage }
import ../grids
import ../pictures { Frame }
import ../thresholds { Thresholds }

pub fn frames_of(sketch: Str) -> List<Frame> {
  var frames = List<Frame>()
  for index, word in sketch.words().list() {
    if word == "_" { continue }
    frames.push(Frame { number: index + 1, grid: grids.parse(word) else panic("a bad sketch") })
  }

  frames
}

pub fn footage_of(sketch: Str) -> Footage { Footage(frames_of(sketch), Thresholds {}) }

// The frames that show these pictures, in order.
pub fn numbers_of(footage: Footage, indexes: [Int]) -> List<Int> {
  indexes.flat_map(index => footage.pictures[index].numbers.map(number => Int(number))).sorted()
}
