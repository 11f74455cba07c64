// The frames that the picture checks get, and the pictures that they show.
import ./grids { Grid }
import ./spans { FrameNumber }

// Footage doesn't keep the machine, so a frame that's taken back out of it has none.
pub data Frame { number: FrameNumber, grid: Grid, machine: Text = "" }

// Neighboring frames that are identical. `place` is how many of the footage's frames come earlier.
pub data Picture {
  grid: Grid,
  numbers: List<FrameNumber>,
  place: Int,
  hidden: Int = 0,  // Things move on unseen during this many of its repeats.
} where numbers.size > 0

// The frames must be in order.
pub fn pictures_of(frames: [Frame]) -> List<Picture> {
  var pictures = List<Picture>()
  for place, frame in frames {
    if edit pictures.last() is some(last) and last.grid == frame.grid {
      last.numbers.push(frame.number)
    } else {
      pictures.push(Picture { grid: frame.grid, numbers: [frame.number], place })
    }
  }

  pictures
}

pub fn frames_showing(pictures: [Picture]) -> List<Frame> {
  pictures.flat_map(picture => picture.numbers.map(number => Frame { number, grid: picture.grid }))
}

pub fn Picture.first(self) -> Int { @numbers[0] }

pub fn Picture.last(self) -> Int { @numbers[@numbers.size - 1] }

// One tile of the picture with this index.
pub data Spot { index: Int, tile: Int }

// The gap between two frames, by their numbers. It's 1 if no frame is left out between them.
pub fn frame_gap(earlier: Int, later: Int) -> Int { later - earlier }

// The gap from the end of one picture to the start of the other, which may be the earlier. Repeats
// that hide motion count as left out.
pub fn picture_gap(pictures: [Picture], one: Int, other: Int) -> Int {
  1 + missing_between(pictures, one, other) + pictures[min(one, other)].hidden
}

// How many frames are really left out there. Unlike the gap, this never counts a repeat.
pub fn missing_between(pictures: [Picture], one: Int, other: Int) -> Int {
  frame_gap(pictures[min(one, other)].last(), pictures[max(one, other)].first()) - 1
}

// The frames from the start of one picture to the start of a later one. Unlike the gap, this counts
// all the repeats, since things move on unseen while a picture is frozen.
pub fn duration(pictures: [Picture], from: Int, to: Int) -> Int {
  frame_gap(pictures[from].first(), pictures[to].first())
}

// Whether another machine made the frame before the one with this index.
pub fn is_handover(frames: [Frame], index: Int) -> Bool {
  index > 0 and frames[index - 1].machine != frames[index].machine
}
