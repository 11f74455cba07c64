// The frames between two cuts, or some of them, with what the picture checks all need to know about
// them. A picture is named by its index, and a step goes from one picture to another.
import ./bursts { Burst, burst_around }
import ./motion { Motion, Trend }
import ./pictures { Frame, Picture, frames_showing, picture_gap, pictures_of }
import ./strays { is_stray }
import ./thresholds { Thresholds }

pub type Footage {
  pub readonly pictures: List<Picture>,
  pub readonly totals: List<Int>,  // Each picture's total light.
  pub readonly thresholds: Thresholds,
  pub readonly bursts: List<Burst>,
  motion: Motion,
}

// The frames must be in order, and their grids must have one shape.
pub fn Footage.new(frames: [Frame], thresholds: Thresholds) -> Footage {
  pictures = pictures_of(frames)
  totals = pictures.map(picture => picture.grid.total_light())
  found = bursts.find(pictures, thresholds)
  motion = Motion(pictures, thresholds, index => is_stray(pictures, index, found, thresholds))
  Footage { pictures, totals, thresholds, bursts: found, motion }
}

// Measures the footage again from a copy of its pictures, in which some may have been repainted or
// left out. Those that have become equal are merged, and no repeat is hidden any more.
pub fn Footage.rebuilt_from(self, pictures: [Picture]) -> Footage {
  Footage(frames_showing(pictures), @thresholds)
}

// The same, without some of its frames. `is_left_out` is asked about their numbers.
pub fn Footage.without(self, is_left_out: fn(Int) -> Bool) -> Footage {
  var frames = frames_showing(@pictures)
  frames.retain(frame => not is_left_out(frame.number))
  Footage(frames, @thresholds)
}

// Takes this many of a picture's repeats to hide motion, which widens the gap after it.
pub fn Footage.hide(edit self, index: Int, frames: Int) { @pictures[index].hidden = frames }

pub fn Footage.has(self, index: Int) -> Bool { 0 <= index < @pictures.size }

// The indexes of the pictures just before and after this one.
pub fn Footage.beside(self, index: Int) -> List<Int> {
  [index - 1, index + 1].filter(other => @has(other))
}

// How many frames show these pictures. `end` isn't included.
pub fn Footage.frame_count(self, start: Int, end: Int) -> Int {
  if start == end { return 0 }
  last = @pictures[end - 1]
  last.place + last.numbers.size - @pictures[start].place
}

pub fn Footage.value(self, index: Int, tile: Int) -> Int { @pictures[index].grid.tiles[tile] }

pub fn Footage.change(self, from: Int, to: Int, tile: Int) -> Int {
  @value(to, tile) - @value(from, tile)
}

pub fn Footage.is_black(self, index: Int) -> Bool {
  @pictures[index].grid.tiles.all(value => value <= @thresholds.black)
}

pub fn Footage.is_black_at(self, index: Int, tile: Int) -> Bool {
  @value(index, tile) <= @thresholds.black
}

pub fn Footage.gap(self, one: Int, other: Int) -> Int { picture_gap(@pictures, one, other) }

// The thresholds' reach and leeway, for the gap between two pictures.
pub fn Footage.reach(self, one: Int, other: Int) -> Int { @thresholds.reach(@gap(one, other)) }

pub fn Footage.leeway(self, one: Int, other: Int) -> Int { @thresholds.leeway(@gap(one, other)) }

pub fn Footage.burst_at(self, index: Int) -> Burst? { burst_around(@bursts, index) }

// The places of a burst's first frame, and of the one after its last.
pub fn Footage.places_of(self, burst: Burst) -> (Int, Int) {
  (@pictures[burst.from + 1].place, @pictures[burst.to].place)
}

// The nearest pictures before and after this one that aren't strays.
pub fn Footage.neighbors(self, index: Int) -> (Int?, Int?) { @motion.neighbors(index) }

// Whether there's steady motion with this trend near a tile, around the time of two pictures.
pub fn Footage.has_motion(self, from: Int, to: Int, tile: Int, trend: Trend) -> Bool {
  @motion.shows(@pictures, from, to, tile, trend)
}
