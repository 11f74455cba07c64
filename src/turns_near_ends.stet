// Tells when a change near an end of the footage is part of a smooth turn, so that it isn't
// flicker. There's no room to see that it's steady, but the frames on the turn's far side show what
// it should be.
//
// Near a turn, things are as far from it as the square of the time. So in that measure, the frames
// on both sides lie along one even path. A flash doesn't.
//
// The comments are worded for the footage's start, and the same holds at its end, run backward.
import ./footage { Footage }
import ./grids { Grid }

const deepest = 3      // After this many pictures, there's room to see steady motion.
const latest_turn = 6  // The turn comes at most this many frames after the start.
const ticks = 16       // Its time is found to this part of a frame.
const widest = 8       // Tiles this close have to turn too, which takes in a thing's other edge.

// A frame, with its picture's index, and how many ticks after the start it is.
data Sample { index: Int, time: Int, grid: read Grid, total: Int }

// The tiles in which a turn is looked for.
data View {
  tiles: List<Int>,
  allowance: Int,  // How far off the path a tile may be. It's from `noise` to `tolerance`.
  noise: Int,
  tolerance: Int,
  earliest: Int,  // The turn can't come before this time.
}

// The step may pass over one picture. `is_plainly_faulty` is asked about a picture's index.
pub fn is_in_turn(
  footage: Footage,
  from: Int,
  to: Int,
  tile: Int,
  is_plainly_faulty: fn(Int) -> Bool,
) -> Bool {
  to - from <= 2
    and ((from <= deepest and turns_after(footage, from, to, tile, is_plainly_faulty))
      or (not footage.has(to + deepest + 1)
        and turns_after(footage, to, from, tile, is_plainly_faulty)))
}

fn turns_after(
  footage: Footage,
  outer: Int,
  inner: Int,
  tile: Int,
  is_plainly_faulty: fn(Int) -> Bool,
) -> Bool {
  samples = samples_from(footage, way: (inner - outer).sign())
  start = samples.last_where(sample => sample.index == outer) else return false
  next = samples.find_where(sample => sample.index == inner) else return false
  if not comes_back(start, samples[next..], tile) { return false }

  grid = start.grid
  tolerance = footage.thresholds.tolerance
  noise = min(footage.thresholds.black, tolerance)
  view = View {
    tiles: grid.within(tile, widest).sorted_by(near => near != tile),
    allowance: (grid.distance(samples[next].grid) / 4).clamp(noise, tolerance),
    noise,
    tolerance,
    earliest: start.time + ticks / 2,
  }

  if view.shows_turn(samples) { return true }

  // One other frame may be off the path, if that's plain enough to get it redone.
  for faulty, sample in samples {
    if sample.index != outer
        and sample.index != inner
        and view.shows_turn(samples[..faulty] + samples[faulty + 1..])
        and is_plainly_faulty(sample.index) {
      return true
    }
  }

  false
}

// The frames from the start, as far as a turn could come back to it. `way` is -1 for the end.
fn samples_from(footage: Footage, way: Int) -> List<Sample> {
  var samples = List<Sample>(), index = if way == 1 { 0 } else { footage.pictures.size - 1 }
  start = if way == 1 { footage.pictures[index].first() } else { footage.pictures[index].last() }
  while footage.pictures.get(index) is some(picture) {
    count = picture.numbers.size
    for place in 0..count {
      frames = (picture.numbers[if way == 1 { place } else { count - 1 - place }] - start).abs()
      if frames > 2 * latest_turn { return samples }
      samples.push(Sample {
        index,
        time: ticks * frames,
        grid: picture.grid,
        total: footage.totals[index],
      })
    }

    index += way
  }

  samples
}

// Whether a tile later gets at least a third of the way back from its first step.
fn comes_back(start: Sample, onward: [Sample], tile: Int) -> Bool {
  step = start.value(tile) - onward[0].value(tile)
  onward.any(later => 3 * (later.value(tile) - onward[0].value(tile)) * step.sign() >= step.abs())
}

fn Sample.value(self, tile: Int) -> Int { @grid.tiles[tile] }

fn View.shows_turn(self, samples: [Sample]) -> Bool {
  for turn in @earliest..=ticks * latest_turn {
    if @turns_at(samples, turn) { return true }
  }

  false
}

fn View.turns_at(self, samples: [Sample], turn: Int) -> Bool {
  count = samples.partition_point(sample => sample.time < turn)
  (before, after) = (samples[..count], samples[count..])

  // It has to be seen to gather speed, and to get within a frame of where it began.
  if after.size < 3 or after[after.size - 1].time + ticks < 2 * turn { return false }

  // Two equal frames are a freeze, unless the turn is between them.
  for at in 1..=count + leg_to(after, 2 * turn) {
    (one, other) = (samples[at - 1], samples[at])
    if one.index == other.index and (one.time + other.time - 2 * turn).abs() > ticks / 2 {
      return false
    }
  }

  for sample in before {
    next = leg_to(after, 2 * turn - sample.time)
    if not @is_on_path(sample, after[next - 1], after[next], turn) { return false }
  }

  for at in 1..max(leg_to(after, 2 * turn), 2) {
    if not @is_on_path(after[at], after[at - 1], after[at + 1], turn) { return false }
  }

  true
}

// The index of the later of the two samples that are around this time, or else nearest to it.
fn leg_to(samples: [Sample], time: Int) -> Int {
  samples.partition_point(sample => sample.time < time).clamp(1, samples.size - 1)
}

fn View.is_on_path(self, sample: Sample, from: Sample, to: Sample, turn: Int) -> Bool {
  start = (from.time - turn).pow(2)
  (gone, length) = ((sample.time - turn).pow(2) - start, (to.time - turn).pow(2) - start)
  surplus = sample.total - from.total - (to.total - from.total) * gone / length
  drift = (surplus / sample.grid.tiles.size).clamp(@noise - @allowance, @allowance - @noise)
  leg = Leg { from: from.grid, to: to.grid, gone, length, drift }
  @tiles.all(tile => leg.error(sample.grid, tile).abs() <= max(@allowance / 2, @noise))
    or @only_moves_light(leg, sample.grid)
}

// The picture that's `gone / length` of the way from one to another. The lighting may drift a
// little meanwhile, and doesn't turn back.
data Leg { from: read Grid, to: read Grid, gone: Int, length: Int, drift: Int }

fn Leg.error(self, grid: Grid, tile: Int) -> Int {
  start = Int(@from.tiles[tile])
  Int(grid.tiles[tile]) - start - (Int(@to.tiles[tile]) - start) * @gone / @length - @drift
}

fn Leg.change(self, tile: Int) -> Int { Int(@to.tiles[tile]) - Int(@from.tiles[tile]) }

// An edge that crosses from tile to tile changes neither evenly. But each is off by less than the
// edge moves, and unlike a flash's, their errors cancel.
fn View.only_moves_light(self, leg: Leg, grid: Grid) -> Bool {
  var total = 0, moved = 0
  for tile in @tiles {
    error = leg.error(grid, tile)
    excess = error.abs() - @allowance
    if excess > 0 and not grid.any_near(tile, 1, near => leg.change(near).abs() >= 2 * excess) {
      return false
    }

    if max(error.abs(), leg.change(tile).abs()) > @noise {
      total += error
      moved += error.abs()
    }
  }

  total.abs() <= min(@allowance + moved / 4, @tolerance)
}
