// Searches the pictures for steady motion.
//
// Motion carries on: a fade keeps changing the same tile, and a moving object hands its change to
// the next tile. A fault doesn't, since it appears and then is undone. So a change is taken for
// motion if a similar one runs through three moves in a row, close by in space and time.
import ./pictures { Picture, duration, picture_gap }
import ./thresholds { Thresholds }

const steady_moves = 3   // One wrong frame disturbs two moves, so it can't pass for motion.
const nearby_frames = 3  // Motion also excuses changes this long before and after it's seen.
const short_move = 3     // Over up to this many frames, it's quick to follow motion tile by tile.

// From one picture to the next that isn't a stray, by their indexes.
data Move {
  from: Int,
  to: Int,
  frames: Int,  // Its duration.
  offset: Int,  // How much the typical tile brightens.
  lowest: Int,  // These are the extremes of the tiles' changes.
  highest: Int,
}

fn Move.new(pictures: [Picture], from: Int, to: Int) -> Move {
  var changes = pictures[from].grid.changes_to(pictures[to].grid)
  changes.sort_by_int(change => change)
  last = changes.size - 1
  Move {
    from,
    to,
    frames: duration(pictures, from, to),
    offset: changes[last / 2],
    lowest: changes[0],
    highest: changes[last],
  }
}

// The gap is left out, since a passing object changes a tile no more for taking longer. The offset
// may be too, since an object still moves while the whole picture flickers.
fn Move.rate(self, change: Int, sign: Int) -> Int { max(change * sign, (change - @offset) * sign) }

fn Move.fits(self, change: Int, trend: Trend) -> Bool { @rate(change, trend.sign) >= trend.rate }

fn Move.follows(self, pictures: [Picture], tile: Int, trend: Trend) -> Bool {
  @fits(Int(pictures[@to].grid.tiles[tile]) - Int(pictures[@from].grid.tiles[tile]), trend)
}

// The `count` moves that are next to one: later ones if `way` is 1, or earlier if it's -1. They
// brighten if `sign` is 1, or darken if it's -1.
data Course { move: Int, way: Int, count: Int, sign: Int }

// Brightening if `sign` is 1, or darkening if it's -1, by at least `rate` in each move.
pub data Trend { sign: Int, rate: Int }

// What has been measured of some pictures. Its methods must be given those same pictures, and name
// a move by its index.
pub type Motion {
  thresholds: Thresholds,
  moves: List<Move> = [],
  far_rates: Map<Course, List<Int>> = Map(),  // `rates_along` the courses next to a long move.
}

// `is_stray` is asked about the index of each picture but the first and the last.
pub fn Motion.new(
  pictures: [Picture],
  thresholds: Thresholds,
  is_stray: fn(Int) -> Bool,
) -> Motion {
  var motion = Motion { thresholds }, from = 0
  while from + 1 < pictures.size {
    var to = from + 1
    while to + 1 < pictures.size and is_stray(to) { to += 1 }

    motion.moves.push(Move(pictures, from, to))
    from = to
  }

  motion.chart_far_courses(pictures)
  motion
}

// After a gap or a rest, things could be anywhere, and there are too many paths to try one by one.
fn Motion.chart_far_courses(edit self, pictures: [Picture]) {
  for later in 1..@moves.size {
    if not @is_far(later - 1, later) { continue }
    for (move, way) in [(later - 1, 1), (later, -1)] {
      for count in 1..steady_moves {
        for sign in [-1, 1] {
          course = Course { move, way, count, sign }
          if @moves.get(move + way * count) is not none {
            @far_rates[course] = @rates_along(pictures, course)
          }
        }
      }
    }
  }
}

// For each tile, the fastest trend that carries on from there.
fn Motion.rates_along(self, pictures: [Picture], course: Course) -> List<Int> {
  index = course.move + course.way
  next = @moves[index]
  grid = pictures[next.from].grid
  var rates = grid.changes_to(pictures[next.to].grid).map(change => next.rate(change, course.sign))
  if course.count > 1 {
    further = @rates_along(pictures, Course { ..course, move: index, count: course.count - 1 })
    for tile, edit rate in rates { rate = min(rate, further[tile]) }
  }

  grid.highest_near(rates, @reach_between(course.move, index))
}

// The nearest pictures before and after this one that aren't strays.
pub fn Motion.neighbors(self, index: Int) -> (Int?, Int?) {
  before = @moves.get(@moves.partition_point(move => move.from < index) - 1)
  after = @moves.get(@moves.partition_point(move => move.to <= index))
  (before?.from, after?.to)
}

// Whether there's steady motion with this trend near a tile, around the time of two pictures.
pub fn Motion.shows(
  self,
  pictures: [Picture],
  from: Int,
  to: Int,
  tile: Int,
  trend: Trend,
) -> Bool {
  earliest = pictures[from + 1].place - nearby_frames
  latest = pictures[to].place + nearby_frames
  start = @moves.partition_point(move => pictures[move.to].place < earliest)
  end = @moves.partition_point(move => pictures[move.from + 1].place <= latest)
  grid = pictures[from].grid

  // What's at the edge in the first or the last move has no room to show its own motion.
  is_cut_off = (from == 0 or to == pictures.size - 1) and grid.is_near_edge(tile, @thresholds.speed)
  reach = @thresholds.reach(picture_gap(pictures, from, to) + if is_cut_off { 1 } else { 0 })
  for index in start..end {
    // An object's change is often split between two tiles, so one strong move besides the change
    // in question is enough, with weaker ones around it.
    move = @moves[index]
    is_other = move.from != from or move.to != to
    echo = if is_other { Trend { ..trend, rate: (2 * trend.rate).ceil_div(3) } } else { trend }
    if grid.any_near(
      tile,
      reach,
      near => move.follows(pictures, near, trend) and @is_steady(pictures, index, near, echo),
    ) {
      return true
    }
  }

  false
}

// Whether a move at this tile is part of a run of moves with this trend.
fn Motion.is_steady(self, pictures: [Picture], move: Int, tile: Int, trend: Trend) -> Bool {
  // One of the moves may be out of sight, past the edge of the picture or of very short footage.
  is_at_edge = pictures[0].grid.is_near_edge(tile, @thresholds.speed)
  others = min(if is_at_edge { steady_moves - 1 } else { steady_moves }, @moves.size) - 1
  if others == 0 { return false }
  for earlier in 0..=others {
    if @carries_on(pictures, move, tile, trend, -1, earlier)
        and @carries_on(pictures, move, tile, trend, 1, others - earlier) {
      return true
    }
  }

  false
}

// Whether the trend goes on for `count` more moves: later ones if `way` is 1, or earlier if
// it's -1.
fn Motion.carries_on(
  self,
  pictures: [Picture],
  move: Int,
  tile: Int,
  trend: Trend,
  way: Int,
  count: Int,
) -> Bool {
  if count == 0 { return true }

  // Without this, a search that's bound to fail would first try every path through the grid.
  last = @moves.get(move + way * count) else return false
  if not (last.fits(last.lowest, trend) or last.fits(last.highest, trend)) { return false }

  if @is_far(move, move + way) {
    return @far_rates[Course { move, way, count, sign: trend.sign }][tile] >= trend.rate
  }

  pictures[0].grid.any_near(
    tile,
    @reach_between(move, move + way),
    near => @moves[move + way].follows(pictures, near, trend)
      and @carries_on(pictures, move + way, near, trend, way, count - 1),
  )
}

// How many tiles something could cross from one move to the next.
fn Motion.reach_between(self, move: Int, other: Int) -> Int {
  @thresholds.reach(max(@moves[move].frames, @moves[other].frames))
}

fn Motion.is_far(self, move: Int, other: Int) -> Bool {
  @reach_between(move, other) > @thresholds.reach(short_move)
}
