// The frames between two cuts, and which of their changes steady motion explains.
//
// Motion carries on: a fade keeps changing the same tile, and a moving object hands its change to
// the next tile. A fault doesn't, since it appears and then is undone. So a change is taken for
// motion if a similar one runs through three steps in a row, close by in space and time.
import ./bursts { Burst }
import ./pictures { Frame, Picture, duration, picture_gap }
import ./thresholds { Thresholds }
import ./turn_pairs

const steady_steps = 3   // One wrong frame disturbs two steps, so it can't pass for motion.
const nearby_frames = 3  // Motion also excuses changes this long before and after it's seen.

const short_step = 3  // Over up to this many frames, it's quick to follow motion tile by tile.

// From one picture to another, by their indexes.
data Step {
  from: Int,
  to: Int,
  shift: Int,   // How much the typical tile brightens.
  lowest: Int,  // These are the extremes of the tiles' changes.
  highest: Int,
}

fn Step.new(pictures: [Picture], from: Int, to: Int) -> Step {
  var changes = pictures[from].grid.changes_to(pictures[to].grid)
  changes.sort_by_int(change => change)
  last = changes.size - 1
  Step { from, to, shift: changes[last / 2], lowest: changes[0], highest: changes[last] }
}

// The gap is left out, since a passing object changes a tile no more for taking longer. The shift
// may be too, since an object still moves while the whole picture flickers.
fn Step.rate(self, change: Int, sign: Int) -> Int { max(change * sign, (change - @shift) * sign) }

fn Step.fits(self, change: Int, trend: Trend) -> Bool { @rate(change, trend.sign) >= trend.rate }

// The `count` steps that are next to one: later ones if `way` is 1, or earlier if it's -1. They
// brighten if `sign` is 1, or darken if it's -1.
data Course { step: Int, way: Int, count: Int, sign: Int }

// Brightening if `sign` is 1, or darkening if it's -1, by at least `rate` in each step.
pub data Trend { sign: Int, rate: Int }

pub type Footage {
  pub readonly pictures: List<Picture>,
  pub readonly totals: List<Int>,  // Each picture's total light.
  pub readonly thresholds: Thresholds,
  pub readonly bursts: List<Burst>,
  steps: List<Step> = [],                     // Motion is measured on these. They pass over strays.
  far_rates: Map<Course, List<Int>> = Map(),  // `rates_along` the courses next to a long step.
}

// The frames must be in order, and their grids must have one shape.
pub fn Footage.new(frames: [Frame], thresholds: Thresholds) -> Footage {
  var pictures = List<Picture>()
  for place, frame in frames {
    if edit pictures.last() is some(last) and last.grid == frame.grid {
      last.numbers.push(frame.number)
    } else {
      pictures.push(Picture { grid: frame.grid, numbers: [frame.number], place })
    }
  }

  totals = pictures.map(picture => picture.grid.total_light())
  found = bursts.find(pictures, thresholds)
  var footage = Footage { pictures, totals, thresholds, bursts: found }
  var from = 0
  while footage.has(from + 1) {
    var to = from + 1
    while footage.has(to + 1) and footage.is_stray(to) { to += 1 }

    footage.steps.push(Step(footage.pictures, from, to))
    from = to
  }

  footage.chart_far_courses()
  footage
}

// Whether a picture is plainly faulty, so that the steps to and from it say nothing about motion.
fn Footage.is_stray(self, index: Int) -> Bool {
  @burst_at(index)?.is_wild == true
    or is_blip(@pictures, index)
    or is_flash(@pictures, index, @thresholds)
}

// The burst that a picture is in.
pub fn Footage.burst_at(self, index: Int) -> Burst? {
  burst = try @bursts.get(@bursts.partition_point(it => it.to <= index))
  if burst.from < index { burst } else { none }
}

// The places of a burst's first frame, and of the one after its last.
pub fn Footage.places_of(self, burst: Burst) -> (Int, Int) {
  (@pictures[burst.from + 1].place, @pictures[burst.to].place)
}

// After a gap or a rest, things could be anywhere, and there are too many paths to try one by one.
fn Footage.chart_far_courses(edit self) {
  for later in 1..@steps.size {
    if not @is_far(later - 1, later) { continue }
    for (step, way) in [(later - 1, 1), (later, -1)] {
      for count in 1..steady_steps {
        for sign in [-1, 1] {
          course = Course { step, way, count, sign }
          if @steps.get(step + way * count) is not none {
            @far_rates[course] = @rates_along(course)
          }
        }
      }
    }
  }
}

// For each tile, the fastest trend that carries on from there.
fn Footage.rates_along(self, course: Course) -> List<Int> {
  index = course.step + course.way
  next = @steps[index]
  grid = @pictures[next.from].grid
  var rates = grid.changes_to(@pictures[next.to].grid).map(change => next.rate(change, course.sign))
  if course.count > 1 {
    further = @rates_along(Course { ..course, step: index, count: course.count - 1 })
    for tile, edit rate in rates { rate = min(rate, further[tile]) }
  }

  grid.highest_near(rates, @reach_between(course.step, index))
}

// How many frames show these pictures. `end` isn't included.
pub fn Footage.frame_count(self, start: Int, end: Int) -> Int {
  if start == end { return 0 }
  last = @pictures[end - 1]
  last.place + last.numbers.size - @pictures[start].place
}

pub fn Footage.is_black(self, index: Int) -> Bool {
  @pictures[index].grid.tiles.all(value => value <= @thresholds.black)
}

pub fn Footage.is_black_at(self, index: Int, tile: Int) -> Bool {
  @value(index, tile) <= @thresholds.black
}

// Whether a picture's neighbors are much more like each other than either is like it, and it isn't
// just the far end of a swing that builds up over several frames.
fn is_blip(pictures: [Picture], index: Int) -> Bool {
  grid = pictures[index].grid
  before = pictures[index - 1].grid
  after = pictures[index + 1].grid
  2 * before.distance(after) < min(grid.distance(before), grid.distance(after))
    and not turn_pairs.is_turn(pictures, index - 1, index, index + 1)
    and not [-1, 1].all(
      way => pictures.get(index + 2 * way) is some(outer)
        and 2 * grid.distance(outer.grid) > 3 * grid.distance(pictures[index + way].grid)
    )
}

// The same for most of a calm picture, though something in it may move far meanwhile.
fn is_flash(pictures: [Picture], index: Int, thresholds: Thresholds) -> Bool {
  (before, grid, after) = (pictures[index - 1].grid, pictures[index].grid, pictures[index + 1].grid)
  onset = before.typical_distance(grid)
  if onset <= thresholds.tolerance { return false }
  least = min(onset, grid.typical_distance(after))
  least > max(Int(thresholds.tolerance), 2 * before.typical_distance(after))
    and [-1, 1].all(way => is_calm(pictures, index + way, way, thresholds))
}

// Whether most tiles change little next to this picture: after it if `way` is 1, or else before.
fn is_calm(pictures: [Picture], index: Int, way: Int, thresholds: Thresholds) -> Bool {
  next = pictures.get(index + way) else return true
  pictures[index].numbers.size > 1
    or pictures[index].grid.typical_distance(next.grid) <= thresholds.tolerance
}

// The nearest pictures before and after this one that aren't strays.
pub fn Footage.neighbors(self, index: Int) -> (Int?, Int?) {
  before = @steps.get(@steps.partition_point(step => step.from < index) - 1)
  after = @steps.get(@steps.partition_point(step => step.to <= index))
  (before?.from, after?.to)
}

pub fn Footage.has(self, index: Int) -> Bool { 0 <= index < @pictures.size }

// The indexes of the pictures just before and after this one.
pub fn Footage.beside(self, index: Int) -> List<Int> {
  [index - 1, index + 1].filter(other => @has(other))
}

pub fn Footage.value(self, index: Int, tile: Int) -> Int { @pictures[index].grid.tiles[tile] }

pub fn Footage.change(self, from: Int, to: Int, tile: Int) -> Int {
  @value(to, tile) - @value(from, tile)
}

pub fn Footage.gap(self, one: Int, other: Int) -> Int { picture_gap(@pictures, one, other) }

pub fn Footage.hide(edit self, index: Int, frames: Int) { @pictures[index].hidden = frames }

// The thresholds' reach and leeway, for the gap between two pictures.
pub fn Footage.reach(self, one: Int, other: Int) -> Int { @thresholds.reach(@gap(one, other)) }

pub fn Footage.leeway(self, one: Int, other: Int) -> Int { @thresholds.leeway(@gap(one, other)) }

// Whether there's steady motion with this trend near a tile, around the time of two pictures.
pub fn Footage.has_motion(self, from: Int, to: Int, tile: Int, trend: Trend) -> Bool {
  earliest = @pictures[from + 1].place - nearby_frames
  latest = @pictures[to].place + nearby_frames
  start = @steps.partition_point(step => @pictures[step.to].place < earliest)
  end = @steps.partition_point(step => @pictures[step.from + 1].place <= latest)
  grid = @pictures[from].grid

  // What's at the edge in the first or the last step has no room to show its own motion.
  is_cut_off =
    (from == 0 or to == @pictures.size - 1) and grid.is_near_edge(tile, @thresholds.speed)
  reach = @reach(from, to) + if is_cut_off { @thresholds.speed } else { 0 }
  for step in start..end {
    // An object's change is often split between two tiles, so one strong step besides the change
    // in question is enough, with weaker ones around it.
    is_other = @steps[step].from != from or @steps[step].to != to
    echo = if is_other { Trend { ..trend, rate: (2 * trend.rate).ceil_div(3) } } else { trend }
    if grid.any_near(
      tile,
      reach,
      near => @follows(step, near, trend) and @is_steady(step, near, echo),
    ) {
      return true
    }
  }

  false
}

// Whether a step at this tile is part of a run of steps with this trend.
fn Footage.is_steady(self, step: Int, tile: Int, trend: Trend) -> Bool {
  // One of the steps may be out of sight, past the edge of the picture or of very short footage.
  is_at_edge = @pictures[0].grid.is_near_edge(tile, @thresholds.speed)
  others = min(if is_at_edge { steady_steps - 1 } else { steady_steps }, @steps.size) - 1
  if others == 0 { return false }
  for earlier in 0..=others {
    if @carries_on(step, tile, trend, -1, earlier)
        and @carries_on(step, tile, trend, 1, others - earlier) {
      return true
    }
  }

  false
}

// Whether the trend goes on for `count` more steps: later ones if `way` is 1, or earlier if
// it's -1.
fn Footage.carries_on(self, step: Int, tile: Int, trend: Trend, way: Int, count: Int) -> Bool {
  if count == 0 { return true }

  // Without this, a search that's bound to fail would first try every path through the grid.
  last = @steps.get(step + way * count) else return false
  if not (last.fits(last.lowest, trend) or last.fits(last.highest, trend)) { return false }

  if @is_far(step, step + way) {
    return @far_rates[Course { step, way, count, sign: trend.sign }][tile] >= trend.rate
  }

  @pictures[0].grid.any_near(
    tile,
    @reach_between(step, step + way),
    near => @follows(step + way, near, trend)
      and @carries_on(step + way, near, trend, way, count - 1),
  )
}

// How many tiles something could cross from one step to the next.
fn Footage.reach_between(self, step: Int, other: Int) -> Int {
  (one, next) = (@steps[step], @steps[other])
  @thresholds.reach(
    max(duration(@pictures, one.from, one.to), duration(@pictures, next.from, next.to))
  )
}

fn Footage.is_far(self, step: Int, other: Int) -> Bool {
  @reach_between(step, other) > short_step * @thresholds.speed
}

fn Footage.follows(self, index: Int, tile: Int, trend: Trend) -> Bool {
  step = @steps[index]
  step.fits(@change(step.from, step.to, tile), trend)
}
