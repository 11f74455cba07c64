// A leap is a step in which most of the picture changes, by far more than it was doing.
//
// Pictures are named by their indexes, and changes are averaged over the tiles. Those that stay
// black, as a letterbox does, are left out.
import ./pictures { Picture, duration, picture_gap }
import ./thresholds { Thresholds }

pub const leap_ratio = 2.0  // A leap is more than this many times as fast as the motion before it.
pub const fade_end = 3.0    // A fade's last step can be about this many times the one before.

const pace_steps = 3          // The motion's pace is the fastest of this many steps.
const drift_steps = 12        // The light's drift is measured over this many.
const longest_standstill = 4  // A picture that stands for more frames is at rest.

pub data Reel { pictures: [Picture], thresholds: Thresholds }

// Pictures with no leap between them, and how many frames show them.
pub data Stretch { first: Int, last: Int, frames: Int }

pub fn Reel.stretches(self) -> List<Stretch> {
  if @pictures.is_empty() { return [] }
  paces = List.filled_by(@pictures.size - 1, from => @pace(from))

  // Until there's been a calm step, the calmer ones anywhere have to show the pace.
  is_still = paces.is_empty() or @pictures[0].numbers.size > 1
  opening = if is_still { 0.0 } else { min(paces[0], paces.sorted_by(it => it)[paces.size / 4]) }
  var calm: List<F64> = [opening], stretches = List<Stretch>(), first = 0
  for from, pace in paces {
    usual = calm.last_items(pace_steps).max() else panic("it isn't empty")

    // Most steps are plainly too small, which is quick to see.
    is_large = 2.0 * pace * F64(picture_gap(@pictures, from, from + 1)) > @tolerance()
    if is_large and @is_leap(from, from + 1, usual) {
      stretches.push(@stretch(first, from))
      first = from + 1
    } else {
      // Two garbled pictures may be half alike by chance, which mustn't excuse the next ones.
      calm.push(min(pace, max(leap_ratio * usual, @tolerance())))
    }
  }

  stretches + [@stretch(first, paces.size)]
}

fn Reel.stretch(self, first: Int, last: Int) -> Stretch {
  Stretch { first, last, frames: @pictures[first..=last].sum(picture => picture.numbers.size) }
}

pub fn Reel.tolerance(self) -> F64 { F64(@thresholds.tolerance) }

// Adds up something about each tile, given its index and its change, and divides by their number.
fn Reel.mean(self, from: Int, to: Int, measure: fn(Int, Int) -> Int) -> F64 {
  after = @pictures[to].grid.tiles[..]
  var total = 0, count = 0
  for tile, before in @pictures[from].grid.tiles {
    if max(before, after[tile]) <= @thresholds.black { continue }
    total += measure(tile, Int(after[tile]) - Int(before))
    count += 1
  }

  F64(total) / F64(max(count, 1))
}

pub fn Reel.distance(self, from: Int, to: Int) -> F64 {
  @mean(from, to, (_, change) => change.abs())
}

pub fn Reel.gain(self, from: Int, to: Int) -> F64 { @mean(from, to, (_, change) => change) }

fn Reel.pace(self, from: Int) -> F64 {
  @distance(from, from + 1) / F64(picture_gap(@pictures, from, from + 1))
}

// How fast things move near one of a stretch's ends.
pub fn Reel.pace_at(self, stretch: Stretch, end: Int) -> F64 {
  var fastest = 0.0
  for from in max(stretch.first, end - pace_steps)..min(stretch.last, end + pace_steps) {
    fastest = max(fastest, @pace(from))
  }

  fastest
}

// How much the light grows in each frame there.
pub fn Reel.drift_at(self, stretch: Stretch, end: Int) -> F64 {
  (from, to) = (max(stretch.first, end - drift_steps), min(stretch.last, end + drift_steps))
  if from == to { 0.0 } else { @gain(from, to) / F64(duration(@pictures, from, to)) }
}

pub fn Reel.is_leap(self, from: Int, to: Int, pace: F64) -> Bool {
  @leaps_one_way(from, to)
    or @mostly_changes(from, to, leap_ratio * pace * F64(picture_gap(@pictures, from, to)))
}

// Motion brightens some tiles and darkens others, so however fast it is, it doesn't do this. Unlike
// a shift (shifts.stet), it counts the tiles that go black or light up, needs a quarter of the
// whole picture, and finds the way by how far the tiles go, and not by how many do.
pub fn Reel.leaps_one_way(self, from: Int, to: Int) -> Bool {
  @mostly_changes(from, to, 0.0) and @gain(from, to).abs() >= 0.75 * @distance(from, to)
}

// Whether most tiles change by more than this, and by more than needs no explanation. Something
// small over black isn't most of the picture.
fn Reel.mostly_changes(self, from: Int, to: Int, least: F64) -> Bool {
  limit = max(least, F64(@thresholds.leeway(picture_gap(@pictures, from, to))))
  changes = @pictures[from].grid.changes_to(@pictures[to].grid)
  4 * changes.count(change => F64(change.abs()) > limit) > changes.size
    and @mean(from, to, (_, change) => if F64(change.abs()) > limit { 1 } else { 0 }) > 0.5
}

// Whether the step after a stretch is off its course, or the step before it if `way` is -1. It may
// be motion that sets off at full speed, unless it brings new light or is known to be undone.
pub fn Reel.leaps_off(self, stretch: Stretch, way: Int, is_undone: Bool) -> Bool {
  end = if way == 1 { stretch.last } else { stretch.first }
  next = end + way
  (from, to) = (min(end, next), max(end, next))
  if @pictures.get(end - way) is some(outer)
      and @pictures[end].numbers.size <= min(outer.numbers.size, longest_standstill) {
    lead_up = @progress(end - way, end, like: (end, next)) * F64(picture_gap(@pictures, from, to))
    if @distance(from, to) <= @tolerance() + fade_end * lead_up { return false }
  }

  @is_leap(from, to, @pace_at(stretch, end))
    and (is_undone or @leaps_one_way(from, to) or @has_new_light(end, next))
}

// Whether a fifth of the tiles are brighter or darker than any that could have moved there.
fn Reel.has_new_light(self, from: Int, to: Int) -> Bool {
  (grid, after) = (@pictures[from].grid, @pictures[to].grid)
  reach = @thresholds.reach(picture_gap(@pictures, from, to))
  share = [-1, 1].sum(sign => {
    highest = grid.highest_near(grid.tiles.map(value => sign * Int(value)), reach)
    @mean(from, to, (tile, _) => {
      if sign * Int(after.tiles[tile]) - highest[tile] > @thresholds.tolerance { 1 } else { 0 }
    })
  })

  share > 0.2
}

// How far the picture goes in each frame of a step, in the way that it goes in the step `like`. If
// that's mainly a change of light, the motion is left out.
pub fn Reel.progress(self, from: Int, to: Int, like: (Int, Int)) -> F64 {
  gain = @gain(like.0, like.1)
  is_light = 2.0 * gain.abs() >= @distance(like.0, like.1)
  light = if gain > 0.0 { 1 } else { -1 }
  changes = @pictures[from].grid.changes_to(@pictures[to].grid)
  @mean(like.0, like.1, (tile, way) => changes[tile] * if is_light { light } else { way.sign() })
    / F64(picture_gap(@pictures, from, to))
}
