// Says whether the pictures around a black tile show where its dark comes from, or goes.
//
// Throughout, `way` is 1 to look at later pictures, or -1 to look at earlier ones. The comments are
// worded for later ones, and the same holds with the footage run backward.
import ./fades { is_fading }
import ./footage { Footage }
import ./grids { headings }
import ./pictures { Spot }
import ./thresholds { bright }

const longest_trail = 3  // Something dark is followed for this many tiles each way.
const longest_rise = 5   // A tile that's bright after one step is about white after this many.

// Whether a tile that's black here, and not in the next picture, lights up for a reason that shows.
pub fn lifts(footage: Footage, black: Spot, way: Int) -> Bool {
  is_fading(footage, black.index, black.index + way, black.tile)
    or draws_back(footage, black, way)
    or wanders_off(footage, black, way, steps: 2)
}

// Whether a black tile with no other black to show the way is lit up by a fade of its own, or by
// something that passes in front of it. If most of the picture moves, either could be chance.
pub fn is_lit_over(footage: Footage, black: Spot, way: Int) -> Bool {
  grid = footage.pictures[black.index].grid
  3 * grid.typical_distance(footage.pictures[black.index + way].grid)
      <= footage.thresholds.tolerance
    and (gains_light_evenly(footage, black, way)
      or headings.any(heading => is_crossed(footage, black, way, heading)))
}

// Brightness goes with about the light's square root, so the step out of black is the largest.
fn gains_light_evenly(footage: Footage, black: Spot, way: Int) -> Bool {
  if not footage.has(black.index + 3 * way) { return false }
  first = footage.value(black.index + way, black.tile).pow(2)
  second = footage.value(black.index + 2 * way, black.tile).pow(2)
  third = footage.value(black.index + 3 * way, black.tile).pow(2)
  2 * first <= 3 * (second - first) and 2 * (third - second) >= second - first
}

// Whether an edge passes the tile behind, then this one, and then one ahead that was still until
// then.
fn is_crossed(footage: Footage, black: Spot, way: Int, heading: (Int, Int)) -> Bool {
  grid = footage.pictures[black.index].grid
  speed = footage.thresholds.speed
  behind = grid.moved(black.tile, (-heading.0, -heading.1)) else return false
  ahead = grid.moved(black.tile, (speed * heading.0, speed * heading.1)) else return false
  next = black.index + way
  steps = (end_of_rise(footage, black, way) - black.index).abs()
  (not footage.has(black.index - way)
      or changes_within(footage, Spot { index: next, tile: behind }, -way, steps + 1))
    and changes_within(footage, Spot { index: next, tile: ahead }, way, (speed + 1) * steps)
    and not changes_within(footage, Spot { index: next, tile: ahead }, -way, 3)
}

fn changes_within(footage: Footage, start: Spot, way: Int, steps: Int) -> Bool {
  for step in 1..=steps {
    other = start.index + way * step
    if footage.has(other)
        and footage.change(start.index, other, start.tile).abs() > footage.thresholds.tolerance {
      return true
    }
  }

  false
}

// Whether something lit moves in over a black area, and goes on to cover another of its tiles.
fn draws_back(footage: Footage, black: Spot, way: Int) -> Bool {
  grid = footage.pictures[black.index].grid
  grid.any_near(
    black.tile,
    footage.reach(black.index, black.index + way),
    near => footage.is_black_at(black.index, near)
      and footage.is_black_at(black.index, grid.toward(black.tile, near))
      and lights_up_later(footage, black, way, near),
  )
}

// Whether the black moves to a nearby tile, and then to others, by any path.
fn wanders_off(footage: Footage, black: Spot, way: Int, steps: Int) -> Bool {
  next = black.index + way
  grid = footage.pictures[next].grid
  reach = footage.reach(black.index, next)
  grid.any_near(black.tile, reach, near => {
    if footage.is_black_at(black.index, near) or not footage.is_black_at(next, near) {
      return false
    }

    // If the footage ends too soon to show that it moves on, the pictures the other way decide.
    is_cut_off = not footage.has(next + way) and footage.has(black.index - 2 * way)
    if not (is_cut_off or lights_up_later(footage, black, way, near)) { return false }

    // A hole mustn't borrow the path of something dark that passes close by.
    has_other_source = grid.any_near(
      near,
      reach,
      other => other != black.tile
        and footage.is_black_at(black.index, other)
        and not footage.is_black_at(next, other),
    )
    may_leave_view = not footage.has(next + 2 * way) or grid.is_near_edge(near, reach)
    not has_other_source
      and (steps == 1
        or may_leave_view
        or wanders_off(footage, Spot { index: next, tile: near }, way, steps - 1))
  })
}

// Whether the tile `near` is black in the next picture, and then lights up in its turn. The slower
// the black tile brightens, the longer that may take.
fn lights_up_later(footage: Footage, black: Spot, way: Int, near: Int) -> Bool {
  next = black.index + way
  if not footage.is_black_at(next, near) { return false }
  for steps in 1..=(end_of_rise(footage, black, way) - black.index).abs() {
    later = next + way * steps
    if not footage.has(later) { return steps > 1 }
    if footage.change(next, later, near) > footage.thresholds.tolerance { return true }
  }

  false
}

// The picture in which a dark tile has finished brightening. It's at least the next one.
fn end_of_rise(footage: Footage, dark: Spot, way: Int) -> Int {
  var end = dark.index + way
  while (end - dark.index).abs() < longest_rise
      and footage.has(end + way)
      and footage.change(end, end + way, dark.tile) > footage.thresholds.black {
    end += way
  }

  end
}

// Whether something dark is seen to pass through a tile in a straight line, as a bar does, or the
// gap between two lit things.
pub fn travels_through(footage: Footage, black: Spot) -> Bool {
  grid = footage.pictures[black.index].grid
  columns = min(footage.thresholds.speed, grid.width - 1)
  rows = min(footage.thresholds.speed, grid.height() - 1)
  for down in -rows..=rows {
    for across in -columns..=columns {
      if across == 0 and down == 0 { continue }
      before = follow(footage, black, -1, (-across, -down))
      after = follow(footage, black, 1, (across, down))
      if show_travel(before, after) { return true }
    }
  }

  false
}

type Ending =
  | in_view      // The next tile stays lit.
  | in_black     // It can't be seen against a black ground.
  | out_of_view  // The picture or the footage ends.
  | goes_on

// How many more tiles something dark is seen to pass through, and how dark the darkest of them
// gets.
data Trail { tiles: Int = 0, darkest: Int = 255, ending: Ending = :goes_on }

// Holes can line up by chance, so the more of a trail could have been seen, the more is asked for.
fn show_travel(before: Trail, after: Trail) -> Bool {
  trails = [before, after]
  tiles = before.tiles + after.tiles
  if tiles >= 1 and trails.all(trail => trail.ending == :out_of_view) { return true }

  // A dim stripe on a lit object travels too, but it never turns a tile black.
  if trails.all(trail => trail.darkest >= bright) { return false }
  tiles >= 3 or (tiles == 2 and trails.all(trail => trail.tiles == 0 or trail.ending != :in_view))
}

// Follows the dark from tile to tile. The heading is in columns and rows.
fn follow(footage: Footage, start: Spot, way: Int, heading: (Int, Int)) -> Trail {
  var trail = Trail {}, dark = start
  while trail.tiles < longest_trail {
    dark = next_dark(footage, dark, way, heading) catch ending { return Trail { ..trail, ending } }
    trail.tiles += 1
    trail.darkest = min(trail.darkest, footage.value(dark.index, dark.tile))
  }

  trail
}

// Finds the tile ahead that's at its darkest while this one brightens, or fails with an Ending.
fn next_dark(footage: Footage, dark: Spot, way: Int, heading: (Int, Int)) -> Spot {
  picture = footage.pictures[dark.index]
  next = footage.pictures.get(dark.index + way) else fail Ending.out_of_view
  end = end_of_rise(footage, dark, way)
  var tile = dark.tile, ending = Ending.in_view

  // The dark passes tiles unseen while frames are missing or frozen.
  for _ in 0..(next.first() - picture.first()).abs() {
    tile = picture.grid.moved(tile, heading) else fail Ending.out_of_view
    var index = dark.index + way
    while index != end and footage.change(index, index + way, tile) < 0 { index += way }

    if is_dip(footage, Spot { index, tile }, heading) { return Spot { index, tile } }
    if footage.is_black_at(index, tile) { ending = :in_black }

    // It may still be on its way into this tile, where the footage ends or a frame is missing.
    is_cut_off = not footage.has(index + way) or footage.gap(index, index + way) > 1
    rise = footage.change(dark.index, index, dark.tile)
    if is_cut_off and 2 * footage.change(index, dark.index, tile) >= rise { ending = :out_of_view }
  }

  fail ending
}

// Whether a tile is at its darkest, and about twice as bright both before and after. That tells
// something dark from the black ground at an object's edge. It needn't be black, since the thing
// may straddle two tiles.
fn is_dip(footage: Footage, dark: Spot, heading: (Int, Int)) -> Bool {
  value = footage.value(dark.index, dark.tile)
  [-1, 1].all(way => {
    light = if footage.has(dark.index + way) {
      if footage.change(dark.index + way, dark.index, dark.tile) > footage.thresholds.tolerance {
        return false
      }

      footage.value(end_of_rise(footage, dark, way), dark.tile)
    } else {
      // Where the footage ends, the tile ahead shows whether there's light beyond the dark.
      step = (heading.0.sign(), heading.1.sign())
      ahead = footage.pictures[dark.index].grid.moved(dark.tile, step) else return true
      footage.value(dark.index, ahead)
    }

    light >= 2 * (value - Int(footage.thresholds.black))
      and light - value > footage.thresholds.tolerance
  })
}
