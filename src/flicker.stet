// Finds the frames that stand out from their neighbors.
//
// A sudden change shows that one of two frames is wrong, but not which. So this finds the fewest
// frames whose removal leaves steady footage. That spares a good frame between two bad ones, and
// catches a run of bad frames that agree with each other. A change that would take too many frames
// to remove is left in, and reported as a jump.
import ./bursts { Burst }
import ./footage { Footage }
import ./passing
import ./sudden { is_sudden }
import ./thresholds { longest_flash, longest_flicker, longest_flicker_at_end }

// Leaving a jump in costs as much as removing this many frames, so a run is removed if it's shorter
// than this for each jump that it makes. That gives `longest_flicker` too.
const jump_cost = longest_flicker_at_end + 1

pub data Flicker {
  tiles: Map<Int, Int> = Map(),  // A tile that changed suddenly, by the faulty picture's index.
  jumps: List<(Int, Int)> = [],  // The indexes of the pictures on both sides of each.
}

// The cheapest way to reach a picture and keep it.
data Route { cost: Int, previous: Int?, is_jump: Bool = false }

pub fn find(footage: Footage) -> Flicker {
  flicker = find_with(footage, footage.bursts)

  // A calm burst that isn't flicker is a look that lasts, and may have flicker of its own.
  rest = footage.bursts.filter(burst => burst.is_wild or flicker.tiles.has(burst.from + 1))
  if rest.size < footage.bursts.size { find_with(footage, rest) } else { flicker }
}

// Each of the bursts in `unbroken` is removed or kept as a whole.
fn find_with(footage: Footage, unbroken: [Burst]) -> Flicker {
  count = footage.pictures.size
  if count < 2 { return Flicker {} }
  sudden = sudden_steps(footage, unbroken, step => sudden_tile(footage, step, step + 1))
  var seams = find_seams(footage, sudden)
  clear_inside(edit seams, unbroken)
  var tile = seams.filter_map(seam => seam).first() else return Flicker {}

  routes = cheapest_routes(footage, sudden, seams)
  var flicker = Flicker {}, is_kept = List.filled(count, false)
  var kept: Int? = last_kept(footage, routes, seams)
  while kept is some(index) {
    is_kept[index] = true
    route = routes[index]
    if route.is_jump and route.previous is some(from) { flicker.jumps.push((from, index)) }
    kept = route.previous
  }

  flicker.jumps.reverse()
  if not has_clear_majority(footage, is_kept) {
    is_kept = List.filled(count, false)
    flicker.jumps.clear()
  }

  for index in 0..count {
    if index > 0 and seams[index - 1] is some(changed) { tile = changed }
    if not is_kept[index] { flicker.tiles[index] = tile }
  }

  flicker
}

// A flash is a flickering picture that's brighter all over than the steady ones around it. This
// takes that extra light away, and leaves out the flicker in which there's no scene to dim. It
// returns none if there's no burst, and no picture is brighter than the next one either way.
pub fn with_flashes_dimmed(footage: Footage) -> Footage? {
  indexes = List.filled_by(footage.pictures.size, index => index)
  if footage.bursts.is_empty()
      and not indexes.any(
        index => footage.beside(index)
          .any(other => is_brighter_in_most_tiles(footage, index, other))
      ) {
    return none
  }

  unsteady = find(footage).tiles
  steady = indexes.filter(index => not unsteady.has(index))
  var pictures = copy footage.pictures
  for index, _ in unsteady {
    next = steady.partition_point(other => other < index)
    around = [next - 1, next].filter_map(at => steady.get(at))
    if not around.all(other => is_brighter_in_most_tiles(footage, index, other)) { continue }

    edit grid = pictures[index].grid
    glare =
      around.map(other => grid.typical_distance(footage.pictures[other].grid)).min() else continue
    darkest = grid.tiles.filter(value => value > footage.thresholds.black).min() else continue
    for edit value in grid.tiles { value = u8(max(Int(value) - min(glare, darkest), 0)) }
  }

  shown = indexes.filter(index => not (unsteady.has(index) and hides_scene(footage, index)))
  footage.rebuilt_from(shown.map(index => pictures[index]))
}

// Whether a picture is in a burst that outlasts a flash, and may be noise, or stuck at white.
fn hides_scene(footage: Footage, index: Int) -> Bool {
  burst = footage.burst_at(index) else return false
  footage.frame_count(burst.from + 1, burst.to) > longest_flash
    and (burst.is_wild or burst.to == burst.from + 2)
}

// Whether most of what's lit in the other picture is brighter in this one. Black doesn't count,
// or a good picture would outshine one that has lost most of its tiles. Something small may leave
// most of its tiles in one step, so a third will do if the black is all lit up too.
fn is_brighter_in_most_tiles(footage: Footage, index: Int, other: Int) -> Bool {
  var lit = 0, brighter = 0, black = 0, lit_up = 0
  for tile in 0..footage.pictures[other].grid.tiles.size {
    is_brighter = footage.change(other, index, tile) > footage.thresholds.tolerance
    if footage.is_black_at(other, tile) {
      black += 1
      if is_brighter { lit_up += 1 }
    } else {
      lit += 1
      if is_brighter { brighter += 1 }
    }
  }

  2 * brighter > lit or (3 * brighter >= lit and 0 < lit < black and lit_up == black)
}

// For the step out of each picture, a tile that changes suddenly, if any does. One always does at a
// burst's edge, and none does inside the bursts in `unbroken`. `find_tile` decides the rest.
pub fn sudden_steps(footage: Footage, unbroken: [Burst], find_tile: fn(Int) -> Int?) -> List<Int?> {
  var sudden = List.filled_by(footage.pictures.size - 1, find_tile)
  clear_inside(edit sudden, unbroken)
  for step in footage.bursts.flat_map(burst => [burst.from, burst.to - 1]) {
    changes = footage.pictures[step].grid.changes_to(footage.pictures[step + 1].grid)
    sudden[step] = sudden[step] else changes.find_max_by(change => change.abs())
  }

  sudden
}

fn clear_inside(edit steps: [Int?], unbroken: [Burst]) {
  for burst in unbroken {
    for edit tile in steps[burst.from + 1..burst.to - 1] { tile = none }
  }
}

// Across the gap that removing some frames leaves, motion could excuse even a burst's edge.
fn jumps_across(footage: Footage, from: Int, to: Int) -> Bool {
  (before, after) = (footage.pictures[from].grid, footage.pictures[to].grid)
  crosses_edge = (footage.burst_at(from) is none) != (footage.burst_at(to) is none)
  (crosses_edge and before.typical_distance(after) > footage.thresholds.tolerance)
    or sudden_tile(footage, from, to) is not none
}

pub fn sudden_tile(footage: Footage, from: Int, to: Int) -> Int? {
  for tile in 0..footage.pictures[from].grid.tiles.size {
    if is_sudden(footage, from, to, tile) and not passing.explains(footage, from, to, tile) {
      return tile
    }
  }

  none
}

// A seam is a step where a faulty run may begin or end, and holds the tile that shows it. It's a
// sudden step, or else the nearest one that undoes much of it, since noise or motion can hide one
// edge of a fault.
fn find_seams(footage: Footage, sudden: [Int?]) -> List<Int?> {
  var seams = copy sudden
  for step, found in sudden {
    some(tile) = found else continue
    change = footage.change(step, step + 1, tile)
    for way in [-1, 1] {
      for distance in 1..=longest_flicker {
        other = step + way * distance
        if not (0 <= other < seams.size) { break }
        undone = -change.sign() * footage.change(other, other + 1, tile)
        if 2 * undone >= change.abs() or undone > footage.thresholds.tolerance {
          if seams[other] is none { seams[other] = tile }
          break
        }
      }
    }
  }

  seams
}

fn cheapest_routes(footage: Footage, sudden: [Int?], seams: [Int?]) -> List<Route> {
  count = footage.pictures.size

  // In short footage, a jump costs more than any minority of the frames, and no more than half.
  jump = min(jump_cost, footage.frame_count(0, count).ceil_div(2))
  var routes: List<Route> = [Route { cost: 0, previous: none }]
  for to in 1..count {
    is_jump = sudden[to - 1] is not none
    var best = Route {
      cost: routes[to - 1].cost + if is_jump { jump } else { 0 },
      previous: to - 1,
      is_jump,
    }

    if seams[to - 1] is not none {
      for from in reverse 0..to - 1 {
        removed = footage.frame_count(from + 1, to)
        if removed >= 2 * jump { break }
        var cost = routes[from].cost + removed
        if seams[from] is none or cost >= best.cost { continue }
        still_jumps = jumps_across(footage, from, to)
        if still_jumps { cost += jump }
        if cost < best.cost { best = Route { cost, previous: from, is_jump: still_jumps } }
      }

      earlier = footage.frame_count(0, to)
      if earlier < best.cost { best = Route { cost: earlier, previous: none } }
    }

    routes.push(best)
  }

  routes
}

fn last_kept(footage: Footage, routes: [Route], seams: [Int?]) -> Int {
  count = routes.size
  var best = count - 1, best_cost = routes[best].cost
  for index in reverse 0..count - 1 {
    cost = routes[index].cost + footage.frame_count(index + 1, count)
    if seams[index] is not none and cost < best_cost {
      best = index
      best_cost = cost
    }
  }

  best
}

// If two looks share the footage about evenly, either could be the wrong one.
fn has_clear_majority(footage: Footage, is_kept: [Bool]) -> Bool {
  var kept_frames = 0
  for index, picture in footage.pictures {
    if is_kept[index] { kept_frames += picture.numbers.size }
  }

  100 * kept_frames >= 55 * footage.frame_count(0, is_kept.size)
}
