// Finds pictures that repeat while the scene should be moving. A picture that repeats in a still
// scene, after its motion has eased to a stop, or as it turns back, is no fault.
import ./fades { is_dimmer_all_over }
import ./footage { Footage }
import ./motion { Trend }
import ./pictures { Picture, duration }
import ./spans { FrameNumber, Span }
import ./turn_pairs

const clear_change = 3   // Less than this could be rounding, or the end of an easing.
const faint_change = 20  // The step before one that rounds to nothing is at most this large.
const longest_pause = 3  // A picture that stands for longer is a rest.
const shortest_rest = 6  // A fade may end in a picture that stands for this many frames or more.

// What a repeated picture is. In a frozen one, the first frame is sound.
pub type Repeat = natural | doubtful | frozen

// What the picture is doing next to a repeat, from the least reason to go on to the most.
type Activity = still | at_edge | fading | moving

pub fn judge(footage: Footage, index: Int) -> Repeat {
  length = footage.pictures[index].numbers.size

  // A fade can't go on past black.
  if length == 1 or footage.is_black(index) { return :natural }
  if turns_back(footage, index) or is_eased_rest(footage, index) { return :natural }
  if catches_up(footage, index) { return :frozen }

  (before, after) = footage.neighbors(index)
  var sides = List<Activity>()
  if before is some(from) { sides.push(activity(footage, from, index)) }
  if after is some(to) { sides.push(activity(footage, index, to)) }
  match sides.min_by(side => Int(side)) {
    none => :doubtful
    some(:still) => :natural
    some(:at_edge) if not goes_on(footage, index) => :natural
    some(:at_edge) if keeps_its_light(footage, index) => :frozen
    some(:at_edge) | some(:fading) => if length < shortest_rest { :frozen } else { :doubtful }
    some(:moving) => :frozen
  }
}

// Whether the motion eases to a stop in this picture, and out of it again, as far as the footage
// goes. A freeze has a side that's at full speed, or jumps.
fn is_eased_rest(footage: Footage, index: Int) -> Bool {
  ways = [-1, 1].filter(way => footage.has(index + way))
  not ways.is_empty() and ways.all(way => eases(footage, index, way))
}

// Under an even braking, the last step is at most a third of the one before, and that's shorter
// than the one before it.
fn eases(footage: Footage, index: Int, way: Int) -> Bool {
  (some(last), some(middle)) =
    (pace(footage, index, way), pace(footage, index + way, way)) else return false
  first = pace(footage, index + 2 * way, way) else return false
  if 2 * last < middle < first { return true }

  // Rounding can swallow the last step, or blur a faint one. A brief pause gets no such allowance,
  // since it may be a freeze at a turn.
  picture = footage.pictures[index]
  picture.numbers.size > longest_pause
    and picture.grid.distance(footage.pictures[index + way].grid) <= faint_change
    and last < first
    and 4 * (last + middle) <= 3 * (first + (pace(footage, index + 3 * way, way) else first))
}

// How much the picture changes in each frame, on the way to the next one or the one before.
fn pace(footage: Footage, index: Int, way: Int) -> Int? {
  other = try footage.pictures.get(index + way)
  footage.pictures[index].grid.total_distance(other.grid) / footage.gap(index, index + way)
}

// If frames are lost on one side of a turn, the picture that's as far off on the other side is the
// one that matches.
fn turns_back(footage: Footage, index: Int) -> Bool {
  if turn_pairs.is_turn_at_end(footage.pictures, index) { return true }
  (some(before), some(after)) = footage.neighbors(index) else return false
  lag = footage.gap(before, index) - footage.gap(index, after)
  turn_pairs.is_turn(footage.pictures, before, index, after)
    or turn_pairs.is_turn(footage.pictures, before + min(lag, 0), index, after + max(lag, 0))
}

// How many of a picture's repeats may hide motion. Even a natural picture may end in a few frozen
// frames if motion follows it, as when they hide something's way in or out.
pub fn hidden_frames(footage: Footage, index: Int, repeats: Int) -> Int {
  // Black frames mustn't pass for the end of a freeze that hid a whole exit.
  if footage.has(index + 1)
      and footage.is_black(index + 1)
      and not (is_gaining(footage, index, -1) or is_by_one_edge(footage, index, repeats + 1)) {
    return 0
  }

  if judge(footage, index) != :natural { return repeats }
  (_, some(after)) = footage.neighbors(index) else return 0
  if activity(footage, index, after) == :still { return 0 }

  // Nor for a freeze that hid a whole entrance.
  if footage.is_black(index) and not is_gaining(footage, after, 1) {
    return if is_by_one_edge(footage, after, 2) { 1 } else { 0 }
  }

  min(repeats, shortest_rest - 1)
}

// Whether a step only adds light, and fast enough to have begun from black during a freeze. It's
// the step to the next picture if `way` is 1, or back to the one before if it's -1.
fn is_gaining(footage: Footage, index: Int, way: Int) -> Bool {
  brighter = footage.totals.get(index + way) else return false
  2 * shortest_rest * (brighter - footage.totals[index]) >= footage.totals[index]
    and is_dimmer_all_over(footage, index, index + way, times: 1)
}

// Whether all that's lit could cross the same edge in this many frames.
fn is_by_one_edge(footage: Footage, index: Int, frames: Int) -> Bool {
  grid = footage.pictures[index].grid
  lit = List
    .filled_by(grid.tiles.size, tile => tile)
    .filter(tile => not footage.is_black_at(index, tile))
  reach = footage.thresholds.reach(frames)
  [(-reach, 0), (reach, 0), (0, -reach), (0, reach)].any(
    offset => lit.all(tile => grid.moved(tile, offset) is none)
  )
}

// Motion in a few tiles at the edge is set apart, since the scene may well be still before
// something comes in there, or after it leaves.
fn activity(footage: Footage, from: Int, to: Int) -> Activity {
  if interrupts_still(footage, from, to) { return :still }

  grid = footage.pictures[from].grid
  var changing = 0, brightening = 0, is_inside = false
  for tile in 0..grid.tiles.size {
    change = footage.change(from, to, tile)
    if change.abs() >= clear_change * footage.gap(from, to)
        and footage.has_motion(from, to, tile, Trend { sign: change.sign(), rate: clear_change }) {
      changing += 1
      if change > 0 { brightening += 1 }
      if not grid.is_near_edge(tile, footage.reach(from, to)) { is_inside = true }
    }
  }

  if changing == 0 { return :still }
  if not is_inside and 2 * changing < grid.tiles.size { return :at_edge }
  if 0 < brightening < changing { :moving } else { :fading }
}

// Whether a step leads into a burst or out of one, and the very same picture is on both its sides.
fn interrupts_still(footage: Footage, from: Int, to: Int) -> Bool {
  burst = footage.burst_at(from) else footage.burst_at(to) else return false
  (burst.from == from or burst.to == to)
    and footage.pictures[burst.from].grid == footage.pictures[burst.to].grid
}

// Whether a change on the way into a picture goes on nearby on the way out. That's so of motion
// along an edge, but not of one thing that leaves and another that comes in.
fn goes_on(footage: Footage, index: Int) -> Bool {
  (some(previous), some(next)) = footage.neighbors(index) else return false
  picture = footage.pictures[index]

  // Something that only grazes a corner may slow to nothing there.
  if picture.grid.total_distance(footage.pictures[previous].grid) <= footage.thresholds.tolerance {
    return false
  }

  reach = footage.thresholds.reach(min(duration(footage.pictures, index, next), shortest_rest))
  for tile in 0..picture.grid.tiles.size {
    before = footage.change(previous, index, tile)
    if before.abs() >= clear_change
        and picture.grid.any_near(
          tile,
          reach,
          near => footage.change(index, next, near) * before.sign() >= clear_change
            and footage.change(previous, index, near) * before.sign() >= 0,
        ) {
      return true
    }
  }

  false
}

// Whether the steps on both sides only move light about, so that nothing leaves or comes in.
fn keeps_its_light(footage: Footage, index: Int) -> Bool {
  footage.beside(index).all(
    other => 4 * (footage.totals[other] - footage.totals[index]).abs()
      <= footage.pictures[index].grid.total_distance(footage.pictures[other].grid)
  )
}

// Whether a tile that was changing, however slowly, then jumps to about where it would have been.
fn catches_up(footage: Footage, index: Int) -> Bool {
  (some(previous), some(next)) = footage.neighbors(index) else return false
  picture = footage.pictures[index]
  frames_before = duration(footage.pictures, previous, index)
  frames_after = duration(footage.pictures, index, next)
  for tile in 0..picture.grid.tiles.size {
    before = footage.change(previous, index, tile)
    expected = before.abs() / frames_before * frames_after
    after = footage.change(index, next, tile) * before.sign()
    if after > clear_change
        and expected <= 2 * after <= 4 * expected
        and footage.has_motion(previous, index, tile, Trend { sign: before.sign(), rate: 1 }) {
      return true
    }
  }

  false
}

// A picture jumps after a freeze, as it does after missing frames, and that's no other frame's
// fault.
pub fn allowing_for_freezes(take footage: Footage, holds: [Span]) -> Footage {
  for index in 0..footage.pictures.size {
    repeats = unheld_repeats(footage.pictures[index], holds).size
    if repeats > 0 { footage.hide(index, hidden_frames(footage, index, repeats)) }
  }

  footage
}

pub fn unheld_repeats(picture: Picture, holds: [Span]) -> List<FrameNumber> {
  picture.numbers[1..].filter(number => not is_held(holds, number))
}

pub fn is_held(holds: [Span], number: Int) -> Bool { holds.any(hold => hold.has(number)) }
