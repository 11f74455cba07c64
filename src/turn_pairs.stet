// Tells when two frames are equal because something turns back between them, so that they aren't
// frozen. A turn that needn't have such a pair is the job of turns_near_ends.stet.
//
// Pictures are compared by all their tiles together, since the largest change in any one halves
// whenever an edge crosses from tile to tile.
import ./pictures { Picture }

// Whether a picture is shown exactly twice, the footage slows into it, and the pictures `before`
// and `after` are more like each other than either is like it.
pub fn is_turn(pictures: [Picture], before: Int, index: Int, after: Int) -> Bool {
  pair = pictures[index]
  if pair.numbers.size != 2 { return false }
  earlier = pictures.get(before) else return false
  later = pictures.get(after) else return false
  (step_in, step_out) = (distance(earlier, pair), distance(pair, later))

  // Frames that are further from the pair have to be much more alike.
  margin = if later.first() - earlier.first() == 3 { 1 } else { 2 }
  if margin * distance(earlier, later) >= min(step_in, step_out) { return false }

  // What was at rest can't slow down.
  if earlier.numbers.size > 1 + earlier.hidden { return false }
  if pictures.get(before - 1) is some(outer) {
    is_slower(step_in, distance(outer, earlier) * (pair.first() - earlier.first()))
  } else {
    // The footage begins too late to show it slowing, so it has to gather speed on the way back.
    pictures.get(after + 1) is some(outer) and is_slower(step_out, distance(later, outer))
  }
}

// Whether the footage begins or ends with a pair, and gathers speed from it as from a turn. Those
// steps go as 1, 2 and 3. If the pair is a freeze, the first step has to catch up.
pub fn is_turn_at_end(pictures: [Picture], index: Int) -> Bool {
  if pictures[index].numbers.size != 2 or pictures.size < 4 or 0 < index < pictures.size - 1 {
    return false
  }

  way = if index == 0 { 1 } else { -1 }
  (pair, first) = (pictures[index], pictures[index + way])
  (second, third) = (pictures[index + 2 * way], pictures[index + 3 * way])
  if max(third.last() - pair.first(), pair.last() - third.first()) != 4 { return false }

  // Each tile that moves may be off by one.
  rounding = pair.grid.changes_to(first.grid).count(change => change.abs() > 1)
  (step, middle) = (distance(pair, first), distance(first, second))
  5 * (step - rounding) <= 3 * (middle + rounding)
    and distance(second, third) > max(step, middle - rounding)
}

// In a busy picture, steps differ by a little even at one speed.
fn is_slower(step: Int, other: Int) -> Bool { 6 * step < 5 * other }

fn distance(one: Picture, other: Picture) -> Int { one.grid.total_distance(other.grid) }
