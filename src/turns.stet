// Tells when two frames are equal because something turns back between them.
//
// Pictures are compared by all their tiles together, since the largest change in any one halves
// whenever an edge crosses from tile to tile.
import ./footage { Picture }

// Whether a picture is shown exactly twice, the footage slows into it, and the pictures `before`
// and `after` are more like each other than either is like it.
pub fn is_turn(pictures: [Picture], before: Int, index: Int, after: Int) -> Bool {
  pair = pictures[index]
  if pair.numbers.size != 2 { return false }
  earlier = pictures.get(before) else return false
  later = pictures.get(after) else return false
  (step_in, step_out) = (distance(earlier, pair), distance(pair, later))

  // In a busy picture, frames that are further apart can be a little more alike by chance.
  margin = if later.first() - earlier.last() == 3 { 1 } else { 2 }
  if margin * distance(earlier, later) >= min(step_in, step_out) { return false }

  // What was at rest can't slow down.
  if earlier.numbers.size > 1 + earlier.hidden { return false }
  if pictures.get(before - 1) is some(outer) {
    distance(outer, earlier) * (pair.first() - earlier.first()) > step_in
  } else {
    // The footage begins too late to show it slowing, so it has to gather speed on the way back.
    pictures.get(after + 1) is some(outer) and distance(later, outer) > step_out
  }
}

fn distance(one: Picture, other: Picture) -> Int { one.grid.total_distance(other.grid) }
