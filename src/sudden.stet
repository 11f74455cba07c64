// Tells when a tile changes by more than steady motion, a turn or the end of a fade explains.
import ./fades { ends_fade }
import ./footage { Footage }
import ./motion { Trend }
import ./turn_pairs
import ./turns_near_ends

const motion_margin = 2  // A change may be this many times as fast as the motion that explains it.
const longest_retrace = 6  // The two sides of a turn are matched for this many steps.

// The two pictures may be in either order.
pub fn is_sudden(footage: Footage, one: Int, other: Int, tile: Int) -> Bool {
  outruns_motion(footage, one, other, tile)
    and not turns_near_ends.is_in_turn(
      footage,
      min(one, other),
      max(one, other),
      tile,
      is_plainly_faulty: index => stands_out(footage, index),
    )
}

// The same, but with no allowance for a turn near an end of the footage.
fn outruns_motion(footage: Footage, one: Int, other: Int, tile: Int) -> Bool {
  from = min(one, other)
  to = max(one, other)
  change = footage.change(from, to, tile)
  excess = change.abs() - footage.leeway(from, to)
  if excess <= 0 { return false }
  trend = Trend {
    sign: change.sign(),
    rate: excess.ceil_div(motion_margin * footage.gap(from, to)),
  }

  not (footage.has_motion(from, to, tile, trend)
    or is_retraced(footage, from, to, tile, trend)
    or (to == from + 1 and (ends_fade(footage, from, to) or ends_fade(footage, to, from))))
}

// Next to a turn, there may be too few steps to show steady motion. It's enough that the change is
// made in reverse on the turn's other side.
fn is_retraced(footage: Footage, from: Int, to: Int, tile: Int, trend: Trend) -> Bool {
  for turn in to - longest_retrace..=from + longest_retrace {
    (start, end) = (2 * turn - from, 2 * turn - to)
    if not (from < turn < to)
        and footage.has(start)
        and footage.has(end)
        and turn_pairs.is_turn(footage.pictures, turn - 1, turn, turn + 1)
        and footage.change(start, end, tile) * trend.sign >= trend.rate {
      return true
    }
  }

  false
}

// Whether some tile outruns the motion both on the way into a picture and on the way out.
fn stands_out(footage: Footage, index: Int) -> Bool {
  beside = footage.beside(index)
  for tile in 0..footage.pictures[index].grid.tiles.size {
    if beside.all(other => outruns_motion(footage, index, other, tile)) { return true }
  }

  false
}
