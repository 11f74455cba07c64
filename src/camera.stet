// Judges black tiles and flashes by what a pan shows of the same part of the set in other frames.
import ./footage { Footage }
import ./matches { Match, disputes }
import ./pans { Pan, horizon }
import ./pictures { Spot }
import ./thresholds { bright }

const stretch = 8  // One measurement of the pan serves this many pictures.
const overlap = 2  // It also takes in this many more on each side.

// Remembers what it has worked out, so it must always be given the same footage.
pub type Camera {
  pans: Map<Int, Pan?> = Map(),  // By the number of the stretch.
  latest: Pan? = none,
  disputed: Map<Int, Dispute> = Map(),  // By the picture's index.
}

pub fn Camera.new() -> Camera { Camera {} }

// Whether a tile's black travels with the whole picture. A frame that has a hole or a flash
// anywhere gets no such excuse, since nothing else may show those in a fast pan.
pub fn Camera.carries(edit self, footage: Footage, black: Spot) -> Bool {
  pan = @pan_at(footage, black.index) else return false

  // At the picture's edge, no other frame may show it well. Then it has to be like the rest of the
  // set, and unlike a hole.
  may_be_hole = [black.index - 1, black.index + 1].all(
    index => footage.has(index) and footage.value(index, black.tile) >= bright
  )
  if not matches.find(footage, pan, black).any(other => other.is_telling(footage, black))
      and (may_be_hole or not has_passing_black(footage, black.index)) {
    return false
  }

  // Light in this very place is only discounted if its whole picture flashes.
  disputes(footage, pan, black)
      .all(other => is_brighter_on_average(footage, other.spot.index, black.index))
    and @is_sound(footage, pan, black.index)
}

// Whether the pan shows that a black tile should be lit. Something dark that moves by itself would
// be at odds with the pan in the pictures on either side too.
pub fn Camera.shows_hole(edit self, footage: Footage, black: Spot) -> Bool {
  pan = @pan_at(footage, black.index) else return false
  grid = footage.pictures[black.index].grid
  is_odd(footage, pan, black)
    and not footage.beside(black.index)
      .any(
        index => grid.any_near(
          black.tile,
          footage.reach(black.index, index) + 1,
          tile => is_odd(footage, pan, Spot { index, tile }),
        )
      )
}

// Whether a picture lights up all the black of those beside it, and the pan shows that it's wrong
// and they aren't. In a fast pan, the only other sign of that is the black that it interrupts.
pub fn Camera.shows_flash(edit self, footage: Footage, index: Int) -> Bool {
  beside = footage.beside(index)
  if beside.is_empty()
      or has_black(footage, index)
      or not beside.all(
        other => is_brighter_on_average(footage, index, other) and has_black(footage, other)
      ) {
    return false
  }

  pan = @pan_at(footage, index) else return false
  @dispute(footage, pan, index).has_odd_tile and beside.all(other => @is_sound(footage, pan, other))
}

// In a pan, a tile shows another part of the set in each picture. So this goes by the total light,
// where flicker.stet compares tile with tile.
fn is_brighter_on_average(footage: Footage, index: Int, other: Int) -> Bool {
  footage.totals[index] - footage.totals[other]
    > footage.pictures[index].grid.tiles.size * Int(footage.thresholds.tolerance)
}

fn has_black(footage: Footage, index: Int) -> Bool {
  footage.pictures[index].grid.tiles.any(value => value <= footage.thresholds.black)
}

// Whether black comes or goes in the pictures around this one.
fn has_passing_black(footage: Footage, index: Int) -> Bool {
  for to in max(index - horizon, 0) + 1..min(index + horizon + 1, footage.pictures.size) {
    if index == to - 1 or index == to { continue }
    for tile in 0..footage.pictures[to].grid.tiles.size {
      if footage.is_black_at(to - 1, tile) != footage.is_black_at(to, tile) { return true }
    }
  }

  false
}

// Whether a picture is just what a pan over black makes of the trusted ones. Passing black changes
// a tile far more than the motion around it may seem to allow.
pub fn Camera.predicts(
  edit self,
  footage: Footage,
  index: Int,
  is_trusted: fn(Int) -> Bool,
) -> Bool {
  if not has_passing_black(footage, index) { return false }
  pan = @pan_at(footage, index) else return false
  tiles = footage.pictures[index].grid.tiles
  var brightest = 0, unseen = List<Int>(), bests = List<(Int, Match)>()
  for tile, value in tiles {
    others = matches.find(footage, pan, Spot { index, tile })
    if others.is_empty() {
      unseen.push(value)
      continue
    }

    trusted = others.filter(other => is_trusted(other.spot.index))
    bests.push((tile, trusted.max_by(other => other.share()) else return false))
    brightest = max(brightest, value)
  }

  // What no other picture shows may be about as bright as anything else in this one.
  unseen.all(value => 8 * value <= 9 * brightest)
    and bests.all(((tile, best)) => best.is_close_to(footage, Spot { index, tile }, brightest))
    and @is_sound(footage, pan, index)
}

fn Camera.pan_at(edit self, footage: Footage, index: Int) -> Pan? {
  if @pans.get(index / stretch) is some(known) { return known }

  end = min(index / stretch * stretch + stretch + overlap, footage.pictures.size)
  pan = pans.measure(footage, max(end - stretch - 2 * overlap, 0), end, @latest)
  @pans[index / stretch] = pan
  @latest = pan
  pan
}

// Whether no other picture disputes this one, unless it's plainly faulty itself.
fn Camera.is_sound(edit self, footage: Footage, pan: Pan, index: Int) -> Bool {
  dispute = @dispute(footage, pan, index)
  not dispute.has_odd_tile
    and dispute.others.all(other => @dispute(footage, pan, other).has_odd_tile)
}

// The indexes of the pictures that dispute any of one's tiles.
data Dispute { others: List<Int> = [], has_odd_tile: Bool = false }

fn Camera.dispute(edit self, footage: Footage, pan: Pan, index: Int) -> Dispute {
  @disputed.get_or_insert_by(index, () => {
    var dispute = Dispute {}
    for tile in 0..footage.pictures[index].grid.tiles.size {
      others = disputes(footage, pan, Spot { index, tile })
      if others.size > 1 { dispute.has_odd_tile = true }
      for other in others { dispute.others.push_unique(other.spot.index) }
    }

    dispute
  })
}

// It takes two other pictures to show that a tile is wrong, since one could be at fault itself.
fn is_odd(footage: Footage, pan: Pan, spot: Spot) -> Bool { disputes(footage, pan, spot).size > 1 }
