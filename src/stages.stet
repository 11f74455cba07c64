// Runs the picture checks on some of a clip's frames, whichever machines made them.
//
// These are the stages, in order. Each gets the frames that have passed those before it, so that a
// fault isn't held against the frames next to it. If two blame a frame, the earlier one wins.
//
//   1. Black frames that break a fade, an entrance or an exit
//   2. Flashes among black frames that are meant
//   3. Other black frames
//   4. Lasting patches
//   5. Holes
//   6. Black tiles that take their light out of the picture
//   7. Other black tiles
//   8. Freezes
//   9. Flicker
//
// Stages 1, 4 and 5 also fill in what they find, and the later stages are run again on that. Their
// functions say why, and `put_holes_first` says how stage 5 differs from the rest.
//
// Each `run_from` function runs the stage that it names and all the later ones.
import ./black
import ./black_in_ramps
import ./camera { Camera }
import ./findings { Findings }
import ./flicker
import ./footage { Footage }
import ./frozen { allowing_for_freezes, is_held, unheld_repeats }
import ./holes
import ./patches
import ./pictures { Frame, Spot }
import ./spans { Span }
import ./thresholds { Thresholds }

pub fn check_pictures(frames: [Frame], holds: [Span], thresholds: Thresholds) -> Findings {
  run_from_ramps(Footage(frames, thresholds), holds)
}

// Stage 1. The gap that a break leaves may hide a quick fade, so the other frames have to look
// wrong both with the breaks left out and with them filled in.
fn run_from_ramps(take footage: Footage, holds: [Span]) -> Findings {
  breaks = black_in_ramps.find_breaks(footage)
  if breaks.is_empty() { return run_from_flashes(footage, holds) }

  broken = black_frames(footage, breaks)
  others = run_from_flashes(passed(footage, broken), holds)
  if others.is_empty() { return broken }
  broken.then(others.also_in(run_from_flashes(black_in_ramps.filled(footage, breaks), holds)))
}

// Stages 2 and 3.
fn run_from_flashes(take footage: Footage, holds: [Span]) -> Findings {
  is_all_held =
    footage.pictures.all(picture => picture.numbers.all(number => is_held(holds, number)))
  flashes = flickering(footage, black.find_flashes(footage))

  unflashed = passed(footage, flashes)
  indexes = black.find_frames(allowing_for_freezes(unflashed, holds))
  if is_all_held and indexes.size == unflashed.pictures.size { return flashes }
  blackouts = black_frames(unflashed, indexes)

  flashes.then(blackouts).then(run_from_patches(passed(unflashed, blackouts), holds))
}

// Stage 4. The filling is a guess, and the frames without a patch may be too few to show motion by
// themselves. So the other frames have to look wrong both ways. Holes are looked for in the filled
// footage.
fn run_from_patches(footage: Footage, holds: [Span]) -> Findings {
  spots = lasting_patches(footage, holds)
  if spots.is_empty() {
    return put_holes_first(footage, run_from_lost_tiles(footage, holds), holds)
  }

  // The filling would hide the light that's lost, so stage 6 has a first look before it. That's the
  // one case in which a later stage names the tile.
  patched = lost_tiles(footage).then(black_tiles(footage, black.first_tiles(spots)))
  filled = patches.filled(footage, spots)
  others =
    run_from_lost_tiles(passed(footage, patched), holds).also_in(run_from_lost_tiles(filled, holds))
  patched.then(put_holes_first(filled, others, holds))
}

// Stage 5. It has to know which pictures are faulty, so it's given what the later stages find with
// the holes still in. A hole breaks up the motion around it, and so would leaving its frame out. So
// the other frames are only blamed for what's still wrong with the holes filled in.
fn put_holes_first(footage: Footage, take later: Findings, holds: [Span]) -> Findings {
  found = holes.find(footage, footage.pictures.map(picture => later.faults.has(picture.first())))
  holed = black_tiles(footage, black.first_tiles(found))
  for number, _ in holed.faults { _ = later.faults.swap_remove(number) }
  if later.is_empty() { return holed }
  if found.is_empty() { return despite_possible_holes(later, footage, holds) }

  filled = holes.filled(footage, found)
  upheld = found_again(later, footage, found, run_from_lost_tiles(filled, holds))
  holed.then(despite_possible_holes(upheld, filled, holds))
}

// Stages 6 to 9.
fn run_from_lost_tiles(footage: Footage, holds: [Span]) -> Findings {
  lost = lost_tiles(footage)

  without_lost = passed(footage, lost)
  dropped = dropped_tiles(without_lost, holds)

  without_black = passed(without_lost, dropped)
  freezes = freezes_in(without_black, holds)

  unsteady = flicker_in(passed(without_black, freezes), holds)
  lost.then(dropped).then(freezes).then(unsteady)
}

// The footage that the next stage gets. A stage that allows for freezes does so in its own copy.
fn passed(take footage: Footage, found: Findings) -> Footage {
  if found.faults.is_empty() {
    footage
  } else {
    footage.without(number => found.faults.has(number))
  }
}

// Flashes don't show that a patch should be bright, so it has to be found with them dimmed too.
fn lasting_patches(footage: Footage, holds: [Span]) -> List<Spot> {
  allowed = allowing_for_freezes(footage, holds)
  spots = black.find_lasting_patches(allowed)
  if spots.is_empty() { return spots }
  dimmed = flicker.with_flashes_dimmed(allowed) else return spots
  again = black.first_tiles(black.find_lasting_patches(allowing_for_freezes(dimmed, holds)))
  numbers = Set.of(again.keys().flat_map(index => dimmed.pictures[index].numbers))
  spots.filter(spot => numbers.has(footage.pictures[spot.index].numbers[0]))
}

// A tile that may be a hole isn't redone as one, but no other frame is blamed for it either.
fn despite_possible_holes(take later: Findings, footage: Footage, holds: [Span]) -> Findings {
  possible = holes.find_possible(footage)
  if possible.is_empty() { return later }
  found_again(later, footage, possible, run_from_lost_tiles(holes.filled(footage, possible), holds))
}

// Keeps what's found `again` with these holes filled in. The holes' own frames stay as they were
// judged, and so does a frame that repeats the one just before it, since no hole can cause that.
fn found_again(take later: Findings, footage: Footage, spots: [Spot], again: Findings) -> Findings {
  holed = Set.of(spots.map(hole => hole.index))
  for index, picture in footage.pictures {
    if holed.has(index) { continue }
    for place, number in picture.numbers {
      is_repeat = place > 0 and later.faults.get(number) is some(:frozen(_))
      if not (is_repeat or again.faults.has(number)) { _ = later.faults.swap_remove(number) }
    }
  }

  later.doubts.retain(doubt => again.doubts.has(doubt))
  later
}

fn lost_tiles(footage: Footage) -> Findings { black_tiles(footage, black.find_lost_tiles(footage)) }

// A flash lights up whatever is black, which would then seem to drop out on both sides of it. So
// the tiles are judged with the flashes dimmed. Leaving those out would make gaps, which excuse
// real faults.
fn dropped_tiles(footage: Footage, holds: [Span]) -> Findings {
  allowed = allowing_for_freezes(footage, holds)
  tiles = black.find_tiles(allowed)
  if not tiles.is_empty() and flicker.with_flashes_dimmed(allowed) is some(dimmed) {
    return black_tiles(dimmed, black.find_tiles(allowing_for_freezes(dimmed, holds)))
  }

  black_tiles(footage, tiles)
}

fn freezes_in(take footage: Footage, holds: [Span]) -> Findings {
  var found = Findings {}
  for index in 0..footage.pictures.size {
    picture = footage.pictures[index]
    repeats = unheld_repeats(picture, holds)
    if repeats.is_empty() { continue }
    verdict = frozen.judge(footage, index)
    match verdict {
      :natural => {}
      :doubtful => found.doubts.push(:still(Span { first: picture.first(), last: picture.last() }))
      :frozen => for number in repeats { found.faults[number] = :frozen(picture.first()) }
    }

    // The jump after a freeze mustn't make the next picture look frozen too. The last one has
    // nothing else to be judged by, so for that a possible freeze is enough.
    if verdict == :frozen or index + 2 == footage.pictures.size {
      footage.hide(index, frozen.hidden_frames(footage, index, repeats.size))
    }
  }

  found
}

fn flicker_in(take footage: Footage, holds: [Span]) -> Findings {
  allowed = allowing_for_freezes(footage, holds)
  unsteady = flicker.find(allowed)
  var found = flickering(allowed, in_any_pan(allowed, unsteady.tiles))
  for (before, after) in unsteady.jumps {
    found.doubts.push(:jump(allowed.pictures[before].last(), allowed.pictures[after].first()))
  }

  found
}

// Corrects the flickering pictures, by their indexes, for what a pan over black shows.
fn in_any_pan(footage: Footage, unsteady: Map<Int, Int>) -> Map<Int, Int> {
  var camera = Camera(), found = Map<Int, Int>()
  has_majority = unsteady.size < footage.pictures.size
  for index, picture in footage.pictures {
    if unsteady.get(index) is some(tile) {
      if not camera.predicts(footage, index, other => not (has_majority and unsteady.has(other))) {
        found[index] = tile
      }
    } else if camera.shows_flash(footage, index) {
      found[index] = picture.grid.tiles.find_max_by(value => value) else panic("a grid has tiles")
    }
  }

  found
}

// These three turn what a check found, by the pictures' indexes, into the faults of frames.
fn black_frames(footage: Footage, indexes: [Int]) -> Findings {
  var found = Findings {}
  for index in indexes { found.add(footage.pictures[index], :black_frame) }
  found
}

fn black_tiles(footage: Footage, tiles: Map<Int, Int>) -> Findings {
  var found = Findings {}
  for index, tile in tiles { found.add(footage.pictures[index], :black_tile(tile)) }
  found
}

fn flickering(footage: Footage, tiles: Map<Int, Int>) -> Findings {
  var found = Findings {}
  for index, tile in tiles { found.add(footage.pictures[index], :flicker(tile)) }
  found
}
