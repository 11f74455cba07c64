// Compares the frames within each of a shot's clips.
import ./black
import ./black_in_ramps
import ./camera { Camera }
import ./faults { Doubt, Fault }
import ./flicker
import ./footage { Footage }
import ./frozen
import ./holes
import ./odd
import ./patches
import ./pictures { Frame, Picture, Spot }
import ./spans { FrameNumber, Span }
import ./splitting { are_in_order, has_no_cut, is_same_clip }
import ./thresholds { Thresholds }

// The faults are by frame number.
pub data Findings { faults: Map<Int, Fault> = Map(), doubts: List<Doubt> = [] }

pub fn inspect_shot(
  frames: [Frame],
  cuts: [FrameNumber],
  holds: [Span],
  thresholds: Thresholds,
) -> Findings {
  proved require are_in_order(frames)

  // Pictures are only compared within a Footage, and none is made of frames on both sides of a cut.
  claim before inspect_clip(clip, _, _) { has_no_cut(clip, cuts) }

  // No frame is left out. Its fault is what's found in all the frames that no cut parts from it.
  claim every frame in frames {
    any inspect_clip(clip, held, limits) returned found {
      clip == frames.filter(other => is_same_clip(frame.number, other.number, cuts))
        and held == holds
        and limits == thresholds
        and result.faults.get(frame.number) == found.faults.get(frame.number)
    }
  }

  clips = splitting.split(frames, cuts)
  var findings = Findings {}
  for at, clip in clips {
    invariant every done in clips[..at] {
      any inspect_clip(given, held, limits) returned found {
        given == done and held == holds and limits == thresholds and every frame in done {
          findings.faults.get(frame.number) == found.faults.get(frame.number)
        }
      }
    }

    invariant every later in clips[at..] {
      every frame in later { not findings.faults.has(frame.number) }
    }

    findings.include(clip, inspect_clip(clip, holds, thresholds))
  }

  findings
}

// Adds what was found in a clip, which can only be about its own frames.
fn Findings.include(edit self, clip: [Frame], take found: Findings) {
  claim every n: Int {
    @faults.get(n)
      == if clip.any(frame => frame.number == n) and old found.faults.has(n) {
        old found.faults.get(n)
      } else {
        (old @faults).get(n)
      }
  }

  for at, frame in clip {
    invariant every n: Int {
      @faults.get(n)
        == if clip[..at].any(done => done.number == n) and found.faults.has(n) {
          found.faults.get(n)
        } else {
          (old @faults).get(n)
        }
    }

    if found.faults.get(frame.number) is some(fault) { @faults[frame.number] = fault }
  }

  @doubts.append(found.doubts)
}

fn inspect_clip(clip: [Frame], holds: [Span], thresholds: Thresholds) -> Findings {
  whole = inspect_pictures(clip, holds, thresholds)
  odd.judge(clip, holds, thresholds, whole) else whole
}

// Judges some of a clip's frames, whichever machines made them.
pub fn inspect_pictures(frames: [Frame], holds: [Span], thresholds: Thresholds) -> Findings {
  footage = Footage(frames, thresholds)
  breaks = black_in_ramps.find_breaks(footage)
  if breaks.is_empty() { return inspect(footage, holds) }

  var findings = Findings {}
  for index in breaks { findings.add(footage, index, :black_frame) }

  // The gap that a break leaves may hide a quick fade, so the others have to look wrong both ways.
  var others = inspect(findings.passed(footage), holds)
  if not others.is_empty() {
    others.keep_common(inspect(black_in_ramps.filled(footage, breaks), holds))
  }

  for number, fault in findings.faults { others.faults[number] = fault }
  others
}

fn inspect(take footage: Footage, holds: [Span]) -> Findings {
  is_all_held =
    footage.pictures.all(picture => picture.numbers.all(number => is_held(holds, number)))
  var findings = Findings {}
  for index, tile in black.find_flashes(footage) { findings.add(footage, index, :flicker(tile)) }
  if not findings.is_empty() { footage = findings.passed(footage) }

  black_frames = black.find_frames(allowing_for_freezes(footage, holds))
  is_all_black = black_frames.size == footage.pictures.size
  if is_all_black and is_all_held { return findings }
  for index in black_frames { findings.add(footage, index, :black_frame) }

  footage = findings.passed(footage)
  patched = lasting_patches(footage, holds)
  var others = if patched.is_empty() {
    compare(footage, holds)
  } else {
    findings.add_patches(edit footage, patched, holds)
  }

  found = holes.find(footage, others.blames(footage))
  for hole in found {
    number = footage.pictures[hole.index].first()
    _ = others.faults.swap_remove(number)
    _ = findings.faults.get_or_insert(number, :black_tile(hole.tile))
  }

  // A hole breaks up the motion around it, and so would leaving its frame out. So the other frames
  // are only blamed for what's still wrong with the holes filled in.
  if others.is_empty() { return findings }
  others.confirm(edit footage, found, holds)
  others.confirm(edit footage, holes.find_possible(footage), holds)

  for number, fault in others.faults { findings.faults[number] = fault }
  findings.doubts = others.doubts
  findings
}

// Each stage sees only the frames that have passed so far, so a fault isn't held against the frames
// next to it.
fn compare(whole: Footage, holds: [Span]) -> Findings {
  var findings = Findings {}
  for index, tile in black.find_lost_tiles(whole) { findings.add(whole, index, :black_tile(tile)) }
  var footage = if findings.is_empty() { whole } else { findings.passed(whole) }
  for number, fault in dropped_tiles(allowing_for_freezes(footage, holds), holds).faults {
    findings.faults[number] = fault
  }

  footage = findings.passed(whole)
  for index in 0..footage.pictures.size {
    picture = footage.pictures[index]
    repeats = unheld_repeats(picture, holds)
    if repeats.is_empty() { continue }
    verdict = frozen.judge(footage, index)
    match verdict {
      :natural => {}
      :doubtful =>
        findings.doubts.push(:still(Span { first: picture.first(), last: picture.last() }))
      :frozen => for number in repeats { findings.faults[number] = :frozen(picture.first()) }
    }

    // The jump after a freeze mustn't make the next picture look frozen too. The last one has
    // nothing else to be judged by, so for that a possible freeze is enough.
    if verdict == :frozen or index + 2 == footage.pictures.size {
      footage.hide(index, frozen.hidden_frames(footage, index, repeats.size))
    }
  }

  footage = allowing_for_freezes(findings.passed(footage), holds)
  unsteady = flicker.find(footage)
  for index, tile in in_any_pan(footage, unsteady.tiles) {
    findings.add(footage, index, :flicker(tile))
  }

  for (before, after) in unsteady.jumps {
    findings.doubts.push(:jump(footage.pictures[before].last(), footage.pictures[after].first()))
  }

  findings
}

// Corrects the flickering pictures, by their indexes, for what a pan over black shows.
fn in_any_pan(footage: Footage, unsteady: Map<Int, Int>) -> Map<Int, Int> {
  var camera = Camera(), found = Map<Int, Int>()
  has_majority = unsteady.size < footage.pictures.size
  for index, picture in footage.pictures {
    if unsteady.get(index) is some(tile) {
      if not camera.predicts(footage, index, other => not (has_majority and unsteady.has(other))) {
        found[index] = tile
      }
    } else if camera.shows_flash(footage, index) {
      found[index] = picture.grid.tiles.find_max_by(value => value) else panic("a grid has tiles")
    }
  }

  found
}

// A flash lights up whatever is black, which would then seem to drop out on both sides of it. So
// the tiles are judged with the flashes dimmed. Leaving those out would make gaps, which excuse
// real faults.
fn dropped_tiles(take footage: Footage, holds: [Span]) -> Findings {
  var tiles = black.find_tiles(footage)
  if not tiles.is_empty() and flicker.with_flashes_dimmed(footage) is some(dimmed) {
    footage = allowing_for_freezes(dimmed, holds)
    tiles = black.find_tiles(footage)
  }

  var findings = Findings {}
  for index, tile in tiles { findings.add(footage, index, :black_tile(tile)) }
  findings
}

// Flashes don't show that a patch should be lit, so it has to be found with them dimmed too.
fn lasting_patches(footage: Footage, holds: [Span]) -> List<Spot> {
  allowed = allowing_for_freezes(footage, holds)
  spots = black.find_lasting_patches(allowed)
  if spots.is_empty() { return spots }
  dimmed = flicker.with_flashes_dimmed(allowed) else return spots
  again = black.first_tiles(black.find_lasting_patches(allowing_for_freezes(dimmed, holds)))
  numbers = Set.of(again.keys().flat_map(index => dimmed.pictures[index].numbers))
  spots.filter(spot => numbers.has(footage.pictures[spot.index].numbers[0]))
}

// Adds these patches' frames, fills the patches in, and returns what else is wrong. The filling is
// a guess, and the lit frames may be too few to show motion by themselves. So a frame is only
// blamed if it looks wrong both ways.
fn Findings.add_patches(
  edit self,
  edit footage: Footage,
  spots: [Spot],
  holds: [Span],
) -> Findings {
  for tiles in [black.first_tiles(spots), black.find_lost_tiles(footage)] {
    for index, tile in tiles { @add(footage, index, :black_tile(tile)) }
  }

  var others = compare(@passed(footage), holds)
  footage = patches.filled(footage, spots)
  others.keep_common(compare(footage, holds))
  others
}

// A picture jumps after a freeze, as it does after missing frames, and that's no other frame's
// fault.
fn allowing_for_freezes(take footage: Footage, holds: [Span]) -> Footage {
  for index in 0..footage.pictures.size {
    repeats = unheld_repeats(footage.pictures[index], holds).size
    if repeats > 0 {
      footage.hide(index, frozen.hidden_frames(footage, index, repeats))
    }
  }

  footage
}

fn unheld_repeats(picture: Picture, holds: [Span]) -> List<FrameNumber> {
  picture.numbers[1..].filter(number => not is_held(holds, number))
}

fn is_held(holds: [Span], number: Int) -> Bool { holds.any(hold => hold.has(number)) }

fn Findings.add(edit self, footage: Footage, index: Int, fault: Fault) {
  for number in footage.pictures[index].numbers { @faults[number] = fault }
}

fn Findings.passed(self, footage: Footage) -> Footage {
  footage.without(number => @faults.has(number))
}

pub fn Findings.is_empty(self) -> Bool { @faults.is_empty() and @doubts.is_empty() }

fn Findings.keep_common(edit self, other: Findings) {
  @faults.retain((number, _) => other.faults.has(number))
  @doubts.retain(doubt => other.doubts.has(doubt))
}

// Says of each picture whether its first frame is faulty.
fn Findings.blames(self, footage: Footage) -> List<Bool> {
  footage.pictures.map(picture => @faults.has(picture.first()))
}

// Fills in these holes, and keeps what's found again. The holes' own frames stay as they were
// judged, and so does a frame that repeats the one just before it, since no hole can cause that.
fn Findings.confirm(edit self, edit footage: Footage, found: [Spot], holds: [Span]) {
  if found.is_empty() { return }
  holed = Set.of(found.map(hole => hole.index))
  filled = holes.filled(footage, found)
  again = compare(filled, holds)
  for index, picture in footage.pictures {
    if holed.has(index) { continue }
    for place, number in picture.numbers {
      is_repeat = place > 0 and @faults.get(number) is some(:frozen(_))
      if not (is_repeat or again.faults.has(number)) { _ = @faults.swap_remove(number) }
    }
  }

  @doubts.retain(doubt => again.doubts.has(doubt))
  footage = filled
}
