// Splits a shot at its cuts, and compares the frames within each clip.
import ./black
import ./faults { Doubt, Fault }
import ./flicker
import ./footage { Footage, Frame, Picture, Spot, Thresholds }
import ./frozen
import ./holes
import ./spans { FrameNumber, Span }

// The faults are by frame number.
pub data Findings { faults: Map<Int, Fault> = Map(), doubts: List<Doubt> = [] }

// A cut's number is that of the first frame after it.
pub spec fn has_no_cut(frames: [Frame], cuts: [FrameNumber]) -> Bool {
  every cut in cuts {
    every a in frames {
      every b in frames { (a.number < cut) == (b.number < cut) }
    }
  }
}

// The frames must be in order, and the cuts needn't be.
pub fn inspect_shot(
  frames: [Frame],
  cuts: [FrameNumber],
  holds: [Span],
  thresholds: Thresholds,
) -> Findings {
  // Pictures are only compared within a Footage, and none is made of frames on both sides of a cut.
  claim before inspect_clip(clip, _, _, _) { has_no_cut(clip, cuts) }

  sorted_cuts = cuts.sorted()
  var findings = Findings {}
  for clip in frames.chunks_by(frame => sorted_cuts.partition_point(cut => cut <= frame.number)) {
    inspect_clip(clip, holds, thresholds, edit findings)
  }

  findings
}

fn inspect_clip(clip: [Frame], holds: [Span], thresholds: Thresholds, edit findings: Findings) {
  var footage = Footage(clip, thresholds)
  black_frames = black.find_frames(allowing_for_freezes(footage, holds))
  is_all_black = black_frames.size == footage.pictures.size
  if is_all_black and clip.all(frame => is_held(holds, frame.number)) { return }
  for index in black_frames { findings.add(footage, index, :black_frame) }

  footage = findings.passed(footage)
  var others = compare(footage, holds)
  found = holes.find(footage, others.blames(footage))
  for hole in found {
    number = footage.pictures[hole.index].first()
    _ = others.faults.swap_remove(number)
    _ = findings.faults.get_or_insert(number, :black_tile(hole.tile))
  }

  // A hole breaks up the motion around it, and so would leaving its frame out. So the other frames
  // are only blamed for what's still wrong with the holes filled in.
  if others.is_empty() { return }
  others.confirm(edit footage, found, holds)
  others.confirm(edit footage, holes.find_possible(footage), holds)

  for number, fault in others.faults { findings.faults[number] = fault }
  findings.doubts.append(others.doubts)
}

// Each stage sees only the frames that have passed so far, so a fault isn't held against the frames
// next to it.
fn compare(whole: Footage, holds: [Span]) -> Findings {
  var findings = Findings {}
  for index, tile in black.find_tiles(allowing_for_freezes(whole, holds)) {
    findings.add(whole, index, :black_tile(tile))
  }

  var footage = findings.passed(whole)
  for index in 0..footage.pictures.size {
    picture = footage.pictures[index]
    repeats = unheld_repeats(picture, holds)
    if repeats.is_empty() { continue }
    verdict = frozen.judge(footage, index)
    match verdict {
      :natural => {}
      :doubtful =>
        findings.doubts.push(:still(Span { first: picture.first(), last: picture.last() }))
      :frozen => for number in repeats { findings.faults[number] = :frozen(picture.first()) }
    }

    // The jump after a freeze mustn't make the next picture look frozen too. The last one has
    // nothing else to be judged by, so for that a possible freeze is enough.
    if verdict == :frozen or index + 2 == footage.pictures.size {
      footage.hide(index, frozen.hidden_frames(footage, index, repeats.size))
    }
  }

  footage = allowing_for_freezes(findings.passed(footage), holds)
  unsteady = flicker.find(footage)
  for index, tile in unsteady.tiles { findings.add(footage, index, :flicker(tile)) }
  for (before, after) in unsteady.jumps {
    findings.doubts.push(:jump(footage.pictures[before].last(), footage.pictures[after].first()))
  }

  findings
}

// A picture jumps after a freeze, as it does after missing frames, and that's no other frame's
// fault.
fn allowing_for_freezes(take footage: Footage, holds: [Span]) -> Footage {
  for index in 0..footage.pictures.size {
    repeats = unheld_repeats(footage.pictures[index], holds).size
    if repeats > 0 {
      footage.hide(index, frozen.hidden_frames(footage, index, repeats))
    }
  }

  footage
}

fn unheld_repeats(picture: Picture, holds: [Span]) -> List<FrameNumber> {
  picture.numbers[1..].filter(number => not is_held(holds, number))
}

fn is_held(holds: [Span], number: Int) -> Bool { holds.any(hold => hold.has(number)) }

fn Findings.add(edit self, footage: Footage, index: Int, fault: Fault) {
  for number in footage.pictures[index].numbers { @faults[number] = fault }
}

fn Findings.passed(self, footage: Footage) -> Footage {
  var frames = footage.pictures.flat_map(picture => picture.frames())
  frames.retain(frame => not @faults.has(frame.number))
  Footage(frames, footage.thresholds)
}

fn Findings.is_empty(self) -> Bool { @faults.is_empty() and @doubts.is_empty() }

// Says of each picture whether its first frame is faulty.
fn Findings.blames(self, footage: Footage) -> List<Bool> {
  footage.pictures.map(picture => @faults.has(picture.first()))
}

// Fills in these holes, and keeps what's found again. The holes' own frames stay as they were
// judged, and so does a frame that repeats the one just before it, since no hole can cause that.
fn Findings.confirm(edit self, edit footage: Footage, found: [Spot], holds: [Span]) {
  if found.is_empty() { return }
  holed = Set.of(found.map(hole => hole.index))
  filled = holes.filled(footage, found)
  again = compare(filled, holds)
  for index, picture in footage.pictures {
    if holed.has(index) { continue }
    for place, number in picture.numbers {
      is_repeat = place > 0 and @faults.get(number) is some(:frozen(_))
      if not (is_repeat or again.faults.has(number)) { _ = @faults.swap_remove(number) }
    }
  }

  @doubts.retain(doubt => again.doubts.has(doubt))
  footage = filled
}
