// Splits a shot at its cuts, and compares the frames within each clip.
import ./black
import ./faults { Doubt, Fault }
import ./flicker
import ./footage { Footage, Frame, Thresholds }
import ./frozen
import ./spans { FrameNumber, Span }

// The faults are by frame number.
pub data Findings { faults: Map<Int, Fault> = Map(), doubts: List<Doubt> = [] }

// A cut's number is that of the first frame after it.
pub spec fn has_no_cut(frames: [Frame], cuts: [FrameNumber]) -> Bool {
  every cut in cuts {
    every a in frames {
      every b in frames { (a.number < cut) == (b.number < cut) }
    }
  }
}

// The frames must be in order, and the cuts needn't be.
pub fn inspect_shot(
  frames: [Frame],
  cuts: [FrameNumber],
  holds: [Span],
  thresholds: Thresholds,
) -> Findings {
  // Pictures are only compared within a Footage, and none is made of frames on both sides of a cut.
  claim before inspect_clip(clip, _, _, _) { has_no_cut(clip, cuts) }

  sorted_cuts = cuts.sorted()
  var findings = Findings {}
  for clip in frames.chunks_by(frame => sorted_cuts.partition_point(cut => cut <= frame.number)) {
    inspect_clip(clip, holds, thresholds, edit findings)
  }

  findings
}

// Each stage sees only the frames that have passed so far, so a fault isn't held against the frames
// next to it.
fn inspect_clip(clip: [Frame], holds: [Span], thresholds: Thresholds, edit findings: Findings) {
  var footage = Footage(clip, thresholds)
  black_frames = black.find_frames(footage)
  is_all_black = black_frames.size == footage.pictures.size
  if is_all_black and clip.all(frame => is_held(holds, frame.number)) { return }
  for index in black_frames { findings.add(footage, index, :black_frame) }

  footage = findings.passed(clip, thresholds)
  for index, tile in black.find_tiles(footage) { findings.add(footage, index, :black_tile(tile)) }

  footage = findings.passed(clip, thresholds)
  for index, picture in footage.pictures {
    repeats = picture.numbers[1..].filter(number => not is_held(holds, number))
    if repeats.is_empty() { continue }
    match frozen.judge(footage, index) {
      :natural => {}
      :doubtful =>
        findings.doubts.push(:still(Span { first: picture.first(), last: picture.last() }))
      :frozen => for number in repeats { findings.faults[number] = :frozen(picture.first()) }
    }
  }

  footage = findings.passed(clip, thresholds)
  unsteady = flicker.find(footage)
  for index, tile in unsteady.tiles { findings.add(footage, index, :flicker(tile)) }
  for (before, after) in unsteady.jumps {
    findings.doubts.push(:jump(footage.pictures[before].last(), footage.pictures[after].first()))
  }
}

fn is_held(holds: [Span], number: Int) -> Bool { holds.any(hold => hold.has(number)) }

fn Findings.add(edit self, footage: Footage, index: Int, fault: Fault) {
  for number in footage.pictures[index].numbers { @faults[number] = fault }
}

fn Findings.passed(self, clip: [Frame], thresholds: Thresholds) -> Footage {
  Footage(clip.filter(frame => not @faults.has(frame.number)), thresholds)
}
