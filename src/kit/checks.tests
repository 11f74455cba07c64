// Runs the picture checks on a shot that has no cuts or holds, with the usual thresholds.
import ../clips
import ../faults { Fault }
import ../findings { Findings }
import ../pictures { Frame }
import ../spans { FrameNumber, Span }
import ../stages
import ../thresholds { Thresholds }
import ./damage { black_out }
import ./sketches { frames_of }

pub fn findings_in(frames: [Frame]) -> Findings {
  clips.check_between_cuts(frames, [], [], Thresholds {})
}

// The same, but as if one machine had made all the frames.
pub fn findings_without_machines(frames: [Frame]) -> Findings {
  stages.check_pictures(frames, [], Thresholds {})
}

pub fn faults_in(frames: [Frame]) -> Map<Int, Fault> { findings_in(frames).faults }

// The frames that are redone for a black tile, in order.
pub fn black_in(frames: [Frame]) -> List<Int> {
  faults_in(frames).filter((_, fault) => fault is :black_tile(_)).keys().sorted()
}

// Whether a frame is redone for a gap that opens for just that frame, which looks like a hole.
pub fn is_one_frame_gap(frames: [Frame], number: Int, fault: Fault) -> Bool {
  fault is :black_tile(tile)
    and [number - 1, number + 1].all(
      beside => not (frames.get(beside) is some(frame) and frame.grid.tiles[tile] <= 4)
    )
}

// Blacks out each frame in turn that has lit ones on both sides, and expects it to be redone alone.
// It may pass if it loses no more than the tolerance.
pub fn expect_each_redone_alone(clean: [Frame]) {
  brightest = clean.map(frame => frame.grid.tiles.max() else panic("a grid has tiles"))
  for number in 1..clean.size - 1 {
    if brightest[number - 1] <= 4 or brightest[number + 1] <= 4 { continue }
    var frames = copy clean
    black_out(edit frames[number].grid)
    faults = faults_in(frames)
    expect faults == Map.of_pairs([(number, Fault.black_frame)])
      or (faults.is_empty() and brightest[number] <= 12)
  }
}

// The faults in order. This one takes cuts and holds.
pub fn faults_in_sketch(
  sketch: Str,
  cuts: [FrameNumber] = [],
  holds: [Span] = [],
) -> List<(Int, Fault)> {
  findings = clips.check_between_cuts(frames_of(sketch), cuts, holds, Thresholds {})
  findings.faults.map((number, fault) => (number, fault)).sorted_by(pair => pair.0)
}
