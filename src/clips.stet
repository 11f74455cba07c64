// Checks each of a shot's clips by itself, so that no frames are compared across a cut.
import ./findings { Findings }
import ./odd
import ./pictures { Frame }
import ./spans { FrameNumber, Span }
import ./splitting { are_in_order, has_no_cut, is_same_clip }
import ./stages
import ./thresholds { Thresholds }

pub fn check_between_cuts(
  frames: [Frame],
  cuts: [FrameNumber],
  holds: [Span],
  thresholds: Thresholds,
) -> Findings {
  proved require are_in_order(frames)

  // Pictures are only compared within a Footage, and none is made of frames on both sides of a cut.
  claim before check_pictures_then_machines(clip, _, _) { has_no_cut(clip, cuts) }

  // No frame is left out. Its fault is what's found in all the frames that no cut parts from it.
  claim every frame in frames {
    any check_pictures_then_machines(clip, held, limits) returned found {
      clip == frames.filter(other => is_same_clip(frame.number, other.number, cuts))
        and held == holds
        and limits == thresholds
        and result.faults.get(frame.number) == found.faults.get(frame.number)
    }
  }

  clips = splitting.split(frames, cuts)
  var findings = Findings {}
  for at, clip in clips {
    invariant every done in clips[..at] {
      any check_pictures_then_machines(given, held, limits) returned found {
        given == done and held == holds and limits == thresholds and every frame in done {
          findings.faults.get(frame.number) == found.faults.get(frame.number)
        }
      }
    }

    invariant every later in clips[at..] {
      every frame in later { not findings.faults.has(frame.number) }
    }

    add_clip(edit findings, clip, check_pictures_then_machines(clip, holds, thresholds))
  }

  findings
}

// Adds what was found in a clip, which can only be about its own frames.
fn add_clip(edit findings: Findings, clip: [Frame], take found: Findings) {
  claim every n: Int {
    findings.faults.get(n)
      == if clip.any(frame => frame.number == n) and old found.faults.has(n) {
        old found.faults.get(n)
      } else {
        (old findings.faults).get(n)
      }
  }

  for at, frame in clip {
    invariant every n: Int {
      findings.faults.get(n)
        == if clip[..at].any(done => done.number == n) and found.faults.has(n) {
          found.faults.get(n)
        } else {
          (old findings.faults).get(n)
        }
    }

    if found.faults.get(frame.number) is some(fault) { findings.faults[frame.number] = fault }
  }

  findings.doubts.append(found.doubts)
}

// If the clip has an odd machine, the findings that allow for it replace the first ones.
fn check_pictures_then_machines(clip: [Frame], holds: [Span], thresholds: Thresholds) -> Findings {
  first_look = stages.check_pictures(clip, holds, thresholds)
  odd.judge(clip, holds, thresholds, first_look) else first_look
}
