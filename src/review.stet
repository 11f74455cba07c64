// Decides which of a shot's frames are good, and which have to be made again.
import ./clips
import ./faults { Doubt, Fault }
import ./findings { Findings }
import ./listing { Distrust, Render, Shot }
import ./marks { has_approval, is_approved, is_distrusted, is_marked, is_rejected_at }
import ./pictures { Frame }
import ./spans { FrameNumber, Span, Step, are_apart, times_covered }
import ./thresholds { Thresholds }

pub data Verdict { render: Render, fault: Fault? }

fn Verdict.frame_if_good(self) -> Frame? {
  if @fault is none {
    Frame { number: @render.number, grid: @render.grid, machine: @render.machine }
  } else {
    none
  }
}

// There's one verdict for each wanted frame that's listed, in order.
pub data Review {
  name: Text,
  span: Span,
  step: Step = 1,
  verdicts: List<Verdict>,
  doubts: List<Doubt> = [],
}

pub spec fn Review.is_good(self, number: Int) -> Bool {
  any verdict in @verdicts { verdict.render.number == number and verdict.fault is none }
}

// A wanted frame is made again unless it's known to be good, so a missing one needs no verdict.
pub fn Review.redo(self) -> List<Span> {
  claim every n: Int {
    times_covered(result, n) == if @span.has_by(@step, n) and not @is_good(n) { 1 } else { 0 }
  }

  claim are_apart(result)

  var good = List<FrameNumber>()
  for at, verdict in @verdicts {
    invariant every n: Int {
      good.any(it => it == n)
        == any done in @verdicts[..at] { done.render.number == n and done.fault is none }
    }

    if verdict.fault is none { good.push(verdict.render.number) }
  }

  spans.steps_except(@span, @step, good)
}

pub fn Review.verdicts_in(self, span: Span) -> [Verdict] {
  start = @verdicts.partition_point(verdict => verdict.render.number < span.first)
  end = @verdicts.partition_point(verdict => verdict.render.number <= span.last)
  @verdicts[start..end]
}

// Whether this is one of the renders, and none of the same frame finished later.
spec fn is_last(render: Render, renders: [Render]) -> Bool {
  renders.has(render) and every other in renders {
    other.number != render.number or other.finished <= render.finished
  }
}

// Whether a different render of the same frame finished at the same time.
spec fn has_rival(render: Render, renders: [Render]) -> Bool {
  any other in renders {
    other.number == render.number and other.finished == render.finished and other != render
  }
}

spec fn is_left_over(render: Render, shot: Shot) -> Bool {
  shot.since is some(start) and render.finished < start
}

// A shot that declares no version wants the highest that isn't overwritten or left over.
spec fn has_other_version(render: Render, shot: Shot) -> Bool {
  if shot.version is some(wanted) { return render.version != wanted }
  any other in shot.renders {
    is_last(other, shot.renders)
      and not is_left_over(other, shot)
      and other.version > render.version
  }
}

// Whether a render is the one on disk, and is neither stale nor clashing.
spec fn is_current(render: Render, shot: Shot) -> Bool {
  is_last(render, shot.renders)
    and not has_rival(render, shot.renders)
    and not is_left_over(render, shot)
    and not has_other_version(render, shot)
}

// Whether nothing but its picture could be wrong with a render.
spec fn is_usable(render: Render, shot: Shot, distrust: Distrust) -> Bool {
  is_current(render, shot)
    and if is_marked(render, shot.marks) {
      is_approved(render, shot.marks)
    } else {
      not is_distrusted(render, distrust)
    }
}

spec fn shows(frame: Frame, render: Render) -> Bool {
  frame.number == render.number and frame.grid == render.grid and frame.machine == render.machine
}

spec fn are_usable_frames(frames: [Frame], shot: Shot, distrust: Distrust) -> Bool {
  every frame in frames {
    any render in shot.renders { is_usable(render, shot, distrust) and shows(frame, render) }
  }
    and every render in shot.renders {
      if is_usable(render, shot, distrust) {
        any frame in frames { shows(frame, render) }
      }
    }
}

spec fn are_rising(verdicts: [Verdict]) -> Bool {
  every j in 0..verdicts.size {
    every i in 0..j { verdicts[i].render.number < verdicts[j].render.number }
  }
}

// Whether each listed frame has one verdict, in order, and that's on its last render.
spec fn are_on_last_renders(verdicts: [Verdict], renders: [Render]) -> Bool {
  are_rising(verdicts)
    and every verdict in verdicts { is_last(verdict.render, renders) }
    and every render in renders {
      any verdict in verdicts { verdict.render.number == render.number }
    }
}

pub fn review(
  take shot: Shot,
  thresholds: Thresholds = Thresholds {},
  distrust: Distrust = Map(),
) -> Review {
  claim identical(result, judge(without_skipped(old shot), thresholds, distrust))

  // A wanted frame that isn't listed is always redone.
  claim every n: Int {
    if old shot.span.has_by(old shot.step, n) and not (old shot.renders).any(it => it.number == n) {
      times_covered(result.redo(), n) == 1
    }
  }

  // A skipped frame is never redone. It has no verdict, so it can't count toward a suspect.
  claim every n: Int {
    if not old shot.span.has_by(old shot.step, n) {
      times_covered(result.redo(), n) == 0 and not result.verdicts.any(it => it.render.number == n)
    }
  }

  judge(without_skipped(shot), thresholds, distrust)
}

spec fn wanted_of(renders: [Render], shot: Shot) -> [Render] {
  renders.filter(render => shot.span.has_by(shot.step, render.number))
}

// No verdict changes if the renders of skipped frames are added, removed or changed.
pub proof fn skipped_renders_change_nothing(
  shot: Shot,
  renders: List<Render>,
  thresholds: Thresholds,
  distrust: Distrust,
) {
  require identical(wanted_of(renders, shot), wanted_of(shot.renders, shot))

  claim if review(shot, thresholds, distrust) returns one
      and review(Shot { ..shot, renders }, thresholds, distrust) returns other {
    one == other
  }
}

// A skipped frame's render may be left from a full run, and says nothing about this one.
fn without_skipped(take shot: Shot) -> Shot {
  claim identical(result.renders, wanted_of(old shot.renders, old shot))
  claim identical(result, Shot { ..old shot, renders: result.renders })

  shot.renders.retain(render => shot.span.has_by(shot.step, render.number))
  shot
}

// Judges every frame that the shot has a render of.
fn judge(take shot: Shot, thresholds: Thresholds, distrust: Distrust) -> Review {
  claim result.name == old shot.name
    and result.span == old shot.span
    and result.step == old shot.step
  claim are_on_last_renders(result.verdicts, old shot.renders)

  // A missing, stale or clashing frame is never judged good, whatever is approved.
  claim every n: Int {
    if result.is_good(n) {
      any render in old shot.renders { render.number == n and is_current(render, old shot) }
    }
  }

  // It's given the right fault too, which decides whether it counts against its machine.
  claim every verdict in result.verdicts {
    if has_rival(verdict.render, old shot.renders) {
      verdict.fault == Fault.clash
    } else if is_left_over(verdict.render, old shot) {
      verdict.fault == Fault.leftover
    } else if has_other_version(verdict.render, old shot) {
      verdict.fault is some(:stale(_))
    }
  }

  // A frame is never asked for a version that only leftovers have.
  claim every verdict in result.verdicts {
    if verdict.fault is some(:stale(wanted)) and not is_current(verdict.render, old shot) {
      old shot.version == wanted or any render in old shot.renders {
        render.version == wanted and not is_left_over(render, old shot)
      }
    }
  }

  // The crew has the last word on any other frame that they've marked.
  claim every verdict in result.verdicts {
    if is_current(verdict.render, old shot) and is_marked(verdict.render, old shot.marks) {
      if is_approved(verdict.render, old shot.marks) {
        verdict.fault is none
      } else {
        verdict.fault is some(:rejected(time))
          and is_rejected_at(verdict.render, old shot.marks, time)
      }
    }
  }

  // Without a mark, it's redone if its machine wasn't trusted at the time.
  claim every verdict in result.verdicts {
    if is_current(verdict.render, old shot)
        and not is_marked(verdict.render, old shot.marks)
        and is_distrusted(verdict.render, distrust) {
      verdict.fault == Fault.distrusted
    }
  }

  // The picture checks get the shot's own cuts and holds, and just its usable frames.
  claim before clips.check_between_cuts(frames, cuts, holds, limits) {
    cuts == old shot.cuts
      and holds == old shot.holds
      and limits == thresholds
      and are_usable_frames(frames, old shot, distrust)
  }

  // A usable frame that has no mark is good unless they find a fault in it.
  claim any clips.check_between_cuts(_, _, _, _) returned findings {
    every verdict in result.verdicts {
      if is_usable(verdict.render, old shot, distrust)
          and not is_marked(verdict.render, old shot.marks) {
        verdict.fault == findings.faults.get(verdict.render.number)
      }
    }
  }

  var verdicts = latest_renders(take shot.renders)
  highest = verdicts.filter_map(verdict => version_if_new(verdict.render, shot.since)).max()
  for edit verdict in verdicts {
    if verdict.fault is none {
      verdict.fault = staleness(verdict.render, shot.version else highest, shot.since)
    }
  }

  prove every verdict in verdicts {
    (verdict.fault is none) == is_current(verdict.render, old shot)
  }

  for edit verdict in verdicts {
    if verdict.fault is none {
      verdict.fault = marks.objection(verdict.render, shot.marks, distrust)
    }
  }

  prove are_on_last_renders(verdicts, old shot.renders)
  prove every verdict in verdicts {
    (verdict.fault is none) == is_usable(verdict.render, old shot, distrust)
  }

  // A stale, rejected or distrusted picture says nothing about the scene, so it's nobody's
  // neighbor. An approved one is compared like any other, and only passed afterward.
  usable = verdicts.filter_map(verdict => verdict.frame_if_good())
  findings = clips.check_between_cuts(usable, shot.cuts, shot.holds, thresholds)
  for edit verdict in verdicts {
    if verdict.fault is none and not has_approval(verdict.render, shot.marks) {
      verdict.fault = findings.faults.get(verdict.render.number)
    }
  }

  var reviewed = Review { name: shot.name, span: shot.span, step: shot.step, verdicts }
  reviewed.doubts = findings.doubts.filter(
    doubt => not reviewed.renders_in(doubt, findings).all(it => has_approval(it, shot.marks))
  )
  reviewed
}

// The renders that the crew is asked to look at. A still picture may be broken up by frames that
// don't show it.
fn Review.renders_in(self, doubt: Doubt, findings: Findings) -> List<Render> {
  match doubt {
    :jump(before, after) =>
      [before, after].map(number => @verdicts_in(Span { first: number, last: number })[0].render)
    :still(span) => {
      verdicts = @verdicts_in(span)
      verdicts.filter_map(verdict => {
        is_shown = if findings.faults.has(verdict.render.number) {
          verdict.render.grid == verdicts[0].render.grid
        } else {
          verdict.fault is none
        }

        if is_shown { verdict.render } else { none }
      })
    }
  }
}

// Whether no render of the same frame and time has a higher version.
spec fn wins_ties(render: Render, renders: [Render]) -> Bool {
  every other in renders {
    if other.number == render.number and other.finished == render.finished {
      other.version <= render.version
    }
  }
}

// A later render overwrites an earlier one, so only the last of each frame is judged.
fn latest_renders(take renders: List<Render>) -> List<Verdict> {
  claim are_on_last_renders(result, old renders)
  claim every verdict in result { wins_ties(verdict.render, old renders) }
  claim every verdict in result {
    if has_rival(verdict.render, old renders) {
      verdict.fault == Fault.clash
    } else {
      verdict.fault is none
    }
  }

  // The version and the machine break ties, so that the order of the lines doesn't matter.
  renders.sort_by(render => (render.number, render.finished, render.version, render.machine[..]))
  spec sorted = renders
  var verdicts = List<Verdict>()
  for at, render in take renders {
    invariant are_rising(verdicts)
    invariant every verdict in verdicts { wins_ties(verdict.render, sorted[..at]) }
    invariant every done in sorted[..at] {
      any verdict in verdicts { verdict.render.number == done.number }
    }

    invariant every verdict in verdicts { is_last(verdict.render, sorted[..at]) }
    invariant every verdict in verdicts {
      if has_rival(verdict.render, sorted[..at]) {
        verdict.fault == Fault.clash
      } else {
        verdict.fault is none
      }
    }

    var clashes = false
    if verdicts.last() is some(last) and last.render.number == render.number {
      clashes = last.render.finished == render.finished
        and (last.fault is not none or last.render != render)
      _ = verdicts.pop()
    }

    verdicts.push(Verdict { render, fault: if clashes { Fault.clash } else { none } })
  }

  verdicts
}

// A leftover may be from a version that was rolled back, so its own doesn't count.
fn version_if_new(render: Render, since: Moment?) -> u64? {
  if since is some(start) and render.finished < start { none } else { render.version }
}

// No version is wanted if none is declared, and every render is left over.
fn staleness(render: Render, wanted: u64?, since: Moment?) -> Fault? {
  claim (result is none)
    == (render.version == (wanted else render.version)
      and if since is some(start) { render.finished >= start })

  version = version_if_new(render, since) else return :leftover
  if wanted is some(other) and other != version { :stale(other) } else { none }
}
