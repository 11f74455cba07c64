// Decides which of a shot's frames are good, and which have to be made again.
import ./clips
import ./faults { Doubt, Fault }
import ./footage { Frame, Thresholds }
import ./listing { Render, Shot }
import ./spans { FrameNumber, Span, are_apart, times_covered }

pub data Verdict { render: Render, fault: Fault? }

fn Verdict.frame_if_good(self) -> Frame? {
  if @fault is none { Frame { number: @render.number, grid: @render.grid } } else { none }
}

// There's one verdict for each frame that's listed, in order.
pub data Review { name: Text, span: Span, verdicts: List<Verdict>, doubts: List<Doubt> = [] }

pub spec fn Review.is_good(self, number: Int) -> Bool {
  any verdict in @verdicts { verdict.render.number == number and verdict.fault is none }
}

// A frame is made again unless it's known to be good, so a missing one needs no verdict.
pub fn Review.redo(self) -> List<Span> {
  claim every n: Int {
    times_covered(result, n) == if @span.has(n) and not @is_good(n) { 1 } else { 0 }
  }

  claim are_apart(result)

  var good = List<FrameNumber>()
  for at, verdict in @verdicts {
    invariant every n: Int {
      good.any(it => it == n)
        == any done in @verdicts[..at] { done.render.number == n and done.fault is none }
    }

    if verdict.fault is none { good.push(verdict.render.number) }
  }

  spans.all_except(@span, good)
}

pub fn Review.verdicts_in(self, span: Span) -> [Verdict] {
  start = @verdicts.partition_point(verdict => verdict.render.number < span.first)
  end = @verdicts.partition_point(verdict => verdict.render.number <= span.last)
  @verdicts[start..end]
}

pub fn review(take shot: Shot, thresholds: Thresholds = Thresholds {}) -> Review {
  var verdicts = latest_renders(take shot.renders)
  highest = verdicts.map(verdict => verdict.render.version).max()
  if (shot.version else highest) is some(wanted) {
    for edit verdict in verdicts {
      if verdict.fault is none {
        verdict.fault = staleness(verdict.render, wanted, shot.since)
      }
    }
  }

  // A stale picture says nothing about the current scene, so it's nobody's neighbor.
  current = verdicts.filter_map(verdict => verdict.frame_if_good())
  findings = clips.inspect_shot(current, shot.cuts, shot.holds, thresholds)
  for edit verdict in verdicts {
    if findings.faults.get(verdict.render.number) is some(fault) { verdict.fault = fault }
  }

  Review { name: shot.name, span: shot.span, verdicts, doubts: findings.doubts }
}

// A later render overwrites an earlier one, so only the last of each frame is judged.
fn latest_renders(take renders: List<Render>) -> List<Verdict> {
  // The version and the machine break ties, so that the order of the lines doesn't matter.
  renders.sort_by(render => (render.number, render.finished, render.version, render.machine[..]))
  var verdicts = List<Verdict>()
  for render in take renders {
    var clashes = false
    if verdicts.last() is some(last) and last.render.number == render.number {
      clashes = last.render.finished == render.finished
        and (last.fault is not none or last.render != render)
      _ = verdicts.pop()
    }

    verdicts.push(Verdict { render, fault: if clashes { Fault.clash } else { none } })
  }

  verdicts
}

fn staleness(render: Render, wanted: u64, since: Moment?) -> Fault? {
  claim (result is none)
    == (render.version == wanted and if since is some(start) { render.finished >= start })

  if since is some(start) and render.finished < start { return :leftover }
  if render.version != wanted { :stale(wanted) } else { none }
}
