// Finds a clip's odd machine out, and judges the clip again without holding its frames against the
// others. Throughout, `whole` is what the picture checks found with no regard to the machines.
import ./clips { Findings }
import ./faults { Doubt, Fault }
import ./footage { Frame, Thresholds }
import ./handovers
import ./spans { Span }

const longest_flash = 3

// Returns none if the clip has no odd machine.
pub fn judge(clip: [Frame], holds: [Span], thresholds: Thresholds, whole: Findings) -> Findings? {
  if whole.is_empty() { return none }
  steps = handovers.compared(clip, thresholds)
  sudden = try steps.first_where(it => it.tile is not none)
  for machine in [sudden.before.machine, sudden.after.machine] {
    if not handovers.single_out(steps, machine) { continue }
    others = clips.inspect_pictures(clip.filter(it => it.machine != machine), holds, thresholds)
    return blame(machine, try sudden.tile, clip, holds, thresholds, whole, others)
  }

  none
}

// `others` is what's found with the odd machine's frames left out.
fn blame(
  machine: Str,
  tile: Int,
  clip: [Frame],
  holds: [Span],
  thresholds: Thresholds,
  whole: Findings,
  others: Findings,
) -> Findings {
  var findings = Findings { doubts: whole.doubts.filter(doubt => doubt is :still(_)) }
  for stretch in clip.chunks_by(frame => frame.machine == machine) {
    if stretch[0].machine == machine {
      for frame in stretch {
        findings.faults[frame.number] = whole.faults.get(frame.number) else :flicker(tile)
      }

      findings.doubts.append(jumps_in(stretch, whole))
    } else {
      add_other_faults(edit findings, stretch, holds, thresholds, whole, others)
      for jump in jumps_in(stretch, others) + jumps_in(stretch, whole) {
        findings.doubts.push_unique(jump)
      }
    }
  }

  findings
}

fn jumps_in(stretch: [Frame], findings: Findings) -> List<Doubt> {
  findings.doubts.filter(
    doubt => doubt is :jump(before, after)
      and stretch[0].number <= before
      and after <= stretch[stretch.size - 1].number
  )
}

// The odd machine's frames make those beside them look wrong, and so may the gap that they leave,
// if the scene changes meanwhile. So a frame between them has to look wrong in two ways.
fn add_other_faults(
  edit findings: Findings,
  stretch: [Frame],
  holds: [Span],
  thresholds: Thresholds,
  whole: Findings,
  others: Findings,
) {
  alone = clips.inspect_pictures(stretch, holds, thresholds)
  is_outvoted =
    stretch.size > longest_flash and stretch.all(frame => others.faults.has(frame.number))
  for frame in stretch {
    fault = others.faults.get(frame.number) else continue
    if alone.faults.has(frame.number) or (whole.faults.has(frame.number) and not is_outvoted) {
      findings.faults[frame.number] = fault
    }
  }
}
