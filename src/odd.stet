// Finds a clip's odd machine out, and judges the clip again without holding its frames against the
// others.
import ./clips { Findings }
import ./faults { Doubt, Fault }
import ./footage { Frame, Thresholds }
import ./handovers { longest_flash }
import ./spans { Span }

const most_tried = 4  // A cloud farm may have a machine for each frame, and each try takes a while.

// `whole` is what the picture checks found in the clip, with no regard to the machines.
data Clip { frames: [Frame], holds: [Span], thresholds: Thresholds, whole: read Findings }

// Returns none if the clip has no odd machine.
pub fn judge(frames: [Frame], holds: [Span], thresholds: Thresholds, whole: Findings) -> Findings? {
  if whole.is_empty() { return none }

  // A short run that's been blamed may be a chunk, and a good one at that, so it stays for now.
  clip = Clip { frames, holds, thresholds, whole }
  rest = clip.without_lapses(frames, whole, longest: 0)
  if rest.count(frame => whole.faults.has(frame.number)) <= longest_flash
      and not whole.doubts.any(doubt => doubt is :jump(_, _)) {
    return none
  }

  for machine in handovers.likeliest(handovers.find(rest, thresholds)).first_items(most_tried) {
    if clip.judge_as_odd(machine, rest) is some(findings) { return findings }
  }

  none
}

// Leaves out the faulty frames that say nothing about their machine's setup. Those are black or
// frozen, or in a run of at most `longest`, or in one that comes and goes within a good chunk.
fn Clip.without_lapses(self, frames: [Frame], findings: Findings, longest: Int) -> List<Frame> {
  rest = frames.filter(it => findings.faults.get(it.number) is not some(:black_frame | :frozen(_)))
  var good_in_chunk = List<Int>()
  for chunk in rest.chunks_by(frame => frame.machine[..]) {
    good_in_chunk.grow_by(chunk.size, chunk.count(frame => not findings.faults.has(frame.number)))
  }

  var kept = List<Frame>(), end = 0
  for run in rest.chunks_by(frame => findings.faults.has(frame.number)) {
    start = end
    end += run.size
    is_lapse = findings.faults.has(run[0].number)
      and (run.size <= longest
        or (good_in_chunk[start] > longest_flash
          and run.all(frame => frame.machine == run[0].machine)
          and handovers.undoes(rest, end, start, @thresholds)))
    if not is_lapse { kept.extend(run) }
  }

  kept
}

fn Clip.inspect(self, frames: [Frame]) -> Findings {
  clips.inspect_pictures(frames, @holds, @thresholds)
}

// Whatever this machine's look is, a flash stands out among the frames on its own side. The
// handovers are compared among `rest`, without those flashes.
fn Clip.judge_as_odd(self, machine: Str, rest: [Frame]) -> Findings? {
  own = @frames.filter(frame => frame.machine == machine)
  (within, without) = (@inspect(own), @inspect(@frames.filter(frame => frame.machine != machine)))
  sound = rest.chunks_by(frame => frame.machine == machine).flat_map(stretch => {
    @without_lapses(
      stretch,
      if stretch[0].machine == machine { within } else { without },
      longest_flash,
    )
  })

  // A few frames may be flashes themselves, though they agree. So they never outvote more of the
  // machine's, and they don't speak for the rest of its frames.
  own_count = sound.count(frame => frame.machine == machine)
  if sound.size - own_count < min(own_count, longest_flash + 1)
      or own_count < min(own.size, longest_flash + 1) {
    return none
  }

  tile = try handovers.single_out(handovers.find(sound, @thresholds), machine)
  var findings = Findings { doubts: @whole.doubts.filter(doubt => doubt is :still(_)) }
  for stretch in @frames.chunks_by(frame => frame.machine == machine) {
    findings.doubts.append(jumps_in(stretch, @whole))
    if stretch[0].machine == machine {
      for frame in stretch {
        findings.faults[frame.number] = @whole.faults.get(frame.number) else :flicker(tile)
      }
    } else {
      @add_other_faults(edit findings, stretch, without)
      for jump in jumps_in(stretch, without) { findings.doubts.push_unique(jump) }
    }
  }

  findings
}

fn jumps_in(stretch: [Frame], findings: Findings) -> List<Doubt> {
  findings.doubts.filter(
    doubt => doubt is :jump(before, after)
      and stretch[0].number <= before
      and after <= stretch[stretch.size - 1].number
  )
}

// The odd machine's frames make those beside them look wrong, and so may the gap that they leave,
// if the scene changes meanwhile. So a frame between them has to look wrong in two ways. `without`
// is what's found with the odd machine's frames left out.
fn Clip.add_other_faults(self, edit findings: Findings, stretch: [Frame], without: Findings) {
  alone = @inspect(stretch)
  is_outvoted =
    stretch.size > longest_flash and stretch.all(frame => without.faults.has(frame.number))
  for frame in stretch {
    fault = without.faults.get(frame.number) else continue
    if alone.faults.has(frame.number) or (@whole.faults.has(frame.number) and not is_outvoted) {
      findings.faults[frame.number] = fault
    }
  }

  // It may take the odd machine's frame to show that the one beside it is frozen or has a hole.
  for run in stretch.chunks_by(frame => is_black_or_frozen(@whole.faults.get(frame.number))) {
    is_brief = run.size <= longest_flash and run.size < stretch.size
    for frame in run {
      some(fault) = @whole.faults.get(frame.number) else continue
      if is_black_or_frozen(fault)
          and (is_brief or fault is :frozen(_) or without.faults.has(frame.number)) {
        findings.faults[frame.number] = fault
      }
    }
  }
}

fn is_black_or_frozen(fault: Fault?) -> Bool {
  fault is some(:black_frame | :black_tile(_) | :frozen(_))
}
