// Finds a clip's odd machine out, and judges the clip again without holding its frames against the
// others.
//
// A brief fault at a handover looks just like a wrong setup, and may hide one. But it stands out
// among the frames on its own side. So each likely machine is tried in turn: its frames and the
// others' are checked apart, and the handovers are compared without the faults that this finds.
//
// README.md gives these rules under "Odd machines".
import ./brief_faults { BriefFaults }
import ./faults { Doubt, Fault }
import ./findings { Findings }
import ./handovers { fewest_machines }
import ./pictures { Frame }
import ./spans { Span }
import ./stages
import ./thresholds { Thresholds, longest_flash }

const most_machines = 4  // A cloud farm may have a machine for each frame, and a try takes a while.

data Clip {
  frames: [Frame],
  holds: [Span],
  thresholds: Thresholds,
  first_look: read Findings,   // What the picture checks found, with no regard to the machines.
  made: Map<Text, List<Int>>,  // The numbers of each machine's frames.
  brief: BriefFaults,
}

// Returns none if the clip has no odd machine.
pub fn judge(
  frames: [Frame],
  holds: [Span],
  thresholds: Thresholds,
  first_look: Findings,
) -> Findings? {
  if is_plain(frames, first_look, thresholds) { return none }

  var made = Map<Text, List<Int>>()
  for frame in frames { made.get_or_insert(frame.machine, []).push(frame.number) }
  if made.size < fewest_machines { return none }

  brief = BriefFaults(frames, first_look, thresholds)
  rest = brief.without_all_but_flashes(frames, first_look)
  clip = Clip { frames, holds, thresholds, first_look, made, brief }
  likeliest = handovers.likeliest(handovers.find(rest, thresholds))
  for machine in likeliest.filter(it => not clip.is_mere_flash(it)).first_items(most_machines) {
    if clip.judge_as_odd(machine, rest) is some(findings) { return findings }
  }

  none
}

// Whether there's nothing to explain, beyond a flash's worth of faults.
fn is_plain(frames: [Frame], found: Findings, thresholds: Thresholds) -> Bool {
  if found.faults.size > longest_flash or found.doubts.any(doubt => doubt is :jump(_, _)) {
    return false
  }

  if found.faults.is_empty() { return not handovers.any_shifts_light(frames, thresholds) }
  passed = frames.filter(frame => not found.faults.has(frame.number))
  not handovers.any_shifts_light(passed, thresholds)
}

// Whether all of a machine's frames have already been outvoted as a flash would.
fn Clip.is_mere_flash(self, machine: Str) -> Bool {
  numbers = @made[machine]
  numbers.size <= longest_flash
    and 2 * numbers.size < @frames.size
    and numbers.all(number => @first_look.faults.has(number))
}

fn Clip.check(self, frames: [Frame]) -> Findings {
  stages.check_pictures(frames, @holds, @thresholds)
}

// `rest` is the clip without the brief faults that are known already.
fn Clip.judge_as_odd(self, machine: Str, rest: [Frame]) -> Findings? {
  within = @check(@frames.filter(frame => frame.machine == machine))
  without = @check(@frames.filter(frame => frame.machine != machine))
  sound = rest.chunks_by(frame => frame.machine == machine).flat_map(stretch => {
    @brief.without_any(stretch, if stretch[0].machine == machine { within } else { without })
  })

  voters = @speaking_for_their_machines(sound)
  if not (@shows_own_look(machine, voters) and can_outvote(machine, voters)) { return none }
  tile = try handovers.single_out(handovers.find(voters, @thresholds), machine)
  @blame(machine, tile, within, without)
}

// A few frames may be flashes themselves, though they agree. The next three rules follow from that.
// First, they don't speak for a machine that made over twice as many.
fn Clip.speaking_for_their_machines(self, take frames: List<Frame>) -> List<Frame> {
  var counts = Map<Text, Int>()
  for frame in frames { counts.increment(frame.machine) }
  frames.retain(
    it => counts[it.machine] > longest_flash or 2 * counts[it.machine] >= @made[it.machine].size
  )
  frames
}

// Nor do they get the rest of their machine's frames redone.
fn Clip.shows_own_look(self, machine: Str, voters: [Frame]) -> Bool {
  own = voters.count(frame => frame.machine == machine)
  own > longest_flash or own == @made[machine].size
}

// Nor do a few of the other machines' frames outvote more of this one's.
fn can_outvote(machine: Str, voters: [Frame]) -> Bool {
  others = voters.count(frame => frame.machine != machine)
  others > longest_flash or 2 * others >= voters.size
}

// `within` is what's found in the odd machine's frames alone, and `without` with them left out.
fn Clip.blame(self, machine: Str, tile: Int, within: Findings, without: Findings) -> Findings {
  // However many frames it made, they're all redone.
  claim every frame in @frames {
    if frame.machine == machine { result.faults.has(frame.number) }
  }

  doubts = @first_look.doubts + without.doubts
  var findings = Findings { doubts: @first_look.doubts.filter(doubt => doubt is :still(_)) }
  for stretch in @frames.chunks_by(frame => frame.machine == machine) {
    if stretch[0].machine == machine {
      findings.doubts.append(jumps_in(stretch, @first_look.doubts, within))
      continue
    }

    findings = findings
      .then(@black_or_frozen_in(stretch, without))
      .then(@wrong_in_two_ways(stretch, without))
    for jump in jumps_in(stretch, doubts, findings) { findings.doubts.push_unique(jump) }
  }

  for frame in @frames {
    if frame.machine == machine {
      findings.faults[frame.number] = @first_look.faults.get(frame.number) else :flicker(tile)
    }
  }

  findings
}

// The lasting changes inside a stretch, apart from those that a faulty frame accounts for.
fn jumps_in(stretch: [Frame], doubts: [Doubt], known: Findings) -> List<Doubt> {
  doubts.filter(
    doubt => doubt is :jump(before, after)
      and stretch[0].number <= before
      and after <= stretch[stretch.size - 1].number
      and not (known.faults.has(before) or known.faults.has(after))
  )
}

// The next two rules judge a stretch of the other machines' frames, between the odd one's chunks.
//
// It may take the odd machine's frame to show that the one beside it is frozen or has a hole. So
// the first look's word is taken for a freeze, and for black that's brief or is still found
// `without` that machine.
fn Clip.black_or_frozen_in(self, stretch: [Frame], without: Findings) -> Findings {
  var found = Findings {}
  for run in stretch.chunks_by(frame => is_black_or_frozen(@first_look.faults.get(frame.number))) {
    is_brief = run.size <= longest_flash and run.size < stretch.size
    for frame in run {
      some(fault) = @first_look.faults.get(frame.number) else continue
      if is_black_or_frozen(fault)
          and (fault is :frozen(_) or is_brief or without.faults.has(frame.number)) {
        found.faults[frame.number] = fault
      }
    }
  }

  found
}

// The odd machine's frames make those beside them look wrong, and so may the gap that they leave,
// if the scene changes meanwhile. So any other fault has to be found `without` them, and also in
// the stretch alone or at the first look.
fn Clip.wrong_in_two_ways(self, stretch: [Frame], without: Findings) -> Findings {
  alone = @check(stretch)
  trusts_first_look = not is_outvoted(stretch, without)
  var found = Findings {}
  for frame in stretch {
    fault = without.faults.get(frame.number) else continue
    if alone.faults.has(frame.number)
        or (trusts_first_look and @first_look.faults.has(frame.number)) {
      found.faults[frame.number] = fault
    }
  }

  found
}

// If all of a stretch is blamed, and it's no flash, it may just be in the minority. It would have
// been at the first look too, so that's no second opinion.
fn is_outvoted(stretch: [Frame], found: Findings) -> Bool {
  stretch.size > longest_flash and stretch.all(frame => found.faults.has(frame.number))
}

fn is_black_or_frozen(fault: Fault?) -> Bool {
  fault is some(:black_frame | :black_tile(_) | :frozen(_))
}
