// Finds the machines with an unusual share of faults. Some shots break on any machine, so a machine
// is only ever set against the others that worked on the same shot.
import ./faults { Fault }
import ./luck
import ./review { Review, Verdict }

const min_faults = 3
const min_ratio = 2  // A suspect has at least this many times the faults that the others would.
const false_alarm_rate = 0.1  // The most nights on which luck alone may bring up a suspect.
const rounding = 1e-12  // Small shots often give just that rate, and rounding mustn't decide those.

pub data Tally { frames: Size = 0, faults: Size = 0 } where faults <= frames

// One machine's work on one shot, and that of all the others on it.
pub data Comparison { shot: Text, own: Tally, others: Tally } where others.frames > 0

pub data Suspect { machine: Text, comparisons: List<Comparison> }

// A leftover isn't the night's work, and a clash is the fault of whatever handed out the frame. A
// distrusted frame would only say what the crew knows already.
fn is_counted(verdict: Verdict) -> Bool {
  claim result
    == (verdict.fault != Fault.leftover
      and verdict.fault != Fault.clash
      and verdict.fault != Fault.distrusted)

  verdict.fault is not some(:leftover | :clash | :distrusted)
}

spec fn is_tally_of(tally: Tally, verdicts: [Verdict], machine: Text, is_own: Bool) -> Bool {
  tally.frames == frames_by(verdicts, machine, is_own)
    and tally.faults == faults_by(verdicts, machine, is_own)
}

// These count the machine's own frames if `is_own`, and otherwise everyone else's.
spec fn frames_by(verdicts: [Verdict], machine: Text, is_own: Bool) -> Int {
  verdicts.count(it => is_counted(it) and (it.render.machine == machine) == is_own)
}

spec fn faults_by(verdicts: [Verdict], machine: Text, is_own: Bool) -> Int {
  verdicts.count(
    it => is_counted(it) and it.fault is not none and (it.render.machine == machine) == is_own
  )
}

// Whether other machines worked on this shot, and a smaller share of their frames were faulty.
spec fn did_worse(machine: Text, verdicts: [Verdict]) -> Bool {
  frames_by(verdicts, machine, false) > 0
    and faults_by(verdicts, machine, true) * frames_by(verdicts, machine, false)
      > faults_by(verdicts, machine, false) * frames_by(verdicts, machine, true)
}

// Whether both this machine and another worked on the shot.
spec fn is_shared(shot: Review, machine: Text) -> Bool {
  frames_by(shot.verdicts, machine, true) > 0 and frames_by(shot.verdicts, machine, false) > 0
}

spec fn shared_by(shots: [Review], machine: Text) -> [Review] {
  shots.filter(shot => is_shared(shot, machine))
}

spec fn is_comparison_of(comparison: Comparison, shot: Review, machine: Text) -> Bool {
  comparison.shot == shot.name
    and is_tally_of(comparison.own, shot.verdicts, machine, true)
    and is_tally_of(comparison.others, shot.verdicts, machine, false)
}

spec fn are_comparisons_of(comparisons: [Comparison], shots: [Review], machine: Text) -> Bool {
  comparisons.size == shots.size
    and every at, comparison in comparisons { is_comparison_of(comparison, shots[at], machine) }
}

// The faults that the others' rate on a shot would give a machine, in thousandths.
spec fn share_of(shot: Review, machine: Text) -> Int {
  others = frames_by(shot.verdicts, machine, false)
  if others == 0 { return 0 }
  1000 * frames_by(shot.verdicts, machine, true) * faults_by(shot.verdicts, machine, false) / others
}

// Whether a machine has at least 3 faults on these shots, and twice what the others' rates would
// give it.
spec fn stands_out(shots: [Review], machine: Text) -> Bool {
  faults = shots.sum(shot => faults_by(shot.verdicts, machine, true))
  faults >= 3 and 1000 * faults >= 2 * shots.sum(shot => share_of(shot, machine))
}

fn compare(shot: Review, machine: Text) -> Comparison? {
  claim (result is not none) == is_shared(shot, machine)
  claim if result is some(comparison) { is_comparison_of(comparison, shot, machine) }

  var own = Tally {}, others = Tally {}
  for at, verdict in shot.verdicts {
    invariant is_tally_of(own, shot.verdicts[..at], machine, true)
    invariant is_tally_of(others, shot.verdicts[..at], machine, false)

    if not is_counted(verdict) { continue }
    edit tally = if verdict.render.machine == machine { own } else { others }
    tally.frames += 1
    if verdict.fault is not none { tally.faults += 1 }
  }

  if own.frames == 0 or others.frames == 0 { return none }
  Comparison { shot: shot.name, own, others }
}

// The faults that the others would have made in this machine's place, in thousandths.
fn Comparison.expected(self) -> Int {
  claim if not @is_worse() { result >= 1000 * @own.faults }

  1000 * @own.frames * @others.faults / @others.frames
}

spec fn Comparison.is_worse(self) -> Bool {
  @own.faults * @others.frames > @others.faults * @own.frames
}

fn has_excess(comparisons: [Comparison]) -> Bool {
  claim result
    == (comparisons.sum(it => it.own.faults) >= 3
      and 1000 * comparisons.sum(it => it.own.faults)
        >= 2 * comparisons.sum(it => 1000 * it.own.frames * it.others.faults / it.others.frames))
  claim if result {
    any comparison in comparisons { comparison.is_worse() }
  }

  var faults = 0, expected = 0
  for at, comparison in comparisons {
    invariant expected >= 1000 * faults or any done in comparisons[..at] { done.is_worse() }

    faults += comparison.own.faults
    expected += comparison.expected()
  }

  faults >= min_faults and 1000 * faults >= min_ratio * expected
}

// The more machines there are, the likelier it is that one of them was just unlucky.
fn is_beyond_luck(comparisons: [Comparison], machine_count: Int) -> Bool {
  faults = comparisons.sum(it => it.own.faults)
  deals = comparisons.map(it => luck.Deal {
    frames: it.own.frames + it.others.frames,
    faults: it.own.faults + it.others.faults,
    dealt: it.own.frames,
  })

  luck.chance_of_at_least(faults, deals) * F64(machine_count) <= false_alarm_rate + rounding
}

// The shots that each machine shared with another, by their indexes.
fn shared_shots(shots: [Review]) -> Map<Text, List<Int>> {
  claim every machine: Text {
    are_indexes_of(result.get(machine) else [], shots, shared_by(shots, machine))
  }

  var indexes = Map<Text, List<Int>>()
  for index, shot in shots {
    invariant every machine: Text {
      are_indexes_of(indexes.get(machine) else [], shots, shared_by(shots[..index], machine))
    }

    spec earlier = indexes
    machines = sharers(shot)
    for machine in machines {
      invariant every other: Text {
        (indexes.get(other) else [])
          == if machines.has(other) and not _rest.has(other) {
            (earlier.get(other) else []) + [index]
          } else {
            earlier.get(other) else []
          }
      }

      indexes.get_or_insert(machine, []).push(index)
    }
  }

  indexes
}

spec fn are_indexes_of(indexes: [Int], shots: [Review], chosen: [Review]) -> Bool {
  indexes.size == chosen.size and every at, index in indexes {
    0 <= index < shots.size and identical(shots[index], chosen[at])
  }
}

// The machines that worked on a shot, unless there was only one.
fn sharers(shot: Review) -> Set<Text> {
  claim every machine: Text { result.has(machine) == is_shared(shot, machine) }

  var machines = Set<Text>()
  for at, verdict in shot.verdicts {
    invariant every machine: Text {
      machines.has(machine)
        == any done in shot.verdicts[..at] { is_counted(done) and done.render.machine == machine }
    }

    if is_counted(verdict) { machines.add(verdict.render.machine) }
  }

  prove every one: Text {
    every other: Text {
      if machines.has(one) and machines.has(other) and one != other { machines.size >= 2 }
    }
  }

  prove every machine: Text {
    (frames_by(shot.verdicts, machine, true) > 0) == machines.has(machine)
  }

  prove every machine: Text {
    if frames_by(shot.verdicts, machine, false) > 0 {
      any verdict in shot.verdicts {
        machines.has(verdict.render.machine) and verdict.render.machine != machine
      }
    }
  }

  if machines.size < 2 { Set() } else { machines }
}

// This counts the shots that a machine had to itself too.
fn faults_by_machine(shots: [Review]) -> Map<Text, Int> {
  claim every machine: Text {
    (result.get(machine) else 0) == shots.sum(shot => faults_by(shot.verdicts, machine, true))
  }

  var counts = Map<Text, Int>()
  for shot in shots {
    spec earlier = counts
    for at, verdict in shot.verdicts {
      invariant every machine: Text {
        (counts.get(machine) else 0)
          == (earlier.get(machine) else 0) + faults_by(shot.verdicts[..at], machine, true)
      }

      if is_counted(verdict) and verdict.fault is not none {
        counts.get_or_insert(verdict.render.machine, 0) += 1
      }
    }
  }

  counts
}

// The suspects are in order of name.
pub fn find_suspects(shots: [Review]) -> List<Suspect> {
  claim every suspect in result {
    any shot in shots { did_worse(suspect.machine, shot.verdicts) }
  }

  // A suspect has one comparison for each shot that it shared, and it stands out on those shots.
  claim every suspect in result {
    are_comparisons_of(suspect.comparisons, shared_by(shots, suspect.machine), suspect.machine)
      and stands_out(shared_by(shots, suspect.machine), suspect.machine)
  }

  // Every machine that stands out is named, unless the odds on those comparisons say that it may be
  // luck.
  claim every machine: Text {
    if stands_out(shared_by(shots, machine), machine) {
      any is_beyond_luck(comparisons, _) returned is_unlikely {
        are_comparisons_of(comparisons, shared_by(shots, machine), machine)
          and result.any(suspect => suspect.machine == machine) == is_unlikely
      }
    }
  }

  shared = shared_shots(shots)
  faults = faults_by_machine(shots)
  var suspects = List<Suspect>()
  for machine, indexes in shared {
    invariant every suspect in suspects {
      not _rest.has(suspect.machine)
        and are_comparisons_of(
          suspect.comparisons,
          shared_by(shots, suspect.machine),
          suspect.machine,
        )
        and stands_out(shared_by(shots, suspect.machine), suspect.machine)
    }

    invariant every suspect in suspects {
      any shot in shots { did_worse(suspect.machine, shot.verdicts) }
    }

    invariant every done: Text {
      if not _rest.has(done) and stands_out(shared_by(shots, done), done) {
        any is_beyond_luck(given, _) returned is_unlikely {
          are_comparisons_of(given, shared_by(shots, done), done)
            and suspects.any(suspect => suspect.machine == done) == is_unlikely
        }
      }
    }

    // A cloud farm may use a new machine for every frame, and comparing them all would be slow.
    proof has_no_more_on_shared(shots, machine)
    if (faults.get(machine) else 0) < min_faults { continue }

    comparisons = indexes.filter_map(index => compare(shots[index], machine))
    prove are_comparisons_of(comparisons, shared_by(shots, machine), machine)
    proof totals_agree(comparisons, shared_by(shots, machine), machine)
    if has_excess(comparisons) and is_beyond_luck(comparisons, shared.size) {
      suspects.push(Suspect { machine, comparisons })
    }
  }

  suspects.sorted_by(suspect => suspect.machine[..])
}

proof fn has_no_more_on_shared(shots: [Review], machine: Text) {
  claim shared_by(shots, machine).sum(shot => faults_by(shot.verdicts, machine, true))
    <= shots.sum(shot => faults_by(shot.verdicts, machine, true))
}

proof fn totals_agree(comparisons: [Comparison], shots: [Review], machine: Text) {
  require are_comparisons_of(comparisons, shots, machine)
  claim comparisons.sum(it => it.own.faults)
    == shots.sum(shot => faults_by(shot.verdicts, machine, true))
  claim comparisons.sum(it => 1000 * it.own.frames * it.others.faults / it.others.frames)
    == shots.sum(shot => share_of(shot, machine))
}
