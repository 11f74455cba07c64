// Finds the machines with an unusual share of faults. Some shots break on any machine, so a machine
// is only ever set against the others that worked on the same shot.
import ./faults { Fault }
import ./luck
import ./review { Review, Verdict }

const min_faults = 3
const min_ratio = 2  // A suspect has at least this many times the faults that the others would.
const false_alarm_rate = 0.1  // The most nights on which luck alone may bring up a suspect.

pub data Tally { frames: Size = 0, faults: Size = 0 } where faults <= frames

// One machine's work on one shot, and that of all the others on it.
pub data Comparison { shot: Text, own: Tally, others: Tally } where others.frames > 0

pub data Suspect { machine: Text, comparisons: List<Comparison> }

// A leftover isn't the night's work, and a clash is the fault of whatever handed out the frame.
fn is_counted(verdict: Verdict) -> Bool {
  claim result == (verdict.fault != Fault.leftover and verdict.fault != Fault.clash)

  verdict.fault is not some(:leftover | :clash)
}

spec fn is_tally_of(tally: Tally, verdicts: [Verdict], machine: Text, is_own: Bool) -> Bool {
  tally.frames == frames_by(verdicts, machine, is_own)
    and tally.faults == faults_by(verdicts, machine, is_own)
}

// These count the machine's own frames if `is_own`, and otherwise everyone else's.
spec fn frames_by(verdicts: [Verdict], machine: Text, is_own: Bool) -> Int {
  verdicts.count(it => is_counted(it) and (it.render.machine == machine) == is_own)
}

spec fn faults_by(verdicts: [Verdict], machine: Text, is_own: Bool) -> Int {
  verdicts.count(
    it => is_counted(it) and it.fault is not none and (it.render.machine == machine) == is_own
  )
}

// Whether other machines worked on this shot, and a smaller share of their frames were faulty.
spec fn did_worse(machine: Text, verdicts: [Verdict]) -> Bool {
  frames_by(verdicts, machine, false) > 0
    and faults_by(verdicts, machine, true) * frames_by(verdicts, machine, false)
      > faults_by(verdicts, machine, false) * frames_by(verdicts, machine, true)
}

// Returns none unless both this machine and another worked on the shot.
fn compare(shot: Review, machine: Text) -> Comparison? {
  claim (result is not none)
    == (frames_by(shot.verdicts, machine, true) > 0
      and frames_by(shot.verdicts, machine, false) > 0)
  claim if result is some(comparison) {
    is_tally_of(comparison.own, shot.verdicts, machine, true)
      and is_tally_of(comparison.others, shot.verdicts, machine, false)
  }

  var own = Tally {}, others = Tally {}
  for at, verdict in shot.verdicts {
    invariant is_tally_of(own, shot.verdicts[..at], machine, true)
    invariant is_tally_of(others, shot.verdicts[..at], machine, false)

    if not is_counted(verdict) { continue }
    edit tally = if verdict.render.machine == machine { own } else { others }
    tally.frames += 1
    if verdict.fault is not none { tally.faults += 1 }
  }

  if own.frames == 0 or others.frames == 0 { return none }
  Comparison { shot: shot.name, own, others }
}

// The faults that the others would have made in this machine's place, in thousandths.
fn Comparison.expected(self) -> Int {
  claim if not @is_worse() { result >= 1000 * @own.faults }

  1000 * @own.frames * @others.faults / @others.frames
}

spec fn Comparison.is_worse(self) -> Bool {
  @own.faults * @others.frames > @others.faults * @own.frames
}

fn is_unusual(comparisons: [Comparison], machine_count: Int) -> Bool {
  claim if result {
    any comparison in comparisons { comparison.is_worse() }
  }

  var faults = 0, expected = 0
  for at, comparison in comparisons {
    invariant expected >= 1000 * faults or any done in comparisons[..at] { done.is_worse() }

    faults += comparison.own.faults
    expected += comparison.expected()
  }

  if faults < min_faults or 1000 * faults < min_ratio * expected { return false }

  // The more machines there are, the likelier it is that one of them was just unlucky.
  deals = comparisons.map(it => luck.Deal {
    frames: it.own.frames + it.others.frames,
    faults: it.own.faults + it.others.faults,
    dealt: it.own.frames,
  })

  luck.chance_of_at_least(faults, deals) * F64(machine_count) <= false_alarm_rate
}

// The shots that each machine shared with another, by their indexes.
fn shared_shots(shots: [Review]) -> Map<Text, List<Int>> {
  var indexes = Map<Text, List<Int>>()
  for index, shot in shots {
    var machines = Set<Text>()
    for verdict in shot.verdicts {
      if is_counted(verdict) { machines.add(verdict.render.machine) }
    }

    if machines.size < 2 { continue }
    for machine in machines { indexes.get_or_insert(machine, []).push(index) }
  }

  indexes
}

fn faults_by_machine(shots: [Review]) -> Map<Text, Int> {
  var counts = Map<Text, Int>()
  for shot in shots {
    for verdict in shot.verdicts {
      if verdict.fault is not none { counts.increment(verdict.render.machine) }
    }
  }

  counts
}

// The suspects are in order of name.
pub fn find_suspects(shots: [Review]) -> List<Suspect> {
  claim every suspect in result {
    any shot in shots { did_worse(suspect.machine, shot.verdicts) }
  }

  shared = shared_shots(shots)
  faults = faults_by_machine(shots)
  var suspects = List<Suspect>()
  for machine, indexes in shared {
    // A cloud farm may use a new machine for every frame, and comparing them all would be slow.
    if (faults.get(machine) else 0) < min_faults { continue }

    comparisons = indexes.filter_map(index => compare(shots[index], machine))
    if is_unusual(comparisons, shared.size) { suspects.push(Suspect { machine, comparisons }) }
  }

  suspects.sorted_by(suspect => suspect.machine[..])
}
