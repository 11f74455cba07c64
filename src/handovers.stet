// A handover is a step between neighboring frames that different machines made. A machine with a
// wrong setup gives itself away there: the picture changes at all of its own, and at no others.
import ./flicker
import ./footage { Footage, Frame, Thresholds }

// The tile is one that changes suddenly, if any does.
pub data Handover { before: read Frame, after: read Frame, tile: Int? = none }

pub fn Handover.involves(self, machine: Str) -> Bool {
  @before.machine == machine or @after.machine == machine
}

// Returns the handovers without comparing their pictures.
pub fn list(frames: [Frame]) -> List<Handover> {
  var found = List<Handover>()
  for at in 1..frames.size {
    if frames[at - 1].machine != frames[at].machine {
      found.push(Handover { before: frames[at - 1], after: frames[at] })
    }
  }

  found
}

pub fn compared(frames: [Frame], thresholds: Thresholds) -> List<Handover> {
  footage = Footage(frames, thresholds)
  list(frames).map(it => Handover { ..it, tile: sudden_tile(footage, it.before, it.after) })
}

fn sudden_tile(footage: Footage, before: Frame, after: Frame) -> Int? {
  if before.grid == after.grid { return none }
  to = footage.pictures.partition_point(picture => picture.first() < after.number)
  flicker.sudden_tile(footage, to - 1, to)
}

// Whether there are three machines or more, and just this one's handovers are sudden.
pub fn single_out(handovers: [Handover], machine: Str) -> Bool {
  machines = Set.of(handovers.flat_map(it => [it.before.machine, it.after.machine]))
  machines.size >= 3
    and machines.has(machine)
    and handovers.all(it => it.involves(machine) == (it.tile is not none))
}
