// A handover is a step between neighboring frames that different machines made. A machine with a
// wrong setup gives itself away there: the picture changes at all of its own, and at no others.
import ./flicker
import ./footage { Footage, Frame, Thresholds }

pub const longest_flash = 3  // A look that lasts for more frames is no flash.

pub data Handover {
  from: Str,
  to: Str,
  tile: Int?,       // One that changes suddenly, if any does.
  is_steady: Bool,  // The same look runs across it, and lasts longer than a flash.
}

pub fn Handover.involves(self, machine: Str) -> Bool { @from == machine or @to == machine }

pub fn find(frames: [Frame], thresholds: Thresholds) -> List<Handover> {
  from frames

  // The tile that changes suddenly on the way into each frame, and where each look begins and ends.
  footage = Footage(frames, thresholds)
  var tiles: List<Int?> = List.filled(frames.size, none), bounds: List<Int> = [0]
  for index in 1..footage.pictures.size {
    place = footage.pictures[index].place
    tiles[place] = flicker.sudden_tile(footage, index - 1, index)
    if tiles[place] is not none { bounds.push(place) }
  }

  bounds.push(frames.size)
  var found = List<Handover>()
  for at in 1..frames.size {
    if frames[at - 1].machine == frames[at].machine { continue }
    next = bounds.partition_point(bound => bound <= at)
    found.push(Handover {
      from: frames[at - 1].machine,
      to: frames[at].machine,
      tile: tiles[at],
      is_steady: tiles[at] is none and bounds[next] - bounds[next - 1] > longest_flash,
    })
  }

  found
}

// The machines that could be odd once the flashes are left out. Those with the most sudden
// handovers come first.
pub fn likeliest(handovers: [Handover]) -> List<Text> {
  var counts = Map<Text, Int>(), cleared = Set<Text>()
  for handover in handovers {
    for machine in [handover.from, handover.to] {
      counts.get_or_insert(machine, 0) += if handover.tile is none { 0 } else { 1 }
      if handover.is_steady { cleared.add(machine) }
    }
  }

  counts.keys().filter(machine => not cleared.has(machine)).sorted_by(machine => -counts[machine])
}

// If there are three machines or more, and just this one's handovers are sudden, this returns a
// tile that shows it.
pub fn single_out(handovers: [Handover], machine: Str) -> Int? {
  if Set.of(handovers.flat_map(it => [it.from, it.to])).size < 3
      or handovers.any(it => it.involves(machine) == (it.tile is none)) {
    return none
  }

  handovers.filter_map(it => it.tile).first()
}

// Whether the step into one frame about takes back the clear changes in the step into another.
pub fn undoes(frames: [Frame], one: Int, other: Int, thresholds: Thresholds) -> Bool {
  if not [one, other].all(at => 0 < at < frames.size) { return false }
  var made = 0, undone = 0
  back = frames[one - 1].grid.changes_to(frames[one].grid)
  for tile, change in frames[other - 1].grid.changes_to(frames[other].grid) {
    if change.abs() > thresholds.tolerance {
      made += change.abs()
      undone -= change.sign() * back[tile]
    }
  }

  2 * (made - undone).abs() < made
}
