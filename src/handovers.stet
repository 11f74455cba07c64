// A handover is a step between neighboring frames that different machines made. A machine with a
// wrong setup gives itself away there: the picture changes at all of its own, and at no others.
import ./flicker
import ./footage { Footage }
import ./glare
import ./pictures { Frame, is_handover }
import ./returns
import ./thresholds { Thresholds, longest_flash }

pub const fewest_machines = 3  // Of two that disagree, either could be right.

pub data Handover {
  from: Str,
  to: Str,
  tile: Int?,             // One that changes suddenly, if any does.
  is_steady: Bool,        // The same look runs across it, and lasts longer than a flash.
  is_clear: Bool,         // Nothing changes suddenly inside a chunk, within a flash's length of it.
  undoes_earlier: Bool,   // It only puts the picture back as it was before some chunk went wrong.
  is_undone_later: Bool,  // The same, with the clip run backward.
}

fn Handover.involves(self, machine: Str) -> Bool { @from == machine or @to == machine }

// A step is named by the index of the frame that it leads into.
fn steps_in(frames: [Frame]) -> List<Int> {
  List.filled_by(frames.size, step => step).filter(step => is_handover(frames, step))
}

pub fn any_shifts_light(frames: [Frame], thresholds: Thresholds) -> Bool {
  steps_in(frames).any(step => glare.sudden_shift(frames, step, thresholds) is not none)
}

pub fn find(frames: [Frame], thresholds: Thresholds) -> List<Handover> {
  from frames

  // The bounds are where one look ends and the next begins.
  footage = Footage(frames, thresholds)
  tiles = sudden_tiles(frames, footage)
  bounds = List
    .filled_by(frames.size + 1, step => step)
    .filter(step => step == 0 or step == frames.size or tiles[step] is not none)
  steps = steps_in(frames)
  var found = List<Handover>()
  for place, step in steps {
    near = List
      .filled_by(2 * longest_flash + 1, at => step - longest_flash + at)
      .filter(it => 0 < it < frames.size and not is_handover(frames, it))

    // Motion or a gap can hide the change at one end of a chunk, and a flash can shift it a little.
    // So it's enough that the sudden change at the far end is undone here, or close by.
    var tile = tiles[step]
    places = near + [step]
    for far_end in [place - 1, place + 1].filter_map(other => steps.get(other)) {
      if tile is none
          and tiles[far_end] is not none
          and places.any(it => glare.undoes(frames, it, far_end, thresholds)) {
        tile = tiles[far_end]
      }
    }

    next = bounds.partition_point(bound => bound <= step)
    found.push(Handover {
      from: frames[step - 1].machine,
      to: frames[step].machine,
      tile,
      is_steady: tile is none and bounds[next] - bounds[next - 1] > longest_flash,
      is_clear: near.all(it => tiles[it] is none),
      undoes_earlier: returns.is_undone(frames, footage, tiles, step, -1),
      is_undone_later: returns.is_undone(frames, footage, tiles, step, 1),
    })
  }

  found
}

// For each step, a tile that changes suddenly, if any does.
fn sudden_tiles(frames: [Frame], footage: Footage) -> List<Int?> {
  var tiles: List<Int?> = List.filled(frames.size, none)
  if frames.is_empty() { return tiles }

  // One machine's uneven frames are one look, however they differ from each other.
  unbroken = footage.bursts.filter(burst => {
    (start, end) = footage.places_of(burst)
    burst.is_wild and frames[start..end].all(frame => frame.machine == frames[start].machine)
  })

  steps = footage.pictures[1..].map(picture => picture.place)
  sudden = flicker.sudden_steps(
    footage,
    unbroken,
    from => flicker.sudden_tile(footage, from, from + 1)
      else glare.sudden_shift(frames, steps[from], footage.thresholds),
  )
  for from, step in steps { tiles[step] = sudden[from] }

  tiles
}

// The machines that could be odd once the flashes are left out. Those with the most sudden
// handovers come first.
pub fn likeliest(handovers: [Handover]) -> List<Text> {
  var counts = Map<Text, Int>(), cleared = Set<Text>()
  for handover in handovers {
    for machine in [handover.from, handover.to] {
      counts.get_or_insert(machine, 0) += if handover.tile is none { 0 } else { 1 }
      if handover.is_steady { cleared.add(machine) }
    }
  }

  counts.keys().filter(machine => not cleared.has(machine)).sorted_by(machine => -counts[machine])
}

// If there are three machines or more, and just this one's handovers are sudden, this returns a
// tile that shows it.
pub fn single_out(handovers: [Handover], machine: Str) -> Int? {
  machines = Set.of(handovers.flat_map(it => [it.from, it.to]))
  own = handovers.filter(it => it.involves(machine))
  others = handovers.filter(it => not it.involves(machine))
  if machines.size < fewest_machines
      or own.any(it => it.tile is none or not it.is_clear)
      or others.any(it => it.tile is not none) {
    return none
  }

  // It isn't odd for ending another machine's fault, or for a fault that comes and goes within its
  // own chunk.
  if own.any(it => if it.to == machine { it.undoes_earlier } else { it.is_undone_later })
      or own.all(it => it.undoes_earlier or it.is_undone_later) {
    return none
  }

  own.first()?.tile
}
