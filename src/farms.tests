// Deals moving scenes out to a farm, and counts the clips that are misjudged for it.
import random
import ./grids { Grid }
import ./kit/checks { faults_in, findings_in, findings_without_machines }
import ./kit/damage { black_out, brighten, with_freeze }
import ./kit/scenes { Stage, Swing }
import ./pictures { Frame }

const clip_count = 100

type Subject = pan | swing | swing_over_black
type Deal = chunks | turns

// A fault next to a handover, which lasts one frame. A gap is three that are missing.
type Mishap = nothing | flash | black | freeze | gap

fn film(subject: Subject, count: Int, edit rng: random.Rng) -> List<Frame> {
  if subject == :pan {
    width = 8 + count
    set = List.filled_by(4 * width, _ => u8(rng.between(100, 118)))
    return List.filled_by(count, number => {
      tiles = List.filled_by(4 * 8, tile => set[tile / 8 * width + tile % 8 + number])
      Frame { number, grid: Grid { width: 8, tiles } }
    })
  }

  stage = Stage { paint: rng.between(120, 180), is_mirrored: false }
  swing = Swing {
    stage,
    reach: rng.between(0, 100),
    width: 100,
    middle: 50,
    is_gray: subject == :swing,
  }

  var frames = swing.turning_at(F64(rng.below(50)) + 0.2, period: 50, count: count)
  if subject == :swing {
    for edit frame in frames {
      for edit value in frame.grid.tiles { value += 40 }
    }
  }

  frames
}

// Each frame's machine. The chunks are 8 to 40 frames long, and the turns 1 to 3.
fn deal_out(deal: Deal, edit rng: random.Rng) -> List<Str> {
  var crew: List<Str> = ["ash", "oak", "elm"], machines = List<Str>()
  crew.push(crew[rng.below(3)])
  rng.shuffle(edit crew)
  turn = rng.between(1, 3)
  for _ in 0..if deal == :chunks { 1 } else { 5 } {
    for machine in crew {
      machines.grow_by(if deal == :chunks { rng.between(8, 40) } else { turn }, machine)
    }
  }

  machines
}

// Returns the frames, and the numbers of the faulty ones.
fn draw(
  subject: Subject,
  deal: Deal,
  mishap: Mishap,
  is_elm_dark: Bool,
  edit rng: random.Rng,
) -> (List<Frame>, List<Int>) {
  machines = deal_out(deal, edit rng)
  clean = film(subject, machines.size, edit rng)
  var frames = copy clean
  for number, edit frame in frames {
    frame.machine = machines[number]
    if is_elm_dark and frame.machine == "elm" {
      for edit value in frame.grid.tiles { value -= value / 4 }
    }
  }

  sizes = machines.chunks_by(machine => machine).map(chunk => chunk.size)
  at = max(sizes[..rng.between(1, sizes.size - 1)].sum() - rng.below(2), 1)
  match mishap {
    :nothing => {}
    :flash => for edit value in frames[at].grid.tiles { brighten(edit value, 90) }
    :black => black_out(edit frames[at].grid)
    :freeze => frames = with_freeze(frames, at, 1)
    :gap => frames.remove_range(at, min(at + 3, frames.size))
  }

  (frames, frames.filter(it => it.grid != clean[it.number].grid).map(it => Int(it.number)))
}

// How many clips have a faulty frame missed, and how many have a good one redone.
fn score(subject: Subject, deal: Deal, mishap: Mishap) -> (Int, Int) {
  var rng = random.new(1), missed = 0, blamed = 0
  for _ in 0..clip_count {
    (frames, faulty) = draw(subject, deal, mishap, is_elm_dark: true, edit rng)
    faults = faults_in(frames)
    if not faulty.all(number => faults.has(number)) { missed += 1 }
    if not faults.keys().all(number => faulty.has(number)) { blamed += 1 }
  }

  (missed, blamed)
}

// These are today's counts. Lower one when it improves. If one rises, the checks have got worse.
test score {
  :pan, :chunks, :nothing              => (0, 0)
  :pan, :chunks, :flash                => (0, 0)
  :pan, :chunks, :black                => (0, 0)
  :pan, :chunks, :freeze               => (0, 0)
  :pan, :chunks, :gap                  => (0, 0)
  :pan, :turns, :nothing               => (0, 0)
  :pan, :turns, :flash                 => (0, 0)
  :pan, :turns, :black                 => (0, 0)
  :pan, :turns, :freeze                => (3, 1)
  :pan, :turns, :gap                   => (0, 0)
  :swing, :chunks, :nothing            => (0, 0)
  :swing, :chunks, :flash              => (0, 0)
  :swing, :chunks, :black              => (0, 0)
  :swing, :chunks, :freeze             => (8, 0)
  :swing, :chunks, :gap                => (0, 1)
  :swing, :turns, :nothing             => (0, 6)
  :swing, :turns, :flash               => (1, 6)
  :swing, :turns, :black               => (0, 6)
  :swing, :turns, :freeze              => (4, 6)
  :swing, :turns, :gap                 => (0, 6)
  :swing_over_black, :chunks, :nothing => (0, 0)
  :swing_over_black, :chunks, :flash   => (0, 0)
  :swing_over_black, :chunks, :black   => (0, 0)
  :swing_over_black, :chunks, :freeze  => (7, 0)
  :swing_over_black, :chunks, :gap     => (0, 0)
  :swing_over_black, :turns, :nothing  => (4, 9)
  :swing_over_black, :turns, :flash    => (5, 7)
  :swing_over_black, :turns, :black    => (6, 7)
  :swing_over_black, :turns, :freeze   => (9, 7)
  :swing_over_black, :turns, :gap      => (5, 7)
}

test "if no machine is dark, who made each frame changes nothing" {
  var rng = random.new(1)
  (subject, deal, mishap) = (each(Subject.all), each(Deal.all), each(Mishap.all))
  for _ in 0..clip_count / 4 {
    (frames, _) = draw(subject, deal, mishap, is_elm_dark: false, edit rng)
    expect findings_in(frames) == findings_without_machines(frames)
  }
}
