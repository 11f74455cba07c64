// Plants faults in made-up nights, and expects the printed ranges to hold just those frames.
import random
import ./listing { Listing }
import ./review

const width = 8
const height = 7
const clip_length = 30
const ring: [Int] = [9, 10, 11, 12, 13, 14, 22, 21, 20, 19, 18, 17]

type Planted = missing | stale | black_frame | black_tile | bright_frame | bright_tile | frozen

// A textured set that slowly brightens, with a light that goes round a ring of tiles near its top.
fn scene_at(set: [Int], frame: Int, quarter_tiles_per_frame: Int) -> List<Int> {
  var tiles = set.map(value => value + frame / 2)
  position = frame * quarter_tiles_per_frame
  for (stop, quarters) in [(position / 4, 4 - position % 4), (position / 4 + 1, position % 4)] {
    tiles[ring[stop % ring.size]] += 25 * quarters
  }

  tiles
}

fn spoiled(take tiles: List<Int>, fault: Planted?, previous: [Int], tile: Int) -> List<Int> {
  match fault {
    some(:black_frame) => tiles = tiles.map(_ => 0)
    some(:black_tile) => tiles[tile] = 0
    some(:bright_frame) => tiles = tiles.map(value => value + 30)
    some(:bright_tile) => tiles[tile] += 30
    some(:frozen) => tiles = copy previous
    some(:missing | :stale) | none => {}
  }

  tiles
}

// Runs of one to three faults, with at least four good frames between them.
fn plan_faults(edit rng: random.Rng) -> List<Planted?> {
  var plan = List<Planted?>()
  plan.grow_by(rng.below(8), none)
  while plan.size < clip_length {
    fault = Planted.all[rng.below(Planted.all.size)]
    if plan.is_empty() and fault == :frozen { plan.push(none) }  // It needs a picture to repeat.
    plan.grow_by(rng.between(1, 3), fault)
    plan.grow_by(rng.between(4, 12), none)
  }

  plan.truncate(clip_length)
  plan
}

// Adds a clip's lines to the listing, and returns its faulty frames.
fn add_clip(edit lines: List<Text>, edit rng: random.Rng, first: Int) -> List<Int> {
  set = List.filled_by(width * height, _ => rng.between(40, 100))
  speed = rng.between(1, 4)
  tile = rng.between(5 * width, height * width - 1)  // The light would hide a fault beside it.
  var faulty = List<Int>(), previous = List<Int>()
  lines.push("cut s {first}")
  for frame, fault in plan_faults(edit rng) {
    previous = spoiled(scene_at(set, frame, speed), fault, previous, tile)
    if fault is not none { faulty.push(first + frame) }
    if fault == :missing { continue }
    version = if fault == :stale { 1 } else { 2 }
    grid = previous.chunks(width).map(row => row.map(value => "{value}").join(",")).join("/")
    lines.push("frame s {first + frame} ash {version} 2027-01-08T01:00:00Z {grid}")
  }

  faulty
}

fn frames_in(printed: Str) -> List<Int> {
  var numbers = List<Int>()
  for range in printed.trim().trim_prefix("s ").split(',') {
    ends = range.split('-').map(end => end.to_int() else panic("not a range"))
    for number in ends[0]..=ends[ends.size - 1] { numbers.push(number) }
  }

  numbers
}

test "the ranges hold each planted fault once, and no other frame" (seed: u64) {
  var rng = random.new(seed), lines = List<Text>(), faulty = List<Int>()
  for clip in 0..3 {
    faulty.append(add_clip(edit lines, edit rng, 1001 + clip * clip_length))
  }

  rng.shuffle(edit lines)

  var night = Listing.new()
  night.add_line("shot s 1001-{1000 + 3 * clip_length}")
  for line in lines { night.add_line(line) }
  expect frames_in(ranges(night.shots.map((_, shot) => review.review(shot)))) == faulty
}
