// Draws a lit wall with black in it, which may be a fault, or a window or a sky that's meant.
import random
import server/scenarios
import ./grids { Grid }
import ./kit/checks { black_in, faults_in }
import ./kit/listings { full_shot, listing_of }
import ./kit/scenes { Percent }
import ./kit/tool { answer, redoing }
import ./pictures { Frame }

const width = 9
const height = 6

// The set stands still, with a little noise. `paint` may change a frame's tile.
fn film(seed: u64, count: Int, paint: fn(Int, (Int, Int), Int) -> Int) -> List<Frame> {
  var rng = random.new(seed)
  wall = List.filled_by(width * height, _ => rng.between(70, 110))
  List.filled_by(count, number => {
    tiles = List.filled_by(
      wall.size,
      tile => u8(paint(number, (tile % width, tile / width), wall[tile] + rng.below(3))),
    )
    Frame { number, grid: Grid { width, tiles } }
  })
}

// Some tiles that are all away from the picture's edge.
data Block { column: Percent, row: Percent, columns: Percent, rows: Percent }

fn Block.has(self, place: (Int, Int)) -> Bool {
  (left, top) = (1 + @column % (width - 2), 1 + @row % (height - 2))
  left <= place.0 <= left + @columns % (width - 1 - left)
    and top <= place.1 <= top + @rows % (height - 1 - top)
}

type Count = Int where 5 <= it <= 120

// Picks some of a clip's frames, in a row or anywhere.
fn pick(frames: Int, count: Int, is_in_a_row: Bool, seed: u64) -> List<Int> {
  var rng = random.new(seed), numbers = List.filled_by(count, number => number)
  if not is_in_a_row {
    rng.shuffle(edit numbers)
    return copy numbers[..frames]
  }

  (start, last) = (rng.between(-count, 2 * count), count - frames)
  copy numbers[start.clamp(0, last)..][..frames]
}

test "a patch inside a wall that four frames show bright is redone, in all the others and no more" (
  seed: u64,
  block: Block,
  count: Count,
  more: Percent?,
  is_in_a_row: Bool,
) {
  spared = pick(4 + (more else 0) % (count - 4), count, is_in_a_row, seed)
  frames = film(
    seed,
    count,
    (number, place, value) => if block.has(place) and not spared.has(number) { 0 } else { value },
  )

  patched = frames.map(frame => Int(frame.number)).filter(number => not spared.has(number))
  expect black_in(frames) == patched
  expect faults_in(frames).size == patched.size
}

test "black in the majority is trusted if it reaches the edge, or few frames show it bright" (
  seed: u64,
  is_in_a_row: Bool,
) {
  // The black at (1, 1) touches the picture's corner by its own, or else it's on its own.
  (is_open, spared_count, light) = each((true, 4, 90), (false, 3, 90), (false, 4, 49))

  // One black frame between two bright ones would be a hole, which is redone wherever it is.
  spacing = if is_in_a_row { 1 } else { 3 }
  spared = pick(spared_count, 40 / spacing, is_in_a_row, seed).map(place => spacing * place)
  frames = film(seed, 40, (number, place, value) => match place {
    (0, 0) if is_open => 0
    (1, 1) => if spared.has(number) { light } else { 0 }
    else => value
  })

  expect faults_in(frames).keys().sorted() == spared.sorted()
}

test "a window isn't redone for flashes that light the whole picture" (seed: u64, block: Block) {
  flashes = [3, 11, 19, 27]
  frames = film(seed, 30, (number, place, value) => {
    (if block.has(place) { 0 } else { value }) + if flashes.has(number) { 60 } else { 0 }
  })

  expect faults_in(frames).keys().sorted() == flashes
}

type Steps = Int where 4 <= it <= 12

test "a lamp in a wall may fade out, or up" (seed: u64, block: Block, steps: Steps, is_up: Bool) {
  power = each(1.0, 2.0, 1.0 / 2.2)
  frames = film(seed, 80, (number, place, value) => {
    if not block.has(place) { return value }
    left = 4 + steps - if is_up { 79 - number } else { number }
    (F64(value) * (F64(left) / F64(steps)).clamp(0.0, 1.0).pow(power)).to_int_clamped(0, 255)
  })

  expect black_in(frames) == []
}

type Paint = Int where 140 <= it <= 255
type Tenths = Int where 3 <= it <= 10

// How many tenths of a column are behind something that's five tiles long.
fn cover(front: Int, column: Int) -> Int {
  max(min(front, 10 * column + 10) - max(front - 50, 10 * column), 0)
}

test "something lit may pass in front of a window" (
  seed: u64,
  block: Block,
  paint: Paint,
  speed: Tenths,
  start: Percent,
) {
  frames = film(seed, 120, (number, place, value) => {
    behind = if block.has(place) { 0 } else { value }
    behind + (paint - behind) * cover(speed * number + 50 - 2 * start, place.0) / 10
  })

  expect black_in(frames) == []
}

test "something black may come in, and stop in front of a wall" (seed: u64, speed: Tenths) {
  frames = film(seed, 120, (number, (column, row), value) => {
    front = min(speed * (number - 4), 70)
    if 2 <= row <= 3 { value - value * cover(front, column) / 10 } else { value }
  })

  expect black_in(frames) == []
}

test "a black patch in a lit wall is redone, though most frames have it" with scenarios {
  input = full_shot("wall", 20, n => {
    (machine, patch) = if n <= 4 { ("ash", "90,90") } else { ("elm", "0,0") }
    (machine, "{100 + n % 2},90,90,90/90,{patch},90/90,90,90,{90 + n % 3}")
  })

  stdout = """
    Redo 16 of 20 frames:
      wall  5-20  black

    Suspect machines:
      elm  16 of 16 faulty, against 0 of 4 by the others on 1 shared shot

    """
  expect answer("", input) == redoing(stdout)
}

test "a black sky is trusted over four flashes in it" with scenarios {
  grids = List.filled_by(20, index => {
    flash = if index % 5 == 2 { 90 } else { 0 }
    "0,0,0,0/0,{flash},0,0/0,0,0,0/{101 - index % 2},90,90,{90 + (index + 1) % 3}"
  })

  expect answer("--ranges", listing_of(grids)) == redoing("a 3,8,13,18\n")
}
