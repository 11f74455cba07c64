// Draws steady pans over a set that's 40% black, with and without a fault.
import arrays
import random
import ./footage { Frame }
import ./grids { Grid }
import ./scenes { Percent, faults_in }

const width = 10
const height = 6
const count = 16
const parts = 20  // Distances are in these parts of a tile.

type Pace = Int where 5 <= it <= parts
type Phase = Int where 0 <= it < parts

table Heading | right: Int | down: Int {
  east        | 1          | 0
  west        | -1         | 0
  north       | 0          | -1
  south_east  | 1          | 1
}

data Pan { seed: u64, pace: Pace, phase: Phase, heading: Heading }

fn Pan.frames(self) -> List<Frame> {
  var rng = random.new(@seed)
  side = width + 2 * count + 2
  set = List.filled_by(side * side, _ => if rng.below(10) < 4 { 0 } else { rng.between(60, 200) })
  List.filled_by(count, number => {
    shift = @phase + @pace * number
    (left, top) = (parts * count + @heading.right * shift, parts * count + @heading.down * shift)
    tiles = List.filled_by(width * height, tile => {
      corner = (top / parts + tile / width) * side + left / parts + tile % width
      [upper, lower] = arrays.map([corner, corner + side], at => mix(set[at], set[at + 1], left))
      u8(mix(upper, lower, top) / (parts * parts))
    })

    Frame { number, grid: Grid { width, tiles } }
  })
}

fn mix(one: Int, next: Int, place: Int) -> Int {
  (parts - place % parts) * one + place % parts * next
}

fn black_in(frames: [Frame]) -> List<Int> {
  faults_in(frames).filter((_, fault) => fault is :black_tile(_)).keys().sorted()
}

test "black that travels with the whole picture is no fault" (pan: Pan) {
  expect black_in(pan.frames()) == []
}

// At the picture's edge, there may be no other frame that shows the same part of the set.
test "a hole inside such a pan is redone alone" (pan: Pan, start: Percent, choice: Percent) {
  var frames = pan.frames()
  number = 1 + start % (count - 2)
  grid = frames[0].grid
  lit = List
    .filled_by(width * height, tile => tile)
    .filter(
      tile => grid.is_surrounded(tile)
        and frames[number - 1..=number + 1].all(frame => frame.grid.tiles[tile] >= 80)
    )
  if lit.is_empty() { return }
  frames[number].grid.tiles[lit[choice % lit.size]] = 0
  expect black_in(frames) == [number]
}
