// Drives a car past walls with strong contrast, with and without a flash.
import random
import server/scenarios
import ./grids { Grid }
import ./kit/checks { faults_in }
import ./kit/damage { brighten }
import ./kit/listings { full_shot, grid_text }
import ./kit/scenes { Percent }
import ./kit/tool { answer, passing, redoing }
import ./pictures { Frame }

const length = 10  // The road is this many tiles long, and takes the middle one of three lanes.
const parts = 8    // Distances are in these parts of a tile.

type Pace = Int where 2 <= it <= parts
type Size = Int where 2 <= it <= 5

data Car { paint: Int, size: Size, pace: Pace, is_back: Bool, is_down: Bool }

// `wall` gives the brightness at a place along the road, in a lane.
fn Car.frames(self, wall: fn(Int, Int) -> Int) -> List<Frame> {
  width = if @is_down { 3 } else { length }
  List.filled_by((length + @size) * parts / @pace + 12, number => {
    front = (number - 6) * @pace
    tiles = List.filled_by(3 * length, tile => {
      (place, lane) = if @is_down { (tile / 3, tile % 3) } else { (tile % length, tile / length) }
      along = parts * if @is_back { length - 1 - place } else { place }
      cover = if lane == 1 {
        max(min(front, along + parts) - max(front - @size * parts, along), 0)
      } else {
        0
      }

      ground = wall(place, lane)
      u8(ground + (@paint - ground) * cover / parts + if tile == 0 { number % 2 } else { 0 })
    })

    Frame { number, grid: Grid { width, tiles } }
  })
}

type Shade = Int where 0 <= it <= 254
type Contrast = Int where 20 <= it <= 100

test "a car is no fault, whatever post it passes" (
  size: Size,
  pace: Pace,
  contrast: Contrast,
  is_darker: Bool,
  post: Shade,
  start: Percent,
) {
  paint = 150 + if is_darker { -contrast } else { contrast }
  car = Car { paint, size, pace, is_back: each(false, true), is_down: each(false, true) }
  expect faults_in(car.frames((place, _) => if place == start % length { post } else { 150 }))
    == Map()
}

type Damage = nothing | flash | flash_in_one_tile

// In 100 drives past a wall of random tiles, how many have the flash missed, and how many have a
// good frame redone. A flash in one tile is on the road.
fn score(darkest: Int, brightest: Int, paint: Int, damage: Damage) -> (Int, Int) {
  var rng = random.new(1), missed = 0, blamed = 0
  for _ in 0..100 {
    wall = List.filled_by(3 * length, _ => rng.between(darkest, brightest))
    pace = if rng.below(2) == 0 { parts } else { rng.between(2, parts) }
    car = Car { paint, size: rng.between(2, 5), pace, is_back: rng.below(2) == 0, is_down: false }
    clean = car.frames((place, lane) => wall[lane * length + place])
    (number, chosen) = (rng.below(clean.size), length + rng.below(length))
    var frames = copy clean
    for tile, edit value in frames[number].grid.tiles {
      if damage == :flash or (damage == :flash_in_one_tile and tile == chosen) {
        brighten(edit value, 80)
      }
    }

    faults = faults_in(frames)
    if frames != clean and not faults.has(number) { missed += 1 }
    if faults.any((other, _) => frames[other] == clean[other]) { blamed += 1 }
  }

  (missed, blamed)
}

// A flash in one tile can pass for motion if the car is near. Lower a count when it improves. If
// one rises, the checks have got worse.
test score {
  70, 150, 120, :nothing           => (0, 0)
  70, 150, 120, :flash             => (0, 0)
  70, 150, 120, :flash_in_one_tile => (2, 0)
  70, 150, 200, :nothing           => (0, 0)
  70, 150, 200, :flash             => (0, 0)
  70, 150, 200, :flash_in_one_tile => (17, 0)
  40, 200, 120, :nothing           => (0, 0)
  40, 200, 120, :flash             => (0, 0)
  40, 200, 120, :flash_in_one_tile => (5, 2)
  40, 200, 200, :nothing           => (0, 0)
  40, 200, 200, :flash             => (0, 0)
  40, 200, 200, :flash_in_one_tile => (12, 0)
}

// A car that's three tiles long passes a dark post. One tile of the wall may flash meanwhile.
fn road(flashes: Bool) -> Text {
  full_shot("road", 36, n => {
    tiles = List.filled_by(30, tile => {
      if flashes and n == 18 and tile == 28 { return 240 }
      if tile / 10 == 1 and 0 <= n - 13 - tile % 10 < 3 { return 200 }
      if tile % 10 == 4 { 60 } else { 150 }
    })

    (["ash", "elm", "oak"][(n - 1) / 4 % 3], grid_text(tiles, 10))
  })
}

test "a car that passes a dark post is no fault" with scenarios {
  expect answer("", road(flashes: false)) == passing(36)
}

test "a flash as it passes is redone alone" with scenarios {
  expect answer("", road(flashes: true)) == redoing("Redo 1 of 36 frames:\n  road  18  flicker\n")
}
