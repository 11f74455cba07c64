// Draws steady pans over a set that's 40% black, with and without a fault.
import random
import server/scenarios
import ./grids { Grid }
import ./kit/checks { black_in, faults_in }
import ./kit/damage { bright_tiles }
import ./kit/listings { listing_of }
import ./kit/scenes { Percent }
import ./kit/shots { grids_of }
import ./kit/tool { answer, passing, redoing }
import ./pictures { Frame }

const width = 10
const height = 6
const count = 16
const parts = 20  // Distances are in these parts of a tile.

type Pace = Int where 5 <= it <= parts
type Phase = Int where 0 <= it < parts

table Heading | right: Int | down: Int {
  east        | 1          | 0
  west        | -1         | 0
  north       | 0          | -1
  south_east  | 1          | 1
}

data City { seed: u64, pace: Pace, phase: Phase, heading: Heading }

fn City.frames(self) -> List<Frame> {
  var rng = random.new(@seed)
  side = width + 2 * count + 2
  set = List.filled_by(side * side, _ => if rng.below(10) < 4 { 0 } else { rng.between(60, 200) })
  List.filled_by(count, number => {
    shift = @phase + @pace * number
    (left, top) = (parts * count + @heading.right * shift, parts * count + @heading.down * shift)
    tiles = List.filled_by(width * height, tile => {
      corner = (top / parts + tile / width) * side + left / parts + tile % width
      upper = mix(set[corner], set[corner + 1], left)
      lower = mix(set[corner + side], set[corner + side + 1], left)
      u8(mix(upper, lower, top) / (parts * parts))
    })

    Frame { number, grid: Grid { width, tiles } }
  })
}

fn mix(one: Int, next: Int, place: Int) -> Int {
  (parts - place % parts) * one + place % parts * next
}

// In a slanting pan, black can pass without ever lining up with a tile again, and then it can't be
// told from a hole. The table below counts how often.
test "black that travels with the whole picture is no fault" (city: City) {
  if city.heading != :south_east { expect black_in(city.frames()) == [] }
}

// The tiles that are at 80 or more in this frame and the two beside it.
fn places_for_hole(frames: [Frame], number: Int) -> List<Int> {
  bright_tiles(frames[number - 1..=number + 1], least: 80)
}

// At the picture's edge, there may be no other frame that shows the same part of the set.
test "a hole inside such a pan is redone alone" (city: City, start: Percent, choice: Percent) {
  var frames = city.frames()
  number = 1 + start % (count - 2)
  places = places_for_hole(frames, number).filter(tile => frames[0].grid.is_surrounded(tile))
  if places.is_empty() or city.heading == :south_east { return }
  frames[number].grid.tiles[places[choice % places.size]] = 0
  expect black_in(frames) == [number]
}

test "a frame that has a flash in one tile isn't spared for the black that passes in it" {
  var frames = City { seed: 1, pace: 15, phase: 0, heading: :east }.frames()
  expect faults_in(frames) == Map()
  tile = frames[8].grid.tiles[20..].find(0) else panic("the set has black")
  frames[8].grid.tiles[20 + tile] = 90
  expect faults_in(frames).keys() == [8]
}

type Damage = nothing | hole | flash

// In 100 clips, how many faulty frames are missed, and how many good ones are redone.
fn score(heading: Heading, damage: Damage) -> (Int, Int) {
  var rng = random.new(1), missed = 0, blamed = 0
  for seed in 0..100 {
    city = City { seed: u64(seed), pace: 15, phase: rng.below(2) * rng.below(parts), heading }
    (clean, number) = (city.frames(), rng.between(1, count - 2))
    var frames = copy clean
    match damage {
      :nothing => {}
      :hole => {
        places = places_for_hole(frames, number)
        frames[number].grid.tiles[places[rng.below(100) % places.size]] = 0
      }
      :flash => for edit value in frames[number].grid.tiles { value += 50 }
    }

    faults = faults_in(frames)
    if frames != clean and not faults.has(number) { missed += 1 }
    blamed += faults.count((other, _) => frames[other] == clean[other])
  }

  (missed, blamed)
}

// These are today's counts at three quarters of a tile a frame: (missed, blamed). Lower one when it
// improves. If one rises, the checks have got worse.
test score {
  :east, :nothing       => (0, 0)
  :east, :hole          => (1, 1)
  :east, :flash         => (2, 1)
  :south_east, :nothing => (0, 57)
  :south_east, :hole    => (6, 52)
  :south_east, :flash   => (19, 80)
}

test "a pan over a night city passes, but a hole in it is redone" with scenarios {
  city = grids_of(shots.city)
  var holed = copy city
  holed[10] = city[10].replace("/160,180,180,200", "/160,180,0,200")
  expect answer("", listing_of(city)) == passing(16)
  expect answer("", listing_of(holed)) == redoing("Redo 1 of 16 frames:\n  a  11  black\n")
}
