import math { pi }
import random
import server/scenarios
import ./findings { Findings }
import ./grids { Grid }
import ./kit/checks { findings_in }
import ./kit/listings { full_shot, grid_text, maker, plain }
import ./kit/shots
import ./kit/sketches { footage_of }
import ./kit/tool { answer, redoing }
import ./pictures { Frame }
import ./thresholds { Thresholds }

const calm = "100 101 100 101 100 101 100 101"

// Each burst's frames, with a tilde if it's wild.
fn bursts_in(sketch: Str) -> Text {
  pictures = footage_of(sketch).pictures
  find(pictures, Thresholds {})
    .map(burst => {
      (first, last) = (pictures[burst.from + 1].first(), pictures[burst.to - 1].last())
      "{first}-{last}" + if burst.is_wild { "~" } else { "" }
    })
    .join(" ")
}

test bursts_in {
  "{calm} 140 180 220 {calm}"                  => "9-11~"
  "{calm} 160 161 160 {calm}"                  => "9-11"
  "{calm} 170 40 190 {calm}"                   => "9-11~"
  "{calm} 140 180 220 100 170 130 {calm}"      => "9-11~ 13-14~"
  "{calm} 140 180 220 180 140 {calm}"          => ""
  "{calm} 140 180 220 150 151 150 151 150 151" => ""
  "{calm} 140 180 220"                         => ""
}

test "the course may be a fade" {
  expect bursts_in("60 65 70 75 80 85 90 95 150 190 230 150 200 125 130 135 140") == "9-13~"
}

test "the calm frames between two bursts are no burst themselves" {
  expect bursts_in("{calm} 160 161 160 161 100 101 100 101 160 161 160 161 {calm}") == "9-12 17-20"
}

// The tests below spoil a run of frames, each in its own way, and expect an even flash's answer.

const width = 8

type Scene = still | letterboxed | fading | slow_pan

fn film(scene: Scene, count: Int, edit rng: random.Rng) -> List<Frame> {
  length = width + count
  set = List.filled_by(4 * length, _ => rng.between(80, 130))
  List.filled_by(count, number => {
    quarters = if scene == :slow_pan { number } else { 0 }
    tiles = List.filled_by(4 * width, tile => {
      (at, part) = (tile / width * length + tile % width + quarters / 4, quarters % 4)
      value = ((4 - part) * set[at] + part * set[at + 1]) / 4 + rng.below(2)
      if scene == :letterboxed and not (width <= tile < 3 * width) { return u8(0) }
      u8(value - if scene == :fading { 40 * number / count } else { 0 })
    })

    Frame { number, grid: Grid { width, tiles }, machine: "ash" }
  })
}

// Changes the tiles that aren't black.
fn relight(edit frame: Frame, change: fn(Int) -> Int) {
  for edit value in frame.grid.tiles {
    if value > 0 { value = u8(min(change(value), 255)) }
  }
}

type Spoil = brighter | darker | either | rising | noise

fn spoil(edit run: [Frame], how: Spoil, edit rng: random.Rng) {
  count = run.size
  for at, edit frame in run {
    (extra, percent) = (rng.between(30, 100), rng.between(30, 65))
    match how {
      :brighter => relight(edit frame, value => value + extra)
      :darker => relight(edit frame, value => value * percent / 100)
      :either => relight(edit frame, value => if extra % 2 == 0 {
        value + extra
      } else {
        value * percent / 100
      })
      :rising => relight(edit frame, value => value + 40 + 80 * at / count)
      :noise => frame.grid.tiles = frame.grid.tiles.map(_ => u8(rng.between(20, 255)))
    }
  }
}

// The runs go up to the bound on flicker's length, and past it. The last two are half their clip.
const layouts: [(Int, Int, Int)] = [
  (30, 2, 30),
  (30, 3, 30),
  (10, 5, 10),
  (30, 8, 4),
  (10, 20, 70),
  (40, 20, 40),
  (40, 49, 40),
  (40, 50, 40),
  (10, 20, 10),
  (30, 60, 30),
]

// In 40 clips, how many are judged otherwise than if the run were an even flash in a still scene.
// In half of them, it's a machine's whole chunk.
fn misjudged(scene: Scene, how: Spoil) -> Int {
  var rng = random.new(1), count = 0
  for (before, length, after) in layouts {
    for is_dealt in [false, true, false, true] {
      end = before + length
      var uneven = film(scene, end + after, edit rng), even = film(:still, end + after, edit rng)
      spoil(edit uneven[before..end], how, edit rng)
      for edit frame in even[before..end] { relight(edit frame, value => value + 60) }
      for number in before..if is_dealt { end + after } else { before } {
        uneven[number].machine = if number < end { "elm" } else { "oak" }
        even[number].machine = uneven[number].machine
      }

      (got, wanted) = (findings_in(uneven), findings_in(even))
      if got.faults.keys().sorted() != wanted.faults.keys().sorted()
          or got.doubts != wanted.doubts {
        count += 1
      }
    }
  }

  count
}

// Six runs that are too long or too many to be outvoted get another answer. Four of them light up
// the letterbox, which this even flash doesn't. Lower a count when it improves. If one rises, the
// checks have got worse.
test misjudged {
  :still, :brighter       => 0
  :still, :darker         => 1
  :still, :either         => 0
  :still, :rising         => 0
  :still, :noise          => 0
  :letterboxed, :brighter => 0
  :letterboxed, :darker   => 0
  :letterboxed, :either   => 0
  :letterboxed, :rising   => 0
  :letterboxed, :noise    => 4
  :fading, :brighter      => 0
  :fading, :darker        => 0
  :fading, :either        => 0
  :fading, :rising        => 0
  :fading, :noise         => 0
  :slow_pan, :brighter    => 0
  :slow_pan, :darker      => 0
  :slow_pan, :either      => 0
  :slow_pan, :rising      => 1
  :slow_pan, :noise       => 0
}

type Length = Int where 1 <= it <= 12
type Pause = Int where 1 <= it <= 6

test "the good frames between two runs are spared" (
  seed: u64,
  scene: Scene,
  lengths: [Length; 2],
  pause: Pause,
) {
  var rng = random.new(seed), frames = film(scene, 80, edit rng), faulty = List<Int>()
  for (first, length) in [(25, lengths[0]), (25 + lengths[0] + pause, lengths[1])] {
    spoil(edit frames[first..first + length], :rising, edit rng)
    faulty.append(List.filled_by(length, at => first + at))
  }

  expect findings_in(frames).faults.keys().sorted() == faulty
}

type Curve = straight | arched | eased
type Steps = Int where 8 <= it <= 30
type Swell = Int where -40 <= it <= 110

table height(curve: Curve, share: F64) -> F64 {
  :straight | _ => 1.0 - (2.0 * share - 1.0).abs()
  :arched   | _ => (pi * share).sin()
  :eased    | _ => (pi * share).sin().powi(2)
}

test "a light that rises and falls smoothly passes, or one that dips" (
  seed: u64,
  scene: Scene,
  curve: Curve,
  steps: Steps,
  swell: Swell,
) {
  var rng = random.new(seed), frames = film(scene, 70, edit rng)
  for step in 1..steps {
    extra = (F64(swell) * height(curve, F64(step) / F64(steps))).to_int_clamped(-255, 255)
    relight(edit frames[15 + step], value => value + extra)
  }

  expect findings_in(frames) == Findings {}
}

// The camera pans a quarter of a tile in each frame.
fn pan(n: Int, extra_light: Int = 0) -> Text {
  tiles = List.filled_by(32, tile => {
    wave = (0.7 * (F64(tile % 8) + F64(n) / 4.0) + F64(tile / 8)).sin()
    (110.5 + 35.0 * wave).to_int_clamped(0, 255) + extra_light
  })

  grid_text(tiles, 8)
}

test "three unevenly bright frames are redone, and not the good ones after them" with scenarios {
  input = full_shot("hall", 63, n => {
    value = [140, 180, 220].get(n - 31) else if n < 31 { 101 - n % 2 } else { 100 + n % 2 }
    (maker(n, 31, 33), plain(value))
  })

  expect answer("", input) == redoing("""
    Redo 3 of 63 frames:
      hall  31-33  flicker

    Suspect machines:
      elm  3 of 3 faulty, against 0 of 60 by the others on 1 shared shot

    """)
}

test "twelve unevenly bright frames in a slow pan are redone" with scenarios {
  extra_light = [45, 62, 88, 97, 71, 52, 40, 58, 79, 95, 66, 48]
  input = full_shot("yard", 60, n => ("ash", pan(n, extra_light.get(n - 25) else 0)))
  expect answer("--ranges", input) == redoing("yard 25-36\n")
}

test "a chunk of noise in a slow pan is redone, and its machine is named" with scenarios {
  noise = shots.grids_of(shots.noise)
  input = full_shot("field", 100, n => (maker(n, 41, 60), noise.get(n - 41) else pan(n)))
  expect answer("", input) == redoing("""
    Redo 20 of 100 frames:
      field  41-60  flicker

    Suspect machines:
      elm  20 of 20 faulty, against 0 of 80 by the others on 1 shared shot

    """)
}
