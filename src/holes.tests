import server/scenarios
import ./faults { Fault }
import ./grids { Grid }
import ./kit/checks { faults_in }
import ./kit/damage { bright_tiles }
import ./kit/listings { full_shot, grid_text }
import ./kit/sketches { frames_of, numbers_of }
import ./kit/tool { answer, passing, redoing }
import ./pictures { Frame }
import ./thresholds { Thresholds }

fn holed(sketch: Str, thresholds: Thresholds = Thresholds {}) -> List<Int> {
  footage = Footage(frames_of(sketch), thresholds)
  found = find(footage, List.filled(footage.pictures.size, false))
  numbers_of(footage, found.map(hole => hole.index))
}

test "a hole is black for one frame, between two at 50 or more" {
  expect holed("9,50 9,4 9,50") == [2]
  expect holed("9,50 9,5 9,50") == []
  expect holed("9,49 9,0 9,50") == []
  expect holed("9,50 9,0 9,49") == []
  expect holed("9,50 9,0 9,0 9,50") == []
}

test "the thresholds still say what's black, and what's no change" {
  expect holed("90,80 90,20 90,80", Thresholds { black: 20 }) == [2]
  expect holed("90,55 90,0 90,55", Thresholds { black: 60 }) == []
  expect holed("90,55 90,0 90,55", Thresholds { tolerance: 60 }) == []
}

test "a higher speed doesn't let the ground excuse a hole that it doesn't touch" {
  expect holed(
    """
      99,99,99,0,0,0,0 0,99,99,99,0,0,0 0,0,99,0,99,0,0 0,0,0,99,99,99,0 0,0,0,0,99,99,99
      """,
    Thresholds { speed: each(1, 2, 3) },
  ) == [3]
}

test "a hole is found with a frame missing on one side, but not on both" {
  expect holed("9,80 _ 9,0 9,80") == [3]
  expect holed("9,80 _ 9,0 _ 9,80") == []
}

test "holes in frame after frame don't excuse each other" {
  expect holed("90,90,90,90 " + "0,90,90,90 90,90,90,0 ".repeat(5) + "90,90,90,90").size == 10
}

test "a fade through black is no hole, even with a real one nearby" {
  expect holed("180,180 120,120 60,60 0,0 60,60 120,120 180,180") == []
  expect holed("180,180 120,0 60,60 0,0 60,60 120,120 180,180") == [2]
}

test "the ground that an object uncovers as it turns back is no hole" {
  expect holed("99,99,99,99 0,99,99,99 0,0,99,99 0,99,99,99 99,99,99,99") == []
}

test "something dark may take a crooked path" {
  var sketch = ""
  for step, dark in [7, 14, 9, 16, 11] {
    tiles = List.filled_by(24, tile => if tile == dark { "0" } else { "{90 + 3 * step}" })
    sketch.add(tiles.chunks(6).map(row => row.join(",")).join("/") + " ")
  }

  expect holed(sketch) == []
}

// The tests below draw things that cross a picture, and expect just their holes to be found.

const frame_count = 8

type Paint = Int where 50 <= it <= 255
type Length = Int where 2 <= it <= 5
type Breadth = Int where 1 <= it <= 3
type Quarters = Int where 1 <= it <= 4

type Ground = black | nearly_black | gray | textured

table shade(ground: Ground, tile: Int) -> Int {
  :black        | _ => 0
  :nearly_black | _ => tile * 7 % 5
  :gray         | _ => 30
  :textured     | _ => 10 + tile * 7 % 23
}

// Something moves right or down, or else back, by this many quarter tiles in each frame.
data Crossing { ground: Ground, breadth: Breadth, speed: Quarters, is_down: Bool, is_back: Bool }

// `shape` has the thing's tiles from back to front, and none where the ground shows through.
fn Crossing.frames(self, shape: [Int?], count: Int = frame_count) -> List<Frame> {
  extent = shape.size + (count * @speed).ceil_div(4) + 2
  width = if @is_down { @breadth + 2 } else { extent }
  List.filled_by(count, number => {
    start = 4 + @speed * if @is_back { count - 1 - number } else { number }
    tiles = List.filled_by(extent * (@breadth + 2), tile => {
      (along, lane) = if @is_down {
        (tile / width, tile % width)
      } else {
        (tile % width, tile / width)
      }

      var total = 0
      for quarter in 4 * along..4 * along + 4 {
        part = (quarter - start).floor_div(4)
        paint = if 1 <= lane <= @breadth and 0 <= part < shape.size { shape[part] } else { none }
        total += paint else shade(@ground, tile)
      }

      u8(total / 4)
    })

    Frame { number, grid: Grid { width, tiles } }
  })
}

fn box(length: Int, paint: Int?) -> List<Int?> { List.filled(length, paint) }

// Holes in frames that touch could line up as something dark that travels, so these are apart.
test "each one-frame hole in a lit object is redone as black, and no other frame is" (
  crossing: Crossing,
  length: Length,
  paint: Paint,
  is_late: Bool,
  choices: [u16?; 3],
) {
  var frames = crossing.frames(box(length, paint)), expected = Map<Int, Fault>()
  for turn, choice in choices {
    number = 2 * turn + if is_late { 2 } else { 1 }
    tiles = bright_tiles(frames[number - 1..number + 2])
    if choice is some(chosen) and not tiles.is_empty() {
      tile = tiles[Int(chosen) % tiles.size]
      frames[number].grid.tiles[tile] = 0
      expected[number] = :black_tile(tile)
    }
  }

  expect faults_in(frames) == expected
}

fn Crossing.two_boxes(self, length: Int, paint: Int) -> List<Frame> {
  @frames(box(length, paint) + box(1, none) + box(length, paint))
}

// A black bar, one tile thick, on a ground of this brightness.
fn Crossing.bar(self, paint: Paint) -> List<Frame> {
  var frames = Crossing { ..self, ground: :black }.frames(box(1, paint))
  for edit frame in frames {
    for edit value in frame.grid.tiles { value = u8(paint) - value }
  }

  frames
}

test "a black bar, or the gap between two lit things, is no fault" (
  crossing: Crossing,
  length: Length,
  paint: Paint,
) {
  expect faults_in(crossing.bar(paint)) == Map()
  expect faults_in(crossing.two_boxes(length, paint)) == Map()
}

fn rightward(ground: Ground, breadth: Breadth, speed: Quarters) -> Crossing {
  Crossing { ground, breadth, speed, is_down: false, is_back: false }
}

test "a missing frame doesn't make a hole of a bar or a gap" {
  crossing = rightward(:black, each(1, 3), each(1, 2, 3, 4))
  var frames = if each(true, false) { crossing.bar(200) } else { crossing.two_boxes(3, 200) }
  _ = frames.remove(each(0..frame_count))
  expect faults_in(frames) == Map()
}

// At an object's edge or a clip's end, the frame with the hole may pass.
test "wherever a hole is in an object, no other frame is blamed" {
  clean =
    rightward(each(Ground.black, Ground.gray), each(1, 3), each(1, 2, 3, 4)).frames(box(3, 200))
  for number, frame in clean {
    for tile in bright_tiles([frame]) {
      var frames = copy clean
      frames[number].grid.tiles[tile] = 0
      expect faults_in(frames).keys().filter(faulty => faulty != number) == []
    }
  }
}

type Dropout = Int where 2 <= it <= 5

// The ground is plain. Over a textured one the picture's total light wavers, and some of these
// pass.
test "a tile of a moving object that stays black is redone, as if its frames were missing" (
  crossing: Crossing,
  is_gray: Bool,
  length: Length,
  paint: Paint,
  dropout: Dropout,
  choices: (u8, u16),
) {
  ground = if is_gray { Ground.gray } else { Ground.black }
  var frames = Crossing { ..crossing, ground }.frames(box(length, paint), count: 14)
  first = 1 + Int(choices.0) % (frames.size - 1 - dropout)
  tiles = bright_tiles(frames[first - 1..=first + dropout])
  if tiles.is_empty() { return }
  for edit frame in frames[first..first + dropout] {
    frame.grid.tiles[tiles[Int(choices.1) % tiles.size]] = 0
  }

  others = faults_in(frames[..first] + frames[first + dropout..]).keys()
  expect faults_in(frames).keys().sorted()
    == (others + List.filled_by(dropout, at => first + at)).sorted()
}

// A shot named car, rendered by ash, elm and oak in turn. Each of `rows` gives a frame `height`
// rows alike, between two rows of any ground. The holes are by frame, column and row, from 1.
fn car_shot(rows: [List<Int>], height: Int, ground: Int?, holes: [(Int, Int, Int)] = []) -> Text {
  width = rows[0].size
  margin = if ground is some(value) { List.filled(width, value) } else { List<Int>() }
  full_shot("car", rows.size, n => {
    var tiles = margin + List.filled(height, rows[n - 1]).flat_map(row => row) + margin
    for (frame, column, row) in holes {
      if frame == n { tiles[(row - 1) * width + column - 1] = 0 }
    }

    (["ash", "elm", "oak"][(n - 1) % 3], grid_text(tiles, width))
  })
}

// A row for each frame, in which `shape` moves right by this many half tiles a frame.
fn sliding(shape: [Int], halves: Int, ground: Int, width: Int, frames: Int) -> List<List<Int>> {
  List.filled_by(frames, frame => List.filled_by(width, column => {
    start = 2 * column - halves * frame
    [start, start + 1].sum(half => shape.get(half.floor_div(2)) else ground) / 2
  }))
}

test "a black tile in a moving object is redone, and its neighbors aren't" with scenarios {
  shape = [0, 200, 200, 200, 200]
  thin = car_shot(sliding([200, 200, 200], 1, 0, width: 8, frames: 8), 1, 0, [(4, 4, 2)])
  tall = car_shot(sliding(shape, 1, 0, width: 10, frames: 10), 3, 0, [(4, 6, 2)])
  elms =
    car_shot(sliding(shape, 1, 0, width: 12, frames: 12), 3, 0, [(2, 4, 2), (5, 6, 4), (8, 7, 2)])
  on_gray = car_shot(sliding([30, 200, 200, 200], 2, 30, width: 12, frames: 8), 3, 30, [(4, 6, 3)])
  explained = """
    Redo 1 of 10 frames:
      car  4  black

    Faulty frames:
      car  4  ash  2027-01-08T01:04:00Z  black at column 6, row 2

    """
  naming_elm = """
    Redo 3 of 12 frames:
      car  2  black
      car  5  black
      car  8  black

    Suspect machines:
      elm  3 of 4 faulty, against 0 of 8 by the others on 1 shared shot

    """
  expect answer("", thin) == redoing("Redo 1 of 8 frames:\n  car  4  black\n")
  expect answer("--explain", tall) == redoing(explained)
  expect answer("", elms) == redoing(naming_elm)
  expect answer("--ranges", on_gray) == redoing("car 4\n")
}

test "a black tile at an object's leading edge doesn't get the frames before it redone"
    with scenarios {
  input = car_shot(sliding([0, 200, 200, 200, 200], 2, 0, width: 14, frames: 8), 3, 0, [(3, 7, 3)])
  expect answer("--ranges", input) == redoing("car 3\n")
}

test "a whole object, a gap between two and a passing bar are no faults" with scenarios {
  shape = [200, 200, 200]
  clean = car_shot(sliding(shape, 1, 0, width: 8, frames: 8), 1, 0)
  gap = car_shot(sliding([200, 200, 0, 200, 200], 2, 0, width: 14, frames: 8), 1, 0)
  bar = car_shot(sliding([200, 0], 2, 200, width: 10, frames: 8), 3, none)
  restarted = sliding(shape, 1, 0, width: 8, frames: 5) + sliding(shape, 1, 0, width: 8, frames: 4)
  for input in [clean, gap, bar] { expect answer("", input) == passing(8) }

  expect answer("", car_shot(restarted, 1, 0) + "cut car 6\n") == passing(9)
}
