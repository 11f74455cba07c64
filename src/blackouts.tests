// Blacks out whole frames of things that move over black, and of a dim set.
import random
import ./faults { Fault }
import ./grids { Grid }
import ./kit/checks { faults_in }
import ./kit/damage { black_out }
import ./kit/scenes { Percent, Swing, Walk }
import ./pictures { Frame }

type Subject = walk(Walk) | swing(Swing) | dim_set(seed: u64)

fn Subject.frames(self) -> List<Frame> {
  match self {
    :walk(walk) => walk.frames()
    :swing(swing) => swing.frames(turn: 11, count: 24)
    :dim_set(seed) => {
      var rng = random.new(seed)
      List.filled_by(24, number => {
        tiles = List.filled_by(20, _ => u8(rng.between(25, 27)))
        Frame { number, grid: Grid { width: 5, tiles } }
      })
    }
  }
}

type Length = Int where 1 <= it <= 12
type Gap = Int where 0 <= it <= 200

// Some frames in a row are spoiled, and there may be missing ones just before or after them.
data Outage { start: Percent, length: Length, missing: Gap, is_missing_first: Bool }

// Returns the frames, and the numbers of those that are spoiled.
fn Outage.spoil(self, take frames: List<Frame>, spoil: fn(edit Grid)) -> (List<Frame>, List<Int>) {
  first = 1 + @start % (frames.size - 1 - @length)
  for edit frame in frames[first + if @is_missing_first { 0 } else { @length }..] {
    frame.number += @missing
  }

  for edit frame in frames[first..first + @length] { spoil(edit frame.grid) }
  numbers = frames[first..first + @length].map(frame => Int(frame.number))
  (frames, numbers)
}

// The spoiled frames are redone, and the others are judged just as if those were missing.
fn expect_redone(frames: [Frame], spoiled: [Int]) {
  others = faults_in(frames.filter(frame => not spoiled.has(frame.number))).keys()
  expect faults_in(frames).keys().sorted() == (others + spoiled).sorted()
}

test "black frames are redone, however the clip goes on" (subject: Subject, outage: Outage) {
  (frames, black) = outage.spoil(subject.frames(), black_out)
  expect_redone(frames, black)
}

test "black frames are redone at the start of a clip" (subject: Subject, length: Length) {
  var frames = subject.frames()
  for edit frame in frames[..length] { black_out(edit frame.grid) }
  expect_redone(frames, List.filled_by(length, number => number))
}

test "a dropped tile in a dim set is redone, however many frames are missing next to it" (
  seed: u64,
  outage: Outage,
  tile: Percent,
) {
  (frames, spoiled) =
    outage.spoil(Subject.dim_set(seed).frames(), (edit grid) => grid.tiles[tile % 20] = 0)
  expect_redone(frames, spoiled)
}

type Stride = Int where 1 <= it <= 1000
type Brightness = Int where 17 <= it <= 250

test "one black frame in a steady scene is redone, however far off the others are" (
  seed: u64,
  strides: [Stride; 8],
  start: Percent,
  brightness: Brightness,
  is_letterboxed: Bool,
) {
  var rng = random.new(seed), number = 0
  var frames = List.filled_by(strides.size, at => {
    number += strides[at]
    tiles = List.filled_by(20, tile => {
      u8(if is_letterboxed and not (5 <= tile < 15) { 0 } else { brightness + rng.below(4) })
    })

    Frame { number, grid: Grid { width: 5, tiles } }
  })

  at = 1 + start % (frames.size - 2)
  black_out(edit frames[at].grid)
  expect faults_in(frames) == Map.of_pairs([(Int(frames[at].number), Fault.black_frame)])
}

test "so is one among things that move over black, on any step" (
  subject: Subject,
  start: Percent,
  step: Stride,
) {
  var frames = subject.frames()
  for edit frame in frames { frame.number *= step }
  at = 1 + start % (frames.size - 2)
  black_out(edit frames[at].grid)
  expect faults_in(frames).get(frames[at].number) == :black_frame
}
