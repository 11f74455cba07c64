// Blacks out whole frames of things that move over black, and of a dim set.
import random
import ./faults { Fault }
import ./footage { Frame }
import ./grids { Grid }
import ./scenes { Drive, Percent, Swing, Walk, faults_in }

type Subject = walk(Walk) | swing(Swing) | dim_set(seed: u64)

fn Subject.frames(self) -> List<Frame> {
  match self {
    :walk(walk) => walk.frames()
    :swing(swing) => swing.frames(turn: 11, count: 24)
    :dim_set(seed) => {
      var rng = random.new(seed)
      List.filled_by(24, number => {
        tiles = List.filled_by(20, _ => u8(rng.between(25, 27)))
        Frame { number, grid: Grid { width: 5, tiles } }
      })
    }
  }
}

type Length = Int where 1 <= it <= 12
type Gap = Int where 0 <= it <= 200

// Some frames in a row are spoiled, and there may be missing ones just before or after them.
data Outage { start: Percent, length: Length, missing: Gap, is_missing_first: Bool }

// Returns the frames, and the numbers of those that are spoiled.
fn Outage.spoil(self, take frames: List<Frame>, spoil: fn(edit Grid)) -> (List<Frame>, List<Int>) {
  first = 1 + @start % (frames.size - 1 - @length)
  for edit frame in frames[first + if @is_missing_first { 0 } else { @length }..] {
    frame.number += @missing
  }

  for edit frame in frames[first..first + @length] { spoil(edit frame.grid) }
  numbers = frames[first..first + @length].map(frame => Int(frame.number))
  (frames, numbers)
}

fn black_out(edit grid: Grid) { grid.tiles = grid.tiles.map(_ => u8(0)) }

// The spoiled frames are redone, and the others are judged just as if those were missing.
fn expect_redone(frames: [Frame], spoiled: [Int]) {
  others = faults_in(frames.filter(frame => not spoiled.has(frame.number))).keys()
  expect faults_in(frames).keys().sorted() == (others + spoiled).sorted()
}

test "black frames are redone, however the clip goes on" (subject: Subject, outage: Outage) {
  (frames, black) = outage.spoil(subject.frames(), black_out)
  expect_redone(frames, black)
}

test "black frames are redone at the start of a clip" (subject: Subject, length: Length) {
  var frames = subject.frames()
  for edit frame in frames[..length] { black_out(edit frame.grid) }
  expect_redone(frames, List.filled_by(length, number => number))
}

test "a dropped tile in a dim set is redone, however many frames are missing next to it" (
  seed: u64,
  outage: Outage,
  tile: Percent,
) {
  (frames, spoiled) =
    outage.spoil(Subject.dim_set(seed).frames(), (edit grid) => grid.tiles[tile % 20] = 0)
  expect_redone(frames, spoiled)
}

// Blacks out each frame in turn that has lit ones on both sides, and expects it to be redone alone.
// It may pass if it loses no more than the tolerance.
pub fn expect_each_redone_alone(clean: [Frame]) {
  brightest = clean.map(frame => frame.grid.tiles.max() else panic("a grid has tiles"))
  for number in 1..clean.size - 1 {
    if brightest[number - 1] <= 4 or brightest[number + 1] <= 4 { continue }
    var frames = copy clean
    black_out(edit frames[number].grid)
    faults = faults_in(frames)
    expect faults == Map.of_pairs([(number, Fault.black_frame)])
      or (faults.is_empty() and brightest[number] <= 12)
  }
}

test "one black frame is redone alone, wherever a car is on its way in or out" (drive: Drive) {
  expect_each_redone_alone(drive.frames(ground: 0))
}
