// Draws lit things that move over a plain ground, and expects their good frames to pass.
import math { tau }
import random
import ./clips
import ./faults { Fault }
import ./footage { Frame, Thresholds }
import ./grids { Grid }
import ./shots
import ./sketches { frames_of }

const columns = 12
const slices = 2  // Each row of tiles is drawn as this many slices.

pub type Paint = Int where 90 <= it <= 225
pub type Percent = Int where 0 <= it <= 100

// A number that's this far from `low` to `high`.
fn between(low: F64, high: F64, share: Percent) -> F64 { low + (high - low) * F64(share) / 100.0 }

// A lit stretch of a slice. Distances are in tiles.
data Stroke { left: F64 = 0.0, right: F64 = 0.0 }

fn stroke(middle: F64, width: F64) -> Stroke {
  Stroke { left: middle - width / 2.0, right: middle + width / 2.0 }
}

fn Stroke.overlap(self, other: Stroke) -> Stroke {
  Stroke { left: max(@left, other.left), right: min(@right, other.right) }
}

fn Stroke.cover(self, column: Int) -> F64 {
  inside = @overlap(stroke(F64(column) + 0.5, 1.0))
  max(inside.right - inside.left, 0.0)
}

pub data Stage { paint: Paint, is_mirrored: Bool }

// `strokes` says what's lit in a frame, at a depth from the top.
fn Stage.film(
  self,
  ground: Int,
  rows: Int,
  count: Int,
  strokes: fn(Int, F64) -> (Stroke, Stroke),
) -> List<Frame> {
  List.filled_by(count, number => {
    tiles = List.filled_by(rows * columns, tile => {
      column = if @is_mirrored { columns - 1 - tile % columns } else { tile % columns }
      var cover = 0.0
      for slice in 0..slices {
        (one, other) = strokes(number, F64(tile / columns) + (F64(slice) + 0.5) / F64(slices))
        cover += one.cover(column) + other.cover(column) - one.overlap(other).cover(column)
      }

      shade = F64(ground) + F64(@paint - ground) * cover / F64(slices)
      u8((shade + 0.5).to_int_clamped(0, 255))
    })

    Frame { number, grid: Grid { width: columns, tiles } }
  })
}

pub fn faults_in(frames: [Frame]) -> Map<Int, Fault> {
  clips.inspect_shot(frames, [], [], Thresholds {}).faults
}

// A figure that's in view throughout, and begins anywhere in its stride.
pub data Walk { stage: Stage, speed: Percent, stride: Percent, phase: Percent, leg: Percent }

pub fn Walk.frames(self) -> List<Frame> {
  @stage.film(0, rows: 9, count: 24, (number, depth) => {
    hip = 3.0 + between(0.1, 0.25, @speed) * F64(number)
    if depth < 5.0 {
      return (stroke(hip, if depth < 1.0 { 0.0 } else { 1.6 }), Stroke {})
    }

    angle = between(0.0, tau, @phase) + tau * F64(number) / 24.0
    reach = between(0.3, 0.5, @stride) * angle.sin() * (depth - 5.0)
    width = if depth < 8.5 { between(0.6, 1.0, @leg) } else { 0.0 }
    (stroke(hip - reach, width), stroke(hip + reach, width))
  })
}

// A car that drives in, across and out, with a few frames of bare ground at each end.
pub data Drive { stage: Stage, speed: Percent, length: Percent, phase: Percent }

pub fn Drive.frames(self, ground: Int) -> List<Frame> {
  (speed, length) = (between(0.25, 1.0, @speed), between(2.0, 5.0, @length))
  count = ((F64(columns) + length) / speed).to_int_clamped(0, 100) + 8
  @stage.film(ground, rows: 5, count: count, (number, depth) => {
    front = speed * (F64(number) - between(3.0, 4.0, @phase))
    (stroke(front - length / 2.0, if 1.0 < depth < 3.5 { length } else { 0.0 }), Stroke {})
  })
}

// Two doors that fill the picture, and then slide apart from the first frame.
data Opening { stage: Stage, speed: Percent, seam: Percent }

fn Opening.frames(self) -> List<Frame> {
  @stage.film(0, rows: 3, count: 8, (number, _) => {
    (seam, shift) = (between(5.0, 7.0, @seam), between(0.15, 0.5, @speed) * F64(number))
    (Stroke { right: seam - shift }, Stroke { left: seam + shift, right: F64(columns) })
  })
}

// The same pictures, with nothing black in them.
fn lifted(take frames: List<Frame>) -> List<Frame> {
  for edit frame in frames {
    for edit value in frame.grid.tiles { value += 30 }
  }

  frames
}

// Whether a frame is redone for a gap that opens for just that frame, which looks like a hole.
fn is_one_frame_gap(frames: [Frame], number: Int, fault: Fault) -> Bool {
  fault is :black_tile(tile)
    and [number - 1, number + 1].all(
      beside => not (frames.get(beside) is some(frame) and frame.grid.tiles[tile] <= 4)
    )
}

// A leg that turns back at an end of the clip can pass for flicker, whatever the ground.
test "a walk has no more faults over black than over gray" (walk: Walk) {
  frames = walk.frames()
  over_gray = faults_in(lifted(frames))
  for number, fault in faults_in(frames) {
    expect over_gray.has(number) or is_one_frame_gap(frames, number, fault)
  }
}

test "the ground that a car uncovers is no fault, right up to the picture's edges" (drive: Drive) {
  expect faults_in(drive.frames(ground: 0)) == Map()
}

test "the ground behind doors that open or close is no fault" (opening: Opening, is_closing: Bool) {
  var frames = opening.frames()
  if is_closing {
    frames.reverse()
    for number, edit frame in frames { frame.number = number }
  }

  expect faults_in(frames) == Map()
}

test "a hole in a walker's chest is still redone as black" (walk: Walk, start: Percent) {
  var frames = walk.frames()
  number = 1 + start % (frames.size - 2)
  chest = List.filled_by(columns, column => 2 * columns + column)
  (before, after) = (frames[number - 1].grid, frames[number + 1].grid)
  tile = chest.max_by(tile => min(before.tiles[tile], after.tiles[tile])) else panic("no columns")
  if min(before.tiles[tile], after.tiles[tile]) < 50 { return }
  frames[number].grid.tiles[tile] = 0
  expect faults_in(frames).get(number) is some(:black_tile(_))
}

// Shows the frame before `first` in place of the next few.
pub fn frozen(take frames: List<Frame>, first: Int, length: Int) -> List<Frame> {
  for number in first..first + length { frames[number].grid = frames[first - 1].grid }
  frames
}

type Freeze = Int where 1 <= it <= 8  // A longer one could hide a fast car's whole visit.

fn has_whole_car(frame: Frame, drive: Drive) -> Bool {
  row = frame.grid.tiles[columns..2 * columns]
  row.max() == u8(drive.stage.paint)
    and [row[0], row[columns - 1]].all(value => value < drive.stage.paint)
}

fn is_all_black(frame: Frame) -> Bool { frame.grid.tiles.all(value => value <= 4) }

// If a freeze runs on from a rest, there's no telling which of the repeats are good. One that keeps
// the picture black until the whole car is in view can't be told from black frames.
test "wherever a car freezes, on any ground, only repeats of that picture are redone" (
  drive: Drive,
  is_gray: Bool,
  start: Percent,
  length: Freeze,
) {
  clean = drive.frames(ground: if is_gray { 30 } else { 0 })
  first = 1 + start % (clean.size - length)
  frames = frozen(clean, first, length)
  hides_entrance = length > 1
    and is_all_black(frames[first])
    and clean[..min(first + length + 2, clean.size)].any(frame => has_whole_car(frame, drive))
  for number, fault in faults_in(frames) {
    if hides_entrance and fault == :black_frame and is_all_black(frames[number]) { continue }
    expect fault is :frozen(_) and frames[number].grid == frames[first].grid
  }
}

// A leg that turns back next to the freeze can still pass for flicker. trials.tests counts how
// often.
test "a frozen frame of a walk is redone, with at most three others close to it as flicker" (
  walk: Walk,
  start: Percent,
) {
  clean = walk.frames()
  first = 1 + start % (clean.size - 1)
  frames = frozen(clean, first, 1)
  faults = faults_in(frames)
  expect faults.has(first)
  for number, fault in faults {
    expect number == first or fault is :flicker(_) or is_one_frame_gap(frames, number, fault)
  }

  anyway = faults_in(clean)
  others = faults.keys()
    .filter(number => number != first and not anyway.has(number) and faults[number] is :flicker(_))
  expect others.size <= 3 and others.all(number => (number - first).abs() <= 4)
}

// A search of 575,000 frozen walks found none worse than this.
test "a freeze at the start of a walk, as a leg turns back, costs no more than three good frames" {
  stage = Stage { paint: 98, is_mirrored: false }
  walk = Walk { stage, speed: 0, stride: 82, phase: 39, leg: 0 }
  expect faults_in(frozen(walk.frames(), 1, 1)).keys() == [1, 2, 3, 4]
}

test "whichever frame of the crew's walks is frozen, it's redone alone" {
  var grids = shots.grids_of(each(shots.walk, shots.mid_stride))
  if each(false, true) { grids.reverse() }
  clean = frames_of(grids.join(" "))
  for index in 1..clean.size {
    expect faults_in(frozen(clean, index, 1)) == Map.of_pairs([(index + 1, Fault.frozen(index))])
  }
}

// A sign that swings out and back, and turns between frames `turn` and `turn + 1`.
pub data Swing { stage: Stage, reach: Percent, width: Percent, middle: Percent, is_gray: Bool }

pub fn Swing.frames(self, turn: Int, count: Int) -> List<Frame> {
  @turning_at(F64(turn) + 0.5, period: 30, count: count)
}

// It may also turn at any other time, which is in frames.
pub fn Swing.turning_at(self, time: F64, period: Int, count: Int) -> List<Frame> {
  @stage.film(if @is_gray { 30 } else { 0 }, rows: 4, count: count, (number, depth) => {
    angle = tau * (F64(number) - time).abs() / F64(period)
    middle = between(5.0, 7.0, @middle) + between(1.0, 3.0, @reach) * angle.cos()
    (stroke(middle, if 1.0 < depth < 3.0 { between(2.0, 4.0, @width) } else { 0.0 }), Stroke {})
  })
}

type Margin = Int where 1 <= it <= 10

test "something that slows, turns and goes back the way it came isn't frozen" (
  swing: Swing,
  before: Margin,
  after: Margin,
) {
  // With one step on each side, nothing is seen to slow.
  if before + after == 2 { return }
  frames = swing.frames(turn: before, count: before + 2 + after)
  expect frames[before].grid == frames[before + 1].grid
  for _, fault in faults_in(frames) { expect fault is not :frozen(_) }
}

test "a frame that's lost or frozen next to a turn doesn't get the turn redone" (
  swing: Swing,
  is_missing: Bool,
) {
  var frames = swing.frames(turn: 8, count: 18)
  lost = each(4, 5, 6, 7, 11, 12)
  if is_missing { _ = frames.remove(lost) } else { frames = frozen(frames, lost, 1) }
  expect faults_in(frames).keys().filter(number => number != lost) == []
}

test "a swing out and back passes, however near the clip's ends it turns" (
  swing: Swing,
  margin: Margin,
) {
  steps = 1 + margin
  expect faults_in(swing.frames(turn: steps, count: 2 * steps + 2)) == Map()
}

test "a faint swing still slows, though rounding hides some of that" {
  stage = Stage { paint: 99, is_mirrored: false }
  swing = Swing { stage, reach: 1, width: 0, middle: 12, is_gray: true }
  expect faults_in(swing.frames(turn: 2, count: 6)) == Map()
}

// Every step of a fast pan is about as large as any other, however many frames it spans.
test "a freeze in a fast pan doesn't pass for a turn" (seed: u64, is_on_twos: Bool) {
  var rng = random.new(seed)
  scenery = List.filled_by(9 * 40, _ => u8(40 + rng.below(160)))
  var frames = List.filled_by(16, number => {
    tiles = List.filled_by(9 * 16, tile => scenery[tile / 16 * 40 + tile % 16 + number])
    Frame { number, grid: Grid { width: 16, tiles } }
  })

  repeats: List<Int> = if is_on_twos { [5, 7, 9, 11] } else { [8] }
  for number in repeats { frames = frozen(frames, number, 1) }
  faults = faults_in(frames)
  for number in repeats { expect faults.get(number) == :frozen(number - 1) }
}

type Frames = Int where 8 <= it <= 30
type Rest = Int where 4 <= it <= 20  // A shorter one is only spared if the easing is clear.

// A box that rests, eases across, rests, eases on or back, and rests again. It may start and stop
// between two frames.
data Moves {
  stage: Stage,
  reach: Percent,
  length: Frames,
  rests: [Rest; 3],
  phase: Percent,
  goes_back: Bool,
  is_gray: Bool,
}

fn Moves.frames(self) -> List<Frame> {
  first = F64(@rests[0]) + between(0.0, 1.0, @phase)
  second = first + F64(@length + @rests[1])
  count = @rests[0] + @rests[1] + @rests[2] + 2 * @length + 2
  @stage.film(if @is_gray { 30 } else { 0 }, rows: 4, count: count, (number, depth) => {
    onward = eased((F64(number) - second) / F64(@length)) * if @goes_back { -1.0 } else { 1.0 }
    shift = between(1.0, 3.5, @reach) * (eased((F64(number) - first) / F64(@length)) + onward)
    (stroke(2.5 + shift, if 1.0 < depth < 3.0 { 2.5 } else { 0.0 }), Stroke {})
  })
}

fn eased(share: F64) -> F64 { (1.0 - (tau / 2.0 * share.clamp(0.0, 1.0)).cos()) / 2.0 }

test "the rests between moves that ease in and out are no fault" (moves: Moves) {
  expect faults_in(moves.frames()) == Map()
}

type Lane = Int where 0 <= it <= 4
type Hitch = Int where 1 <= it <= 7

// A car that's one tile high, and in view throughout.
fn Drive.in_lane(self, lane: Lane, ground: Int) -> List<Frame> {
  @stage.film(ground, rows: 5, count: 12, (number, depth) => {
    middle = 2.0 + between(0.0, 1.0, @phase) + between(0.25, 0.7, @speed) * F64(number)
    is_in_lane = F64(lane) < depth < F64(lane + 1)
    (stroke(middle, if is_in_lane { between(1.5, 2.5, @length) } else { 0.0 }), Stroke {})
  })
}

test "a freeze is redone alone, in whichever row something moves" (
  drive: Drive,
  lane: Lane,
  is_gray: Bool,
  start: Percent,
  length: Hitch,
) {
  clean = drive.in_lane(lane, ground: if is_gray { 30 } else { 0 })
  first = 2 + start % (clean.size - 2 - length)
  expect faults_in(frozen(clean, first, length))
    == Map.of_pairs(List.filled_by(length, at => (first + at, Fault.frozen(first - 1))))
}

test "the still scene between an exit and an entrance is no fault" (
  leaving: Drive,
  entering: Drive,
  is_gray: Bool,
) {
  ground = if is_gray { 30 } else { 0 }
  var frames = leaving.frames(ground) + entering.frames(ground)[each(0, 3)..]
  for number, edit frame in frames { frame.number = number }
  expect faults_in(frames) == Map()
}
