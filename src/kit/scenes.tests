// Draws lit things that move over a plain ground.
import math { tau }
import ../grids { Grid }
import ../pictures { Frame }

pub const columns = 12
const slices = 2  // Each row of tiles is drawn as this many slices.

pub type Paint = Int where 90 <= it <= 225
pub type Percent = Int where 0 <= it <= 100

// A number that's this far from `low` to `high`.
fn between(low: F64, high: F64, share: Percent) -> F64 { low + (high - low) * F64(share) / 100.0 }

// A lit stretch of a slice. Distances are in tiles.
data Stroke { left: F64 = 0.0, right: F64 = 0.0 }

fn stroke(middle: F64, width: F64) -> Stroke {
  Stroke { left: middle - width / 2.0, right: middle + width / 2.0 }
}

fn Stroke.overlap(self, other: Stroke) -> Stroke {
  Stroke { left: max(@left, other.left), right: min(@right, other.right) }
}

fn Stroke.cover(self, column: Int) -> F64 {
  inside = @overlap(stroke(F64(column) + 0.5, 1.0))
  max(inside.right - inside.left, 0.0)
}

pub data Stage { paint: Paint, is_mirrored: Bool }

// `strokes` says what's lit in a frame, at a depth from the top.
fn Stage.film(
  self,
  ground: Int,
  rows: Int,
  count: Int,
  strokes: fn(Int, F64) -> (Stroke, Stroke),
) -> List<Frame> {
  List.filled_by(count, number => {
    tiles = List.filled_by(rows * columns, tile => {
      column = if @is_mirrored { columns - 1 - tile % columns } else { tile % columns }
      var cover = 0.0
      for slice in 0..slices {
        (one, other) = strokes(number, F64(tile / columns) + (F64(slice) + 0.5) / F64(slices))
        cover += one.cover(column) + other.cover(column) - one.overlap(other).cover(column)
      }

      shade = F64(ground) + F64(@paint - ground) * cover / F64(slices)
      u8((shade + 0.5).to_int_clamped(0, 255))
    })

    Frame { number, grid: Grid { width: columns, tiles } }
  })
}

// A figure that's in view throughout, and begins anywhere in its stride.
pub data Walk { stage: Stage, speed: Percent, stride: Percent, phase: Percent, leg: Percent }

pub fn Walk.frames(self) -> List<Frame> {
  @stage.film(0, rows: 9, count: 24, (number, depth) => {
    hip = 3.0 + between(0.1, 0.25, @speed) * F64(number)
    if depth < 5.0 {
      return (stroke(hip, if depth < 1.0 { 0.0 } else { 1.6 }), Stroke {})
    }

    angle = between(0.0, tau, @phase) + tau * F64(number) / 24.0
    reach = between(0.3, 0.5, @stride) * angle.sin() * (depth - 5.0)
    width = if depth < 8.5 { between(0.6, 1.0, @leg) } else { 0.0 }
    (stroke(hip - reach, width), stroke(hip + reach, width))
  })
}

// A car that drives in, across and out, with a few frames of bare ground at each end.
pub data Drive { stage: Stage, speed: Percent, length: Percent, phase: Percent }

pub fn Drive.frames(self, ground: Int) -> List<Frame> {
  (speed, length) = (between(0.25, 1.0, @speed), between(2.0, 5.0, @length))
  count = ((F64(columns) + length) / speed).to_int_clamped(0, 100) + 8
  @stage.film(ground, rows: 5, count: count, (number, depth) => {
    front = speed * (F64(number) - between(3.0, 4.0, @phase))
    (stroke(front - length / 2.0, if 1.0 < depth < 3.5 { length } else { 0.0 }), Stroke {})
  })
}

// Two doors that fill the picture, and then slide apart from the first frame.
pub data Opening { stage: Stage, speed: Percent, seam: Percent }

pub fn Opening.frames(self) -> List<Frame> {
  @stage.film(0, rows: 3, count: 8, (number, _) => {
    (seam, shift) = (between(5.0, 7.0, @seam), between(0.15, 0.5, @speed) * F64(number))
    (Stroke { right: seam - shift }, Stroke { left: seam + shift, right: F64(columns) })
  })
}

// A sign that swings out and back, and turns between frames `turn` and `turn + 1`.
pub data Swing { stage: Stage, reach: Percent, width: Percent, middle: Percent, is_gray: Bool }

pub fn Swing.frames(self, turn: Int, count: Int) -> List<Frame> {
  @turning_at(F64(turn) + 0.5, period: 30, count: count)
}

// It may also turn at any other time, which is in frames.
pub fn Swing.turning_at(self, time: F64, period: Int, count: Int) -> List<Frame> {
  @stage.film(if @is_gray { 30 } else { 0 }, rows: 4, count: count, (number, depth) => {
    angle = tau * (F64(number) - time).abs() / F64(period)
    middle = between(5.0, 7.0, @middle) + between(1.0, 3.0, @reach) * angle.cos()
    (stroke(middle, if 1.0 < depth < 3.0 { between(2.0, 4.0, @width) } else { 0.0 }), Stroke {})
  })
}

pub type Frames = Int where 8 <= it <= 30
pub type Rest = Int where 4 <= it <= 20  // A shorter one is only spared if the easing is clear.

// A box that rests, eases across, rests, eases on or back, and rests again. It may start and stop
// between two frames.
pub data Moves {
  stage: Stage,
  reach: Percent,
  length: Frames,
  rests: [Rest; 3],
  phase: Percent,
  goes_back: Bool,
  is_gray: Bool,
}

pub fn Moves.frames(self) -> List<Frame> {
  first = F64(@rests[0]) + between(0.0, 1.0, @phase)
  second = first + F64(@length + @rests[1])
  count = @rests[0] + @rests[1] + @rests[2] + 2 * @length + 2
  @stage.film(if @is_gray { 30 } else { 0 }, rows: 4, count: count, (number, depth) => {
    onward = eased((F64(number) - second) / F64(@length)) * if @goes_back { -1.0 } else { 1.0 }
    shift = between(1.0, 3.5, @reach) * (eased((F64(number) - first) / F64(@length)) + onward)
    (stroke(2.5 + shift, if 1.0 < depth < 3.0 { 2.5 } else { 0.0 }), Stroke {})
  })
}

fn eased(share: F64) -> F64 { (1.0 - (tau / 2.0 * share.clamp(0.0, 1.0)).cos()) / 2.0 }

pub type Lane = Int where 0 <= it <= 4

// A car that's one tile high, and in view throughout.
pub fn Drive.in_lane(self, lane: Lane, ground: Int) -> List<Frame> {
  @stage.film(ground, rows: 5, count: 12, (number, depth) => {
    middle = 2.0 + between(0.0, 1.0, @phase) + between(0.25, 0.7, @speed) * F64(number)
    is_in_lane = F64(lane) < depth < F64(lane + 1)
    (stroke(middle, if is_in_lane { between(1.5, 2.5, @length) } else { 0.0 }), Stroke {})
  })
}
