// Draws swings that turn within five frames of a clip's end, with and without a fault there.
import server/scenarios
import ./grids { Grid }
import ./kit/checks { faults_in }
import ./kit/damage { brighten }
import ./kit/listings { listing_of }
import ./kit/scenes { Percent, Stage, Swing }
import ./kit/shots { grids_of }
import ./kit/tool { answer, passing, redoing }
import ./pictures { Frame }

type Period = Int where 20 <= it <= 40  // A quicker swing would outrun the usual speed.
type Count = Int where 12 <= it <= 24

data Turn { swing: Swing, time: Percent, period: Period, count: Count, is_at_start: Bool }

fn Turn.frames(self) -> List<Frame> {
  time = F64(@time) / 20.0
  @swing.turning_at(if @is_at_start { time } else { F64(@count - 1) - time }, @period, @count)
}

// The number of the frame that's this far from the end with the turn.
fn Turn.number(self, depth: Int) -> Int {
  if @is_at_start { depth } else { @count - 1 - depth }
}

test "a smooth turn passes, at any time near either end of a clip" (turn: Turn) {
  frames = turn.frames()

  // Rounding can make a faint turn look like a short rest, which README.md gives as a limit.
  expect faults_in(frames).all((number, fault) => fault is :frozen(_) and is_faint(frames, number))
}

fn is_faint(frames: [Frame], number: Int) -> Bool {
  frames[max(number - 3, 0)..min(number + 3, frames.size)].any(
    frame => 0 < frame.grid.distance(frames[number].grid) <= 4
  )
}

type Depth = Int where 0 <= it <= 6
type Glare = Int where 60 <= it <= 200  // A fainter flash can pass for motion, turn or no turn.

test "a flash near such a turn is redone" (turn: Turn, depth: Depth, glare: Glare, is_whole: Bool) {
  var frames = turn.frames()
  number = turn.number(depth)

  // This corner is far from the motion, which would hide a faint flash.
  corner = if turn.swing.stage.is_mirrored { frames[0].grid.width - 1 } else { 0 }
  for tile, edit value in frames[number].grid.tiles {
    if is_whole or tile == corner { brighten(edit value, glare) }
  }

  expect faults_in(frames).has(number)
}

test "a flash over black is redone alone, though the swing is leaving most of its tiles" {
  (paint, reach, middle, period, number) = each((93, 66, 4, 20, 8), (178, 71, 1, 22, 6))
  stage = Stage { paint, is_mirrored: false }
  swing = Swing { stage, reach, width: 0, middle, is_gray: false }
  var frames = swing.turning_at(11.0, period: period, count: 12)
  for edit value in frames[number].grid.tiles { brighten(edit value, 60) }
  expect faults_in(frames).keys() == [number]
}

test "a frame that's missing or flashes near such a turn gets no other redone" {
  stage = Stage { paint: 200, is_mirrored: false }
  swing = Swing { stage, reach: 50, width: 50, middle: 25, is_gray: each(true, false) }
  turn = Turn { swing, time: 46, period: 24, count: 16, is_at_start: each(true, false) }
  var frames = turn.frames()
  number = turn.number(each(0..7))
  expect faults_in(frames[..number] + frames[number + 1..]) == Map()

  for edit value in frames[number].grid.tiles { brighten(edit value, 50) }
  expect faults_in(frames).keys() == [number]
}

test "a faint flash on the edge that's about to turn is redone" {
  stage = Stage { paint: 200, is_mirrored: false }
  swing = Swing { stage, reach: 50, width: 50, middle: 25, is_gray: true }
  frames = swing.turning_at(2.3, period: 24, count: 16)
  edges = frames[0].grid.changes_to(frames[1].grid)
  for tile, change in edges {
    if change == 0 { continue }
    var flashed = copy frames
    brighten(edit flashed[0].grid.tiles[tile], 20)
    expect faults_in(flashed).has(0)
  }
}

test "a hole inside the swing is redone" (turn: Turn, depth: Depth, choice: Percent) {
  var frames = turn.frames()
  number = turn.number(1 + depth)
  lit = List
    .filled_by(frames[0].grid.tiles.size, tile => tile)
    .filter(
      tile => frames[number - 1..=number + 1].all(
        frame => frame.grid.tiles[tile] == turn.swing.stage.paint
      )
    )
  if lit.is_empty() { return }
  tile = lit[choice % lit.size]

  // Beside ground that's uncovered for just this frame, it looks like more of that.
  if frames[number].grid.any_near(tile, 1, near => {
    frames[number - 1..=number + 1].map(frame => frame.grid.tiles[near] <= 4)
      == [false, true, false]
  }) {
    return
  }

  frames[number].grid.tiles[tile] = 0
  expect faults_in(frames).has(number)
}

type Rate = Int where 2 <= it <= 20
type Excess = Int where 15 <= it <= 150

// The fade comes back to the flash's brightness, as a swing would, but it doesn't slow down first.
test "a flash at the dark end of a steady fade is no turn" (
  rate: Rate,
  excess: Excess,
  is_up: Bool,
) {
  var values = List.filled_by(10, step => u8(30 + rate * step))
  brighten(edit values[0], 2 * rate + excess)
  if not is_up { values.reverse() }
  frames = List.filled_by(10, number => Frame {
    number,
    grid: Grid { width: 2, tiles: List.filled(4, values[number]) },
  })

  expect faults_in(frames).has(if is_up { 0 } else { 9 })
}

test "a swing passes if its shot begins or ends soon after the turn" with scenarios {
  swing = grids_of(shots.swing)
  expect answer("", listing_of(swing[2..])) == passing(10)
  expect answer("", listing_of(swing[4..])) == passing(8)
  expect answer("", listing_of(swing[..9])) == passing(9)
}

test "a swing that turns just after its shot begins passes, but a flash there doesn't"
    with scenarios {
  rows = """
    30,30,30,30,175,200,200,55 30,30,30,30,135,200,200,95 30,30,30,30,116,200,200,114
    30,30,30,30,121,200,200,109 30,30,30,30,148,200,200,82 30,30,30,30,196,200,200,34
    30,30,30,92,200,200,138,30 30,30,30,172,200,200,58,30 30,30,88,200,200,142,30,30
    30,30,177,200,200,53,30,30 30,91,200,200,139,30,30,30 30,166,200,200,64,30,30,30
    55,200,200,175,30,30,30,30 95,200,200,135,30,30,30,30 114,200,200,116,30,30,30,30
    109,200,200,121,30,30,30,30
    """
  ground = "30,30,30,30,30,30,30,30"
  swing = rows.words().map(row => "{ground}/{row}/{row}/{ground}")
  var flashed = copy swing
  flashed[0] = swing[0].replace("30", "80").replace("175,200,200,55", "225,250,250,105")
  expect answer("", listing_of(swing)) == passing(16)
  expect answer("", listing_of(flashed)) == redoing("Redo 1 of 16 frames:\n  a  1  flicker\n")
}
