// Moves lit things over black, and expects the ground that they uncover to pass.
import server/scenarios
import ./kit/checks { faults_in, is_one_frame_gap }
import ./kit/listings { listing_of }
import ./kit/scenes { Drive, Opening, Percent, Walk, columns }
import ./kit/shots { grids_of }
import ./kit/tool { answer, passing }
import ./pictures { Frame }

// The same pictures, with nothing black in them.
fn lifted(take frames: List<Frame>) -> List<Frame> {
  for edit frame in frames {
    for edit value in frame.grid.tiles { value += 30 }
  }

  frames
}

// A leg that turns back at an end of the clip can pass for flicker, whatever the ground.
test "a walk has no more faults over black than over gray" (walk: Walk) {
  frames = walk.frames()
  over_gray = faults_in(lifted(frames))
  for number, fault in faults_in(frames) {
    expect over_gray.has(number) or is_one_frame_gap(frames, number, fault)
  }
}

test "the ground that a car uncovers is no fault, right up to the picture's edges" (drive: Drive) {
  expect faults_in(drive.frames(ground: 0)) == Map()
}

test "the ground behind doors that open or close is no fault" (opening: Opening, is_closing: Bool) {
  var frames = opening.frames()
  if is_closing {
    frames.reverse()
    for number, edit frame in frames { frame.number = number }
  }

  expect faults_in(frames) == Map()
}

test "a hole in a walker's chest is still redone as black" (walk: Walk, start: Percent) {
  var frames = walk.frames()
  number = 1 + start % (frames.size - 2)
  chest = List.filled_by(columns, column => 2 * columns + column)
  (before, after) = (frames[number - 1].grid, frames[number + 1].grid)
  tile = chest.max_by(tile => min(before.tiles[tile], after.tiles[tile])) else panic("no columns")
  if min(before.tiles[tile], after.tiles[tile]) < 50 { return }
  frames[number].grid.tiles[tile] = 0
  expect faults_in(frames).get(number) is some(:black_tile(_))
}

test "a walk over black passes, even from mid-stride" with scenarios {
  expect answer("", listing_of(grids_of(shots.walk))) == passing(26)
  expect answer("", listing_of(grids_of(shots.mid_stride))) == passing(20)
}
