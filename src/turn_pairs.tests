// Draws swings that turn between two frames, and freezes that mustn't pass for such a turn.
import random
import server/scenarios
import ./grids { Grid }
import ./kit/checks { faults_in }
import ./kit/damage { with_freeze }
import ./kit/listings { listing_of }
import ./kit/scenes { Stage, Swing }
import ./kit/shots { grids_of }
import ./kit/tool { answer, passing, redoing }
import ./pictures { Frame }

type Margin = Int where 1 <= it <= 10

test "something that slows, turns and goes back the way it came isn't frozen" (
  swing: Swing,
  before: Margin,
  after: Margin,
) {
  // With one step on each side, nothing is seen to slow.
  if before + after == 2 { return }
  frames = swing.frames(turn: before, count: before + 2 + after)
  expect frames[before].grid == frames[before + 1].grid
  for _, fault in faults_in(frames) { expect fault is not :frozen(_) }
}

test "a frame that's lost or frozen next to a turn doesn't get the turn redone" (
  swing: Swing,
  is_missing: Bool,
) {
  var frames = swing.frames(turn: 8, count: 18)
  lost = each(4, 5, 6, 7, 11, 12)
  if is_missing { _ = frames.remove(lost) } else { frames = with_freeze(frames, lost, 1) }
  expect faults_in(frames).keys().filter(number => number != lost) == []
}

test "a swing out and back passes, however near the clip's ends it turns" (
  swing: Swing,
  margin: Margin,
) {
  steps = 1 + margin
  expect faults_in(swing.frames(turn: steps, count: 2 * steps + 2)) == Map()
}

test "a faint swing still slows, though rounding hides some of that" {
  stage = Stage { paint: 99, is_mirrored: false }
  swing = Swing { stage, reach: 1, width: 0, middle: 12, is_gray: true }
  expect faults_in(swing.frames(turn: 2, count: 6)) == Map()
}

// Every step of a fast pan is about as large as any other, however many frames it spans.
test "a freeze in a fast pan doesn't pass for a turn" (seed: u64, is_on_twos: Bool) {
  var rng = random.new(seed)
  scenery = List.filled_by(9 * 40, _ => u8(40 + rng.below(160)))
  var frames = List.filled_by(16, number => {
    tiles = List.filled_by(9 * 16, tile => scenery[tile / 16 * 40 + tile % 16 + number])
    Frame { number, grid: Grid { width: 16, tiles } }
  })

  repeats: List<Int> = if is_on_twos { [5, 7, 9, 11] } else { [8] }
  for number in repeats { frames = with_freeze(frames, number, 1) }
  faults = faults_in(frames)
  for number in repeats { expect faults.get(number) == :frozen(number - 1) }
}

test "two equal frames pass at a swing's turn, but not if they're frozen or too bright"
    with scenarios {
  expect answer("", listing_of(grids_of(shots.swing))) == passing(12)
  expect answer("", listing_of(grids_of(shots.frozen_swing)))
    == redoing("Redo 1 of 12 frames:\n  a  7  frozen\n")
  expect answer("", listing_of(grids_of(shots.bright_pair)))
    == redoing("Redo 2 of 12 frames:\n  a  6-7  flicker\n")
}
