import ./grids { Grid }
import ./kit/checks { faults_in_sketch }

test "a cut to a dark picture is a fault only until it's declared" {
  expect faults_in_sketch("80,90 80,90 80,0 80,0") == [(3, :black_tile(1)), (4, :black_tile(1))]
  expect faults_in_sketch("80,90 80,90 80,0 80,0", cuts: [3]) == []
  expect faults_in_sketch("80,90 80,90 _ 80,0 80,0", cuts: [5, 1, 3, 3]) == []
  expect faults_in_sketch("80,90 80,90 80,0 80,0", cuts: [4]) == [(3, :black_tile(1))]
}

test "a hole isn't looked for across a cut" {
  sketch = "0,99,99,99,0,0,0 0,0,99,0,99,0,0 0,0,0,99,99,99,0"
  expect faults_in_sketch(sketch) == [(2, :black_tile(3))]
  expect faults_in_sketch(sketch, cuts: [2, 3]) == []
}

table Shade | value: u8 {
  black     | 0
  dim       | 40
  middle    | 80
  bright    | 120
}

// A frame of two tiles, or one that's missing.
type Drawn = (Shade, Shade)?

fn frames_from(first: Int, drawn: [Drawn]) -> List<Frame> {
  var frames = List<Frame>()
  for index, shades in drawn {
    some((left, right)) = shades else continue
    grid = Grid { width: 2, tiles: [left.value, right.value] }
    frames.push(Frame { number: first + index, grid })
  }

  frames
}

test "each side of a cut is judged as if the other weren't there" (
  before: List<Drawn>,
  after: List<Drawn>,
) {
  early = frames_from(0, before)
  late = frames_from(before.size, after)
  var apart = Findings {}
  for clip in [early, late] {
    if clip.is_empty() { continue }
    found = check_pictures_then_machines(clip, [], Thresholds {})
    for number, fault in found.faults { apart.faults[number] = fault }
    apart.doubts.append(found.doubts)
  }

  expect check_between_cuts(early + late, [before.size], [], Thresholds {}) == apart
}

test "with any pictures and thresholds, a frozen frame repeats an earlier one exactly" (
  drawn: List<([Shade; 9], u8, Bool)>,
  thresholds: Thresholds,
) {
  var frames = List<Frame>(), number = 0
  for (shades, skipped, is_repeated) in drawn {
    grid = Grid { width: 3, tiles: shades.map(shade => shade.value) }
    number += Int(skipped)
    for _ in 0..if is_repeated { 2 } else { 1 } {
      number += 1
      frames.push(Frame { number, grid })
    }
  }

  grids = Map.of(frames, frame => (Int(frame.number), frame.grid))
  for faulty, fault in check_between_cuts(frames, [], [], thresholds).faults {
    expect grids.has(faulty)
    if fault is :frozen(original) {
      expect original < faulty and grids[original] == grids[faulty]
    }
  }
}
