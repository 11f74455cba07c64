import ./footage { Thresholds }
import ./kit/sketches { frames_of, numbers_of }

fn holed(sketch: Str, thresholds: Thresholds = Thresholds {}) -> List<Int> {
  footage = Footage(frames_of(sketch), thresholds)
  found = find(footage, List.filled(footage.pictures.size, false))
  numbers_of(footage, found.map(hole => hole.index))
}

test "a hole is black for one frame, between two at 50 or more" {
  expect holed("9,50 9,4 9,50") == [2]
  expect holed("9,50 9,5 9,50") == []
  expect holed("9,49 9,0 9,50") == []
  expect holed("9,50 9,0 9,49") == []
  expect holed("9,50 9,0 9,0 9,50") == []
}

test "the thresholds still say what's black, and what's no change" {
  expect holed("90,80 90,20 90,80", Thresholds { black: 20 }) == [2]
  expect holed("90,55 90,0 90,55", Thresholds { black: 60 }) == []
  expect holed("90,55 90,0 90,55", Thresholds { tolerance: 60 }) == []
}

test "a higher speed doesn't let the ground excuse a hole that it doesn't touch" {
  expect holed(
    """
      99,99,99,0,0,0,0 0,99,99,99,0,0,0 0,0,99,0,99,0,0 0,0,0,99,99,99,0 0,0,0,0,99,99,99
      """,
    Thresholds { speed: each(1, 2, 3) },
  ) == [3]
}

test "a hole is found with a frame missing on one side, but not on both" {
  expect holed("9,80 _ 9,0 9,80") == [3]
  expect holed("9,80 _ 9,0 _ 9,80") == []
}

test "holes in frame after frame don't excuse each other" {
  expect holed("90,90,90,90 " + "0,90,90,90 90,90,90,0 ".repeat(5) + "90,90,90,90").size == 10
}

test "a fade through black is no hole, even with a real one nearby" {
  expect holed("180,180 120,120 60,60 0,0 60,60 120,120 180,180") == []
  expect holed("180,180 120,0 60,60 0,0 60,60 120,120 180,180") == [2]
}

test "the ground that an object uncovers as it turns back is no hole" {
  expect holed("99,99,99,99 0,99,99,99 0,0,99,99 0,99,99,99 99,99,99,99") == []
}

test "something dark may take a crooked path" {
  var sketch = ""
  for step, dark in [7, 14, 9, 16, 11] {
    tiles = List.filled_by(24, tile => if tile == dark { "0" } else { "{90 + 3 * step}" })
    sketch.add(tiles.chunks(6).map(row => row.join(",")).join("/") + " ")
  }

  expect holed(sketch) == []
}
