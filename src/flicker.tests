import server/scenarios
import ./kit/listings { full_shot, plain }
import ./kit/sketches { footage_of, numbers_of }
import ./kit/tool { answer, redoing }

fn flickering(sketch: Str) -> List<Int> {
  footage = footage_of(sketch)
  numbers_of(footage, find(footage).tiles.keys())
}

fn jumps(sketch: Str) -> List<(Int, Int)> {
  footage = footage_of(sketch)
  find(footage).jumps
    .map(((from, to)) => (footage.pictures[from].last(), footage.pictures[to].first()))
}

test "a frame that stands out is found, at either end too" {
  expect find(footage_of("50,50 50,90 50,50")).tiles == Map.of_pairs([(1, 1)])
  expect flickering("90 50 51 50 20") == [1, 5]
  expect flickering("50 51 _ 90 _ 50 52") == [4]
  expect flickering("10 30 50 20 90 110 130") == [4]
  expect flickering("0 0 200 0 0") == [3]
  expect flickering("80 60 80 100 120 140") == [1]
  expect flickering("200 130 95 90 91 90 91 90") == [1, 2]
}

test "a run of bad frames is found, and good frames between bad ones are spared" {
  expect flickering("50 51 50 90 91 90 51 50") == [4, 5, 6]
  expect flickering("50 50 90 50 90 50 50") == [3, 5]
  expect flickering("50 50 50 50 90 90 90 50 90 90 90 50 50 50 50") == [5, 6, 7, 9, 10, 11]
  expect flickering("90 50 50 90 50 50 90 50 50") == [1, 4, 7]
  expect flickering("50 50 80 110 50 50") == [3, 4]
}

test "a burst of garbled frames isn't taken for motion, but a quick dip is" {
  expect flickering("90,90 91,90 90,91 150,20 20,150 140,10 10,160 90,90 91,91 90,90")
    == [4, 5, 6, 7]
  expect flickering("90,90 90,90 90,90 150,20 20,150 ".repeat(2) + "90,90 90,90") == [4, 5, 9, 10]
  expect flickering("120,120 121,120 80,80 40,40 5,5 40,40 80,80 120,120") == []
}

test "faults with one faint edge don't condemn the frames between them" {
  expect flickering("51 52 63 50 51 50 63 52 51") == [3, 7]
  expect flickering("240 220 200 180 215 140 120 100 80") == [5]
}

test "with no clear majority, every frame is redone" {
  expect flickering("50 90 50 90 50 90") == [1, 2, 3, 4, 5, 6]
}

test "a change that lasts is a jump" {
  expect (flickering("50 50 90 90"), jumps("50 50 90 90")) == ([], [(2, 3)])

  dark = "50 ".repeat(60)
  expect flickering(dark + "90 ".repeat(24)).size == 24
  expect flickering(dark + "90 ".repeat(25)) == []
  expect flickering(dark + "90 ".repeat(49) + dark).size == 49
  expect jumps(dark + "90 ".repeat(50) + dark) == [(60, 61), (110, 111)]

  beside = dark + "200 " + "90 ".repeat(60)
  expect (flickering(beside), jumps(beside)) == ([61], [(60, 62)])
}

test "flicker lasts at most 49 frames inside a clip, and 24 at its end" with scenarios {
  input = [("mid49", 49, 40), ("mid50", 50, 40), ("end24", 24, 0), ("end25", 25, 0)]
    .map(((name, length, after)) => full_shot(name, 40 + length + after, n => {
      ("ash", plain(n % 2 + if 40 < n <= 40 + length { 150 } else { 100 }))
    }))
    .join("")

  expect answer("--ranges", input) == redoing("mid49 41-89\nend24 41-64\n")
}
