import ./kit/checks { faults_in_sketch }

test "black frames are redone if one of their edges is abrupt, whatever is on the other" {
  crossing = "0,0,99,99,0,0,0,0,0,0 0,0,50,99,50,0,0,0,0,0 0,0,0,99,99,0,0,0,0,0 "
  onward = "0,0,0,0,0,0,99,99,0,0 0,0,0,0,0,0,50,99,50,0 0,0,0,0,0,0,0,99,99,0"
  expect faults_in_sketch(crossing + "0,0,0,0,0,0,0,0,0,0 ".repeat(5) + onward)
      .map(fault => fault.0)
    == [4, 5, 6, 7, 8]
  expect faults_in_sketch("25 26 0 0 0 " + "_ ".repeat(30) + "25 26").map(fault => fault.0)
    == [3, 4, 5]
}

test "a clip that's all black has to be declared as a hold" {
  holds = [Span { first: 1, last: 3 }]
  expect faults_in_sketch("90 0 0", cuts: [2]) == [(2, :black_frame), (3, :black_frame)]
  expect faults_in_sketch("90 0 0", cuts: [2], holds: holds) == []
  expect faults_in_sketch("90 0 90", holds: holds) == [(2, :black_frame)]
}

test "a fade of the scene's light may end in black, though its last step is the largest" {
  expect faults_in_sketch("140 129 116 102 85 62 0 0 0 0 0 0 0 0") == []
}

test "only the repeats of a frozen picture are faults, and not those in a hold" {
  expect faults_in_sketch("10 20 30 30 30 60 70") == [(4, :frozen(3)), (5, :frozen(3))]
  expect faults_in_sketch("10 20 30 30 30 60 70", holds: [Span { first: 3, last: 4 }])
    == [(5, :frozen(3))]
  expect faults_in_sketch("10 20 30 40 40 50 60 70", cuts: [5]) == []
}

test "faults of different kinds, side by side, are each found" {
  expect faults_in_sketch("10 20 30 40 0 160 70 70 90 100 110")
    == [(5, :black_frame), (6, :flicker(0)), (8, :frozen(7))]
}

test "a fault right after a freeze is still found" {
  expect faults_in_sketch("10,80 20,80 30,80 30,80 150,180 60,80 70,80")
    == [(4, :frozen(3)), (5, :flicker(0))]
  expect faults_in_sketch("10,80 20,80 30,80 30,80 50,0 60,0 70,80 80,80")
    == [(4, :frozen(3)), (5, :black_tile(1)), (6, :black_tile(1))]
  expect faults_in_sketch("""
    99,99,99,99,0,0,0,0,0 0,99,99,99,99,0,0,0,0 0,99,99,99,99,0,0,0,0 0,0,0,99,0,99,99,0,0
    0,0,0,0,99,99,99,99,0
    """)
    == [(3, :frozen(2)), (4, :black_tile(4))]
}

test "a tile that stays black is found close to a moving thing's edge" {
  sketch = """
    100,100,100,100,0,0,0,0 50,100,100,100,50,0,0,0 0,100,100,100,100,0,0,0 0,50,100,100,100,50,0,0
    0,0,100,100,0,100,0,0 0,0,50,100,0,100,50,0 0,0,0,100,0,100,100,0 0,0,0,50,100,100,100,50
    """
  expect faults_in_sketch(sketch) == [(5, :black_tile(4)), (6, :black_tile(4)), (7, :black_tile(4))]
}

test "a long rest doesn't excuse a dropped tile" {
  expect faults_in_sketch("25,30 ".repeat(40) + "25,0 25,0")
    == [(41, :black_tile(1)), (42, :black_tile(1))]
}

test "an object that turns back isn't frozen for a hole in the frame where it turns" {
  out = List.filled_by(
    5,
    at => ("0,".repeat(at) + "99,".repeat(4) + "0,".repeat(6 - at)).trim_suffix(",") + " ",
  )
  (before, after) = (out.join(""), out.reversed().join(""))
  expect faults_in_sketch("{before}0,0,0,0,0,99,99,99,99,0 {after}") == []
  expect faults_in_sketch("{before}0,0,0,0,0,99,0,99,99,0 {after}") == [(6, :black_tile(6))]
}

test "the black beside a flash is no hole" {
  (dark, flash) = ("0,0,0,0,80 ", "90,0,0,0,80 ")
  expect faults_in_sketch(dark.repeat(2) + flash + dark + flash + dark.repeat(2))
    == [(3, :flicker(0)), (5, :flicker(0))]
  expect faults_in_sketch("0,80,80 0,81,80 60,80,80 0,80,80 0,81,80") == [(3, :flicker(0))]
}

test "a flash over black is redone alone, and a tile that's dropped next to it is still found" {
  sketch = """
    0,0,80,80,80,80 0,0,80,80,80,81 40,40,120,120,120,122 0,0,80,80,80,83 40,0,80,80,80,84
    80,0,40,80,80,85 80,0,0,80,80,86 80,40,0,40,80,87 80,80,0,0,80,88 80,80,40,0,40,89
    """
  expect faults_in_sketch(sketch) == [(3, :flicker(2))]
  expect faults_in_sketch(sketch.replace("0,0,80,80,80,83", "0,0,80,80,80,0"))
    == [(3, :flicker(2)), (4, :black_tile(5))]
}

test "a flash in the black after a fade is redone alone" {
  expect faults_in_sketch("120 90 60 30 0 0 0 70 0 0 0 0 0 0") == [(8, :flicker(0))]
}

test "a black frame is redone alone just after something small has come into view" {
  empty = "0,0,0,0,0,0,0,0 "
  expect faults_in_sketch(
    empty.repeat(4) + "99,0,0,0,0,0,0,0 " + empty + """
      0,0,99,0,0,0,0,0 0,0,0,99,0,0,0,0 0,0,0,0,99,0,0,0 0,0,0,0,0,99,0,0 0,0,0,0,0,0,99,0
      """
  ) == [(6, :black_frame)]
}

test "a flash just after a fade has ended isn't taken for the rest of the fade" {
  expect faults_in_sketch("160 120 80 40 0 20 0 0 0 0 0") == [(6, :flicker(0))]

  set = ["129", "116", "102", "85", "62", "0"].map(value => "{value},".repeat(7) + "{value} ")
  expect faults_in_sketch(set.join("") + "0,0,0,30,0,0,0,0 " + set[5].repeat(6))
    == [(7, :flicker(3))]
}

test "a wipe that gathers speed to the clip's end is no flash in a pan" {
  rows = """
    0,0,0,0 0,0,0,0 11,0,0,0 45,0,0,0 102,0,0,0 183,0,0,0 238,51,0,0 240,180,0,0 242,242,92,0
    244,244,244,27 246,246,246,230
    """
  grids = rows.words().map(row => List.filled(4, "{row},0,0,0,0,0,0").join("/"))
  expect faults_in_sketch(grids.join(" ")) == []
}

test "a good frame between two that have lost most of their tiles is no flash" {
  expect faults_in_sketch("80,80,80 0,0,80 0,0,81 80,80,82 0,0,83 0,0,84 80,80,85")
      .map(fault => fault.0)
    == [2, 3, 5, 6]
}

test "other faults are still found in a clip that has a hole" {
  expect faults_in_sketch("10,80 20,80 30,0 40,80 40,80 60,80 170,80 80,80 90,0 100,0 110,80") == [
    (3, :black_tile(1)),
    (5, :frozen(4)),
    (7, :flicker(0)),
    (9, :black_tile(1)),
    (10, :black_tile(1)),
  ]
}
